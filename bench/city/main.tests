test "a small town is sent the same packets, however the package is tuned" {
  set_time_limit(120s)
  town = Scene { vehicle_count: 70, receiver_count: 4, district_size: 40 }
  map = new_map(town)
  (max_tiles, digest) =
    each((Int.max_value(), u64(0xc692_b43b_fbb3_d66a)), (16, u64(0x15c5_bb69_9b9a_fe6c)))
  var city = City.new(town, map, 0)
  city.mend(map, max_tiles)
  expect city.digest == digest
}

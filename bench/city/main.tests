test "a small town is sent the same packets, however the package is tuned" {
  set_time_limit(120s)
  town = Scene { vehicle_count: 70, receiver_count: 4, district_size: 40 }
  map = new_map(town)
  (max_tiles, digest) =
    each((Int.max_value(), u64(0x335c_8df2_0110_b5f4)), (16, u64(0xf1cb_a929_4d2e_fe55)))
  var city = City.new(town, map, 0)
  city.mend(map, max_tiles)
  expect city.digest == digest
}

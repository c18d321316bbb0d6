test "a small town is sent the same packets as before the package was tuned" {
  set_time_limit(120s)
  town = Scene { vehicle_count: 70, receiver_count: 4, district_size: 40 }
  map = new_map(town)
  (max_tiles, digest) =
    each((Int.max_value(), u64(0x079e_cd3f_19bd_663f)), (16, u64(0x00b4_b20f_d0ab_6b15)))
  var city = City.new(town, map, 0)
  city.mend(map, max_tiles)
  expect city.digest == digest
}

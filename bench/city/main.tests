test "a small town is sent the same packets, however the package is tuned and its vehicles reply" {
  set_time_limit(120s)
  town = Scene { vehicle_count: 70, receiver_count: 4, district_size: 40 }
  map = new_map(town)
  (max_tiles, digest) =
    each((Int.max_value(), u64(0xc692_b43b_fbb3_d66a)), (16, u64(0x15c5_bb69_9b9a_fe6c)))
  var city = City.new(town, map, 0, each(Replies.whole, Replies.parts))
  city.mend(map, Limits { max_tiles })
  expect city.digest == digest
}

test "a town is still mended when each part is lost by itself" {
  set_time_limit(120s)
  town = Scene { vehicle_count: 20, receiver_count: 2, district_size: 500 }
  map = new_map(town)
  var city = City.new(town, map, 0, :lone_parts)
  city.mend(map, Limits {})
  expect city.receivers.all(receiver => receiver.is_complete())
}

test "a town is mended by packets that each fit a frame" {
  set_time_limit(120s)
  town = Scene { vehicle_count: 70, receiver_count: 4, district_size: 40 }
  map = new_map(town)
  var city = City.new(town, map, 0, :whole)
  city.mend(map, Limits { max_bytes: frame_size })
  expect city.longest_packet <= frame_size
  expect city.receivers.all(receiver => receiver.is_complete())
}

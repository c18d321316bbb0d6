test "stretches say what a list of flags does" (size: u8, cuts: List<(u8, u8)>) {
  var set = Stretches.of_map(size), flags = List.filled_by(300, tile => tile < size)
  for (first, length) in cuts {
    (start, end) = (Int(first), Int(first) + Int(length % 20))
    if start < end {
      expect set.has_all(start, end) == flags[start..end].all(is_in => is_in)
    }

    set.remove(start, end)
    for tile in start..end { flags[tile] = false }
    expect set.count() == flags.count(is_in => is_in)
  }

  for tile, is_in in flags { expect set.has_all(tile, tile + 1) == is_in }
}

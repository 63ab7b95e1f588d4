test "free pages are handed out once each, lowest first" {
  var space = Space.new(10, [14, 11, 12])
  expect List.filled_by(3, _ => space.allocate()) == [10, 13, 15]
  space.release([11, 14])
  expect List.filled_by(3, _ => space.allocate()) == [11, 14, 16]
}

test "the disk is full when the page numbers run out" {
  var space = Space.new((1 << 32) - 1, [])
  expect space.allocate() == 0xffff_ffff
  expect space.allocate() fails :full
}

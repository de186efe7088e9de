test "each section begins on the page after the last one ends" {
  counts = [128, 120, 0, 1, 1023, 1024, 1]
  layout = Layout.new(section => counts[Int(section)])
  expect layout.extents.map(extent => extent.first_page) == [2, 4, 5, 5, 6, 7, 9]
  expect Layout.decode(layout.encode()) == layout
}

fn run(first: u32, last: u32) -> Run { Run { first, last } }

test "fields are merged unless a group tells them apart" {
  miniature = Miniature(100, [run(5, 14), run(80, 80)], [run(10, 49), run(40, 99)])
  expect miniature.positions == [5, 0, 10, 15, 40, 80, 50]
  expect miniature.split_cells == [0, 2, 5]
  expect miniature.kept_cells(0) == [2, 3, 4] and miniature.kept_cells(1) == [4, 5, 6]
}

import ../rules/grid { cell_at }

fn lines_round(cells: [Cell]) -> List<List<Point>> {
  Relief.of(cell => if cells.has(cell) { 1 } else { 0 }).contours(1)
}

expect lines_round([]).is_empty()
expect lines_round([cell_at(5, 7), cell_at(6, 7)]).size == 1
expect lines_round([cell_at(5, 7), cell_at(6, 8)]).size == 2

test "the line round one cell passes through the middle of each side" {
  expect lines_round([cell_at(5, 7)])[0].map(point => (point.x, point.y))
    == [(5.5, 7.0), (6.0, 7.5), (5.5, 8.0), (5.0, 7.5)]
}

test "a pond has its own line, and ground that runs off the grid is closed out of sight" {
  lines = Relief.of(cell => if cell == cell_at(5, 7) { 0 } else { 1 }).contours(1)
  expect lines.size == 2 and lines[1].size == 4
  expect not lines[0].any(point => 0.0 <= point.x <= 80.0 and 0.0 <= point.y <= 44.0)
}

expect oval_of(240, Point { x: 30.0, y: 20.0 }).middle == Point { x: 30.0, y: 20.0 }

test "an island in a corner gets an oval that just touches both edges" {
  area = each(240, 280, 300)
  first = oval_of(area, Point { x: 0.5, y: 1.5 })
  expect first.middle == Point { x: first.half_length, y: first.half_width }
  last = oval_of(area, Point { x: 79.5, y: 42.5 })
  expect last.middle == Point { x: 80.0 - last.half_length, y: 44.0 - last.half_width }
}

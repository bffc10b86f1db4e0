test "a grain can be followed from the top of the creek to the bottom" {
  var silt = Silt(List.filled(cell_count, 2))
  silt.wash_in(0, 10)
  for cell in 0..79 { silt.carry(cell, cell + 1, 7) }
  silt.settle(79, 3)
  silt.wash_out(79, 1)
  silt.heap(5, 40)
  expect (silt.afloat[0], silt.afloat[79], silt.bed[79], silt.bed[5]) == (3, 3, 5, 42)
  expect (silt.at_start, silt.washed_in, silt.washed_out, silt.thrown) == (7040, 10, 1, 40)
}

test "no move takes more grains than there are" {
  var silt = Silt(List.filled(cell_count, 2))
  silt.slide(77, 78, 99)
  silt.lift(78, 99)
  silt.carry(78, 79, 99)
  silt.wash_out(79, 99)
  silt.settle(79, 99)
  expect silt.bed[77..80] == [0, 0, 2] and silt.washed_out == 4
}

import ./grid { cell_at, columns }
import ./islands { largest_island }

test "a stretch starts with two dry banks, open water between them and no island" {
  bed = Stretch.all[each(0..3)].first_bed()
  for column in 0..columns {
    expect bed[cell_at(column, 0)] >= waterline and bed[cell_at(column, rows - 1)] >= waterline
    expect bed[cell_at(column, rows / 2)] < waterline
  }

  expect largest_island(bed).is_empty()
}

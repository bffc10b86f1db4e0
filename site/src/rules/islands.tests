import random
import ./grid { cell_at }

// Makes a flooded bed with this picture on it. A # is only just dry, and the rest is only just wet.
fn bed_with(picture: [Str], left: Int = 10, top: Int = 10) -> List<Grains> {
  var bed: List<Grains> = List.filled(cell_count, waterline - 1)
  for row, line in picture {
    for column, mark in line.bytes {
      if mark == '#' { bed[cell_at(left + column, top + row)] = waterline }
    }
  }

  bed
}

expect largest_island(bed_with([])).is_empty()
expect largest_island(List.filled(cell_count, waterline)).is_empty()

test "the larger of two islands is chosen, and of two equals the first" {
  expect largest_island(bed_with(["#.##"])) == [cell_at(12, 10), cell_at(13, 10)]
  expect largest_island(bed_with(["#.#"])) == [cell_at(10, 10)]
}

test "a patch that reaches either bank doesn't count, however large" {
  expect largest_island(bed_with(["#....", "###.#"], top: 0)).size == 1
  expect largest_island(bed_with(["###.#", "#...."], top: rows - 2)).size == 1
}

test "an island may run off either end, or lie in the row next to the back of a bank" {
  for (left, top) in [(0, 1), (78, 1), (0, 42), (78, 42)] {
    expect largest_island(bed_with(["##"], left: left, top: top)).size == 2
  }
}

test "cells that meet at a corner aren't joined, and a pond isn't ground" {
  expect largest_island(bed_with(["##.", "..#"])).size == 2
  expect largest_island(bed_with(["###", "#.#", "###"])).size == 8
}

test "the end of one row isn't joined to the start of the next" {
  var bed = bed_with(["##"], left: columns - 2)
  bed[cell_at(0, 11)] = waterline
  expect largest_island(bed).size == 2
}

// Walks over each patch in turn, flooding the cells that it has counted.
fn largest_by_walking(take bed: List<Grains>) -> Int {
  var largest = 0
  for start in 0..cell_count {
    var to_visit: List<(Int, Int)> = [(start % columns, start / columns)]
    var size = 0, is_bank = false
    while to_visit.pop() is some((x, y)) {
      if not (0 <= x < columns and 0 <= y < rows) or bed[cell_at(x, y)] < waterline { continue }
      bed[cell_at(x, y)] = 0
      size += 1
      if y == 0 or y == rows - 1 { is_bank = true }
      to_visit.extend([(x - 1, y), (x + 1, y), (x, y - 1), (x, y + 1)])
    }

    if not is_bank { largest = max(largest, size) }
  }

  largest
}

test "it agrees with a walk over speckled ground" {
  var rng = random.new(each(0..6))
  bed: List<Grains> = List.filled_by(cell_count, _ => waterline - 4 + rng.below(9))
  expect largest_island(bed).size == largest_by_walking(bed)
}

// Marks that are laid over the creek to explain it.
import browser
import ../rules/creek { Creek, fast, slow }
import ../rules/grid { Cell, cell_count, waterline }
import ../rules/silt { Grains }
import ./pen { Pen, fill, path_of, stroke }
import ./relief { Relief }

// Tints the water that lifts silt red, and the water that drops it yellow.
pub fn paint_speeds(pen: Pen, creek: Creek) {
  paint_zone(pen, "240 84 70", cell => creek.current.speed(cell) - fast)
  paint_zone(pen, "255 222 70", cell => slow - creek.current.speed(cell))
}

// Tints the cells whose margin is above 0, and more deeply where it's well above.
fn paint_zone(pen: Pen, rgb: Str, margin: fn(Cell) -> F64) {
  thousandths = Relief.of(cell => (1000.0 * margin(cell)).to_int_clamped(-1000, 1000))
  zone = path_of(thousandths.contours(1))
  fill(pen, zone, "rgb({rgb} / 0.5)")
  fill(pen, path_of(thousandths.contours(70)), "rgb({rgb} / 0.45)")
  stroke(pen, zone, "rgb({rgb})", 0.1)
}

// Outlines the patch that counts, so that it can be told from any others.
pub fn outline_island(pen: Pen, bed: [Grains], island: [Cell]) {
  var is_on_island = List.filled(cell_count, false)
  for cell in island { is_on_island[cell] = true }
  relief =
    Relief.of(cell => if is_on_island[cell] { bed[cell] } else { min(bed[cell], waterline - 1) })
  shore = path_of(relief.contours(waterline))
  stroke(pen, shore, "white", 0.3)
  pen.set_line_dash([0.45, 0.55])
  stroke(pen, shore, "#d9772b", 0.2)
  pen.set_line_dash(List<F64>())
}

// Dots the shores as they were before the first throw.
pub fn outline_first_banks(pen: Pen, first_bed: [Grains]) {
  shores = path_of(Relief.of(cell => first_bed[cell]).contours(waterline))
  pen.set_line_dash([0.0, 0.7])
  stroke(pen, shores, "rgb(40 30 10 / 0.5)", 0.38)
  stroke(pen, shores, "white", 0.26)
  pen.set_line_dash(List<F64>())
}

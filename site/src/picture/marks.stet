// Marks that are laid over the creek to explain it.
import browser
import ../rules/creek { Creek, fast, slow }
import ../rules/grid { Cell, cell_count, waterline }
import ../rules/silt { Grains }
import ./pen { Pen, path_of, stroke }
import ./relief { Relief }
import ./water { wash }

// Tints the water that lifts silt red, and the water that drops it yellow.
pub fn paint_speeds(pen: Pen, creek: Creek) {
  wash(pen, cell => {
    speed = creek.current.speed(cell)
    if speed > fast { return [240, 84, 70, opacity(speed - fast)] }
    [255, 222, 70, if speed < slow { opacity(slow - speed) } else { 0 }]
  })
}

fn opacity(margin: F64) -> u8 { u8((110.0 + 900.0 * margin).to_int_clamped(0, 215)) }

// Outlines the patch that counts, so that it can be told from any others.
pub fn outline_island(pen: Pen, bed: [Grains], island: [Cell]) {
  var is_on_island = List.filled(cell_count, false)
  for cell in island { is_on_island[cell] = true }
  relief =
    Relief.of(cell => if is_on_island[cell] { bed[cell] } else { min(bed[cell], waterline - 1) })
  shore = path_of(relief.contours(waterline))
  stroke(pen, shore, "white", 0.3)
  pen.set_line_dash([0.45, 0.55])
  stroke(pen, shore, "#d9772b", 0.2)
  pen.set_line_dash(List<F64>())
}

// Dots the shores as they were before the first throw.
pub fn outline_first_banks(pen: Pen, first_bed: [Grains]) {
  shores = path_of(Relief.of(cell => first_bed[cell]).contours(waterline))
  pen.set_line_dash([0.0, 0.7])
  stroke(pen, shores, "rgb(40 30 10 / 0.5)", 0.38)
  stroke(pen, shores, "white", 0.26)
  pen.set_line_dash(List<F64>())
}

// Paints the creek as stacked layers, from the deepest water up to the meadow.
import browser
import ../rules/creek { grass_line }
import ../rules/grid { columns, rows, waterline }
import ../rules/silt { Grains }
import ./pen { Pen, fill, path_of, raise, stroke }
import ./relief { Relief }

// The ground as it is now, or as it was in a snapshot.
pub data Ground { bed: [Grains], mud: [Grains], turf: [Grains], level: Int }

const deepest_water = "#154a5e"

// Each color is for water that's no deeper than its number.
const waters: List<(Int, Text)> = [
  (104, "#19566a"), (88, "#1e6376"), (74, "#257181"), (62, "#2e7f8b"), (51, "#398c93"),
  (41, "#48999a"), (31, "#5aa6a0"), (22, "#70b4a7"), (14, "#89c2ad"), (7, "#a5cfb4"),
]

// Each color is for ground that's at least this far above the waterline.
const sands: List<(Int, Text)> = [(6, "#e6d19c"), (14, "#efdfb0"), (26, "#f6ebc6")]
const muds: List<(Int, Text)> = [(0, "#6f4e34"), (20, "#805c3e"), (45, "#936c49"), (80, "#a67e57")]

const grasses: List<(Int, Text)> = [
  (grass_line - waterline, "#5f8c45"),
  (48, "#709c4d"),
  (72, "#80a955"),
  (86, "#8db35d"),
]

pub fn paint_water(pen: Pen, ground: Ground) {
  pen.fill_style = deepest_water
  pen.fill_rect(0, 0, columns, rows)
  bed = Relief.of(cell => ground.bed[cell]).smoothed().smoothed()
  for (depth, color) in waters {
    fill(pen, path_of(bed.contours(ground.level - depth)), color)
  }
}

pub fn paint_land(pen: Pen, ground: Ground) {
  bed = Relief.of(cell => ground.bed[cell])
  shore = path_of(bed.contours(ground.level))
  stroke(pen, shore, "rgb(255 255 255 / 0.5)", 0.36)
  fill(pen, shore, "#d6bd86")
  paint_layers(pen, bed.smoothed(), sands, ground.level, 0.0)

  // Mud only shows where the sand on it is thin.
  mud = Relief.of(cell => ground.mud[cell] - (ground.bed[cell] - ground.mud[cell]) / 2)
  paint_layers(pen, mud, muds, ground.level, 0.14)
  turf = Relief.of(cell => ground.turf[cell])
  paint_layers(pen, turf, grasses, ground.level, 0.1)
}

fn paint_layers(pen: Pen, relief: Relief, layers: [(Int, Text)], level: Int, thickness: F64) {
  for (rise, color) in layers {
    path = path_of(relief.contours(max(waterline + rise, level)))
    if thickness > 0.0 {
      raise(pen, path, color, "rgb(40 35 10 / 0.2)", thickness)
    } else {
      fill(pen, path, color)
    }
  }
}

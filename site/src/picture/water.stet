// What shows the water moving: streaks that ride the current, clouds of silt, and rain.
import browser
import random
import ../rules/creek { Creek }
import ../rules/grid { columns, rows }
import ./pen { Pen, add_circle, add_line, fill, stroke }
import ./point { Point }

const streak_count = 900
const streak_seconds = 2.4
const shades = 4

// A streak moves this many ticks' worth in a second. That's slower than the silt, and calmer to
// see.
const streak_pace = 13.0

data Streak { at: Point, age: F64 }

pub type Streaks { streaks: List<Streak>, rng: random.Rng }

fn anywhere(edit rng: random.Rng) -> Point {
  Point { x: rng.float() * F64(columns + 4) - 4.0, y: rng.float() * F64(rows) }
}

pub fn Streaks.new() -> Streaks {
  var rng = random.new(1), streaks = List<Streak>()
  for _ in 0..streak_count {
    streaks.push(Streak { at: anywhere(edit rng), age: rng.float() * streak_seconds })
  }

  Streaks { streaks, rng }
}

fn carried(creek: Creek, from: Point, ticks: F64) -> Point {
  cell = from.cell()
  scale = ticks / max(1.0, creek.current.speed(cell))
  from.moved(creek.current.along[cell] * scale, creek.current.across[cell] * scale)
}

fn is_wet(creek: Creek, at: Point) -> Bool { creek.silt.bed[at.cell()] < creek.water.level - 3 }

pub fn Streaks.drift(edit self, creek: Creek, seconds: F64) {
  for edit streak in @streaks {
    streak.age += seconds
    if streak.age < streak_seconds {
      streak.at = carried(creek, streak.at, seconds * streak_pace * creek.water.strength)
    } else {
      streak = Streak { at: anywhere(edit @rng), age: streak.age - streak_seconds }
    }
  }
}

// A streak fades in and out, and the muddier the water is, the more of them show as specks of silt.
// Those of the same shade share a path, which is much quicker to paint.
pub fn Streaks.paint(self, pen: Pen, creek: Creek) {
  paths = List.filled_by(shades, _ => Path2D())
  specks = Path2D()
  for index, streak in @streaks {
    tail = carried(creek, streak.at, -3.0)
    if not is_wet(creek, streak.at) or not is_wet(creek, tail) { continue }
    brightness = 2.0 * min(streak.age, streak_seconds - streak.age) / streak_seconds
    if index % 60 < min(creek.silt.afloat[streak.at.cell()], 30) {
      add_circle(specks, streak.at, 0.05 + 0.1 * brightness)
    } else {
      add_line(paths[(brightness * F64(shades)).to_int_clamped(0, shades - 1)], tail, streak.at)
    }
  }

  fill(pen, specks, "#e3c68a")
  for shade, path in paths {
    stroke(pen, path, "rgb(255 255 255 / {0.09 * F64(shade + 1)})", 0.11)
  }
}

// The cloud has a pixel for each cell, and is softened by being stretched over the creek.
pub fn paint_silt(pen: Pen, creek: Creek) {
  var pixels = List<u8>()
  for grains in creek.silt.afloat {
    pixels.extend([196, 160, 84, u8((7 * grains - 28).clamp(0, 170))])
  }

  sheet = OffscreenCanvas(columns, rows)
  sheet_pen = sheet.get_context("2d", will_read_frequently: true) else return
  sheet_pen.put_image_data(ImageData(Uint8ClampedArray(pixels), columns, rows), 0, 0)

  // The first column has just passed its silt on, and would show as a clear stripe.
  pen.draw_image(sheet, -1, 0, columns + 1, rows)
}

// Each drop falls in a new place whenever its ring has faded.
pub fn paint_rain(pen: Pen, creek: Creek, heaviness: F64, clock: F64) {
  pen.fill_style = "rgb(22 34 60 / {0.3 * heaviness})"
  pen.fill_rect(0, 0, columns, rows)
  (rings, drops) = (Path2D(), Path2D())
  for drop in 0..(260.0 * heaviness).to_int_clamped(0, 260) {
    falls = 2.0 * clock + F64(drop) * 0.618
    age = falls - falls.floor()
    at = Point {
      x: F64(columns) * scatter(drop, falls.floor()),
      y: F64(rows) * scatter(-drop, falls.floor()),
    }

    if age < 0.3 {
      head = at.moved(-8.0 * (0.3 - age), -20.0 * (0.3 - age))
      add_line(drops, head.moved(-0.6, -1.5), head)
    } else if is_wet(creek, at) {
      add_circle(rings, at, age - 0.25)
    }
  }

  stroke(pen, drops, "rgb(235 245 255 / 0.5)", 0.08)
  stroke(pen, rings, "rgb(255 255 255 / 0.3)", 0.07)
}

// A number from 0 to 1 that looks random.
fn scatter(index: Int, turn: F64) -> F64 {
  ((F64(index) * 12.9898 + turn.floor_mod(997.0) * 78.233).sin() * 43758.5).floor_mod(1.0)
}

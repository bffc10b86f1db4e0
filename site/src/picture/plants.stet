// Grass, flowers, cattails and bushes. Each has a fixed place, and shows while the ground suits it.
import browser
import math { tau }
import random
import ../rules/grid { columns, rows, waterline }
import ./ground { Ground }
import ./pen { Pen, add_circle, add_line, fill, raise, stroke }
import ./point { Point }
import ./screen { is_upright }

// `luck` is from 0 to 1, and decides what grows there and how large.
data Seed { at: Point, luck: F64 }

const seeds = sow(1300)

fn sow(count: Int) -> List<Seed> {
  var rng = random.new(7), sown = List<Seed>()
  for _ in 0..count {
    at = Point { x: rng.float() * F64(columns), y: rng.float() * F64(rows) }
    sown.push(Seed { at, luck: rng.float() })
  }

  sown
}

// How far the seed's turf is above the waterline. It's 0 if the turf is buried or flooded.
fn turf_height(ground: Ground, seed: Seed) -> Int {
  cell = seed.at.cell()
  if ground.turf[cell] >= max(ground.level, ground.mud[cell]) {
    ground.turf[cell] - waterline
  } else {
    0
  }
}

pub fn paint_plants(pen: Pen, ground: Ground) {
  // Stems point up the screen, whichever way the creek runs.
  up = if is_upright(pen) { -tau / 2.0 } else { -tau / 4.0 }
  paint_meadow(pen, ground, up)
  paint_cattails(pen, ground, up)
  paint_bushes(pen, ground)
}

fn add_tuft(path: Path2D, root: Point, up: F64, height: F64) {
  for lean in [-0.5, 0.05, 0.55] { add_line(path, root, root.out(up + lean, height)) }
}

fn paint_meadow(pen: Pen, ground: Ground, up: F64) {
  (tufts, daisies, buttercups) = (Path2D(), Path2D(), Path2D())
  for seed in seeds {
    cell = seed.at.cell()
    if turf_height(ground, seed) > 40 {
      if seed.luck < 0.45 { add_tuft(tufts, seed.at, up, 0.3 + 0.6 * seed.luck) }
      if seed.luck > 0.84 {
        add_circle(if seed.luck > 0.92 { daisies } else { buttercups }, seed.at, 0.13)
      }
    } else if ground.bed[cell] > max(max(waterline + 13, ground.level), ground.mud[cell] + 20) {
      // Sedge sprouts on the highest sand.
      if seed.luck < 0.5 { add_tuft(tufts, seed.at, up, 0.5) }
    }
  }

  stroke(pen, tufts, "#5c8a40", 0.09)
  fill(pen, daisies, "#fbf7e8")
  fill(pen, buttercups, "#f2cf52")
}

fn paint_cattails(pen: Pen, ground: Ground, up: F64) {
  (leaves, heads) = (Path2D(), Path2D())
  for seed in seeds {
    if not (16 < turf_height(ground, seed) <= 52) or (seed.at.x * 0.33).sin() < 0.0 { continue }
    height = 1.0 + 0.7 * seed.luck
    add_tuft(leaves, seed.at, up, height)
    add_line(heads, seed.at.out(up + 0.05, height - 0.1), seed.at.out(up + 0.05, height + 0.35))
  }

  stroke(pen, leaves, "#3c6834", 0.11)
  stroke(pen, heads, "#6b4226", 0.26)
}

fn paint_bushes(pen: Pen, ground: Ground) {
  (bushes, crowns) = (Path2D(), Path2D())
  for seed in seeds {
    is_at_back = seed.at.y < 1.6 or seed.at.y > F64(rows) - 0.5
    if not is_at_back or seed.luck > 0.3 or turf_height(ground, seed) <= 0 { continue }
    radius = 0.6 + 2.2 * seed.luck
    for lobe in 0..5 {
      angle = tau * (F64(lobe) / 5.0 + seed.luck)
      add_circle(bushes, seed.at.out(angle, 0.85 * radius), radius)
      add_circle(crowns, seed.at.out(angle + 0.6, 0.55 * radius).moved(-0.2, -0.3), 0.65 * radius)
    }
  }

  raise(pen, bushes, "#44733e", "rgb(20 45 20 / 0.25)", 0.45)
  fill(pen, crowns, "#578848")
}

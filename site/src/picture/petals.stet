// The celebration of a granted wish: petals that flutter down over the whole creek.
import browser
import math { tau }
import random
import ../rules/grid { columns, rows }
import ./pen { Pen, raise }
import ./point { Point }
import ./screen { is_upright }

const petals_of_a_color = 36
const colors: List<Text> = ["#ff7fb0", "#ffc2dc", "#ffd24d", "#fffdf5"]

// Each falls down the screen at its own pace, and starts again from the top.
pub fn paint_petals(pen: Pen, clock: F64) {
  var rng = random.new(5)
  for color in colors {
    path = Path2D()
    for _ in 0..petals_of_a_color {
      luck = rng.float()
      turn = tau * luck + (1.0 + luck) * clock
      down = (rng.float() + (0.07 + 0.06 * luck) * clock).floor_mod(1.0)
      right = rng.float() + 0.012 * turn.sin()
      (along, across) = if is_upright(pen) { (down, right) } else { (right, down) }
      add_petal(path, Point { x: along * F64(columns), y: across * F64(rows) }, turn)
    }

    raise(pen, path, color, "rgb(20 30 20 / 0.2)", 0.3)
  }
}

// It narrows and widens as it tumbles.
fn add_petal(path: Path2D, middle: Point, turn: F64) {
  tip = middle.out(turn, 0.6)
  path.move_to(tip.x, tip.y)
  path.ellipse(middle.x, middle.y, 0.6, 0.27 + 0.12 * (2.0 * turn).sin(), turn, 0, tau)
}

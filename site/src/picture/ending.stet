// The lodge going up, or else the outline of the ground that it would have needed.
import browser
import math { tau }
import random
import ./oval { oval_of }
import ./pen { Pen, add_circle, add_line, fill, raise, stroke }
import ./point { Point }

const lodge_radius = 3.3
const reed_count = 190
const reed_colors: List<Text> = ["#7d5a30", "#a07a3e", "#8a8a42", "#c39c55", "#dcbb74"]

// The reeds are laid from the rim up to the crown, as `progress` goes from 0 to 1.
pub fn paint_lodge(pen: Pen, middle: Point, progress: F64) {
  mound = Path2D()
  add_circle(mound, middle, lodge_radius * min(1.0, 6.0 * progress))
  raise(pen, mound, "#4a331f", "rgb(30 20 5 / 0.35)", 0.8)

  var rng = random.new(3)
  for reed in 0..(progress * F64(reed_count)).to_int_clamped(0, reed_count) {
    height = F64(reed) / F64(reed_count)
    angle = F64(reed) * 2.4
    at = middle.out(angle, 0.9 * lodge_radius * (1.0 - height).sqrt())
    slant = angle + 0.3 + 1.4 * rng.float()
    path = Path2D()
    add_line(path, at.out(slant, -0.85), at.out(slant, 0.85))
    stroke(pen, path, "rgb(45 28 10 / 0.5)", 0.3)
    stroke(pen, path, reed_colors[reed * 3 / reed_count + rng.below(3)], 0.19)
  }
}

// Its line is violet and unbroken, where the island's is orange and dashed.
pub fn paint_shortfall(pen: Pen, middle: Point, needed: Int) {
  oval = oval_of(needed, middle)
  path = Path2D()
  path.ellipse(oval.middle.x, oval.middle.y, oval.half_length, oval.half_width, 0, 0, tau)
  fill(pen, path, "rgb(255 240 220 / 0.18)")
  stroke(pen, path, "#b85cf0", 0.25)
}

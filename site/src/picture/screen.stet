// Fits the creek to a canvas. It runs from left to right, or down a canvas that's upright.
import browser
import ../rules/grid { columns, rows }
import ./pen { Pen }

pub fn is_upright(pen: Pen) -> Bool { pen.canvas.height > pen.canvas.width }

// Sizes the canvas for its place on the screen, and has the pen measure in cells. Returns whether
// the size changed, which wipes the canvas.
pub fn fit(pen: Pen) -> Bool {
  canvas = pen.canvas
  sharpness = min(window.device_pixel_ratio, 2.0)
  width = (F64(canvas.client_width) * sharpness).to_int_clamped(1, 4096)
  height = (F64(canvas.client_height) * sharpness).to_int_clamped(1, 4096)
  is_resized = (canvas.width, canvas.height) != (width, height)
  if is_resized {
    canvas.width = width
    canvas.height = height
  }

  if is_upright(pen) {
    pen.set_transform(0, F64(height) / F64(columns), F64(width) / F64(rows), 0, 0, 0)
  } else {
    pen.set_transform(F64(width) / F64(columns), 0, 0, F64(height) / F64(rows), 0, 0)
  }

  is_resized
}

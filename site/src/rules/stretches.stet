// The stretches of creek that can be played, and the ground that each starts with.
import math { tau }
import ./grid { cell_count, column_of, row_of, rows, waterline }
import ./silt { Grains }

// `lodge_area` is the dry ground that the lodge needs, in cells. `discharge` is how much water
// passes in a tick, as depth times width times speed.
pub table Stretch | title: Str     | blurb: Str           | lodge_area: Int | discharge: F64 {
  pool            | "Cattail Pool" | "Wide and gentle"    | 240             | 520.0
  bend            | "Heron Bend"   | "Winding and brisk"  | 280             | 480.0
  narrows         | "Mink Narrows" | "Pinched and fierce" | 300             | 510.0
}

// How far the channel's middle is from the grid's, and half of its width, at this column.
fn Stretch.channel(self, x: F64) -> (F64, F64) {
  match self {
    :pool => (1.5 * wave(x, 70.0), 13.0 + 1.5 * bump(x, 42.0))
    :bend => (4.0 * wave(x + 7.0, 70.0), 11.5 + 1.0 * bump(x, 30.0))
    :narrows => (1.5 * wave(x + 16.0, 50.0), 14.0 - 5.0 * bump(x, 38.0))
  }
}

fn wave(x: F64, length: F64) -> F64 { (tau * x / length).sin() }
fn bump(x: F64, middle: F64) -> F64 { (-((x - middle) / 15.0).powi(2)).exp() }

fn Stretch.height_at(self, x: F64, y: F64) -> Grains {
  (sway, half_width) = @channel(x)
  across = y - F64(rows - 1) / 2.0 - sway
  raggedness = 0.5 * wave(x + 3.0 * across.sign(), 17.0) + 0.3 * wave(x + 2.0 * across.sign(), 7.6)
  inland = across.abs() - half_width - raggedness

  // The ground is steepest at the shore, and levels out on both sides of it.
  leveling = 1.0 - (-inland.abs() / 2.2).exp()
  hummocks = wave(x + 0.7 * y, 21.0) * wave(y - 0.2 * x, 14.0)
  relief = if inland < 0.0 { -60.0 + 7.0 * hummocks } else { 90.0 + 9.0 * hummocks }
  (F64(waterline) + relief * leveling).round().to_int_clamped(0, 2 * waterline)
}

pub fn Stretch.first_bed(self) -> List<Grains> {
  List.filled_by(cell_count, cell => @height_at(F64(column_of(cell)), F64(row_of(cell))))
}

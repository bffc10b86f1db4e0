// Turns the pointer and the keys into throws.
import browser
import ./game
import ./half_second
import ./moves
import ./picture/point { Point }
import ./rules/grid { Cell, cell_at, column_of, columns, nearest_cell, row_of, rows }
import ./rules/wishes { is_roped_off }

pub const first_target = cell_at(20, rows / 2)

pub var target: Cell? = none

pub live is_at_rope = @target is some(cell) and is_roped_off(game.season.wish, cell)
live has_ropes = game.season.wish is not none and game.outcome is none
pub live warns_of_rope = @has_ropes and (@is_at_rope or keep_warning.running)

data Press { pointer: Int, at: F64 }

// The pointers that were pressed on the creek, and are still down.
var pointers_down = Set<Int>()

// This one throws when it's let go, so a finger can slide to aim. A second finger anywhere on the
// page makes it a pinch, and then there's none until they've all come up.
var held: Press? = none

// Whether the latest finger landed while another was down.
var is_second_finger = false

// These hear all of the page, and do so ahead of the creek's own handlers.
pub fn watch_page() {
  half_second.watch_buttons()
  window.on_pointerdown(event => {
    @is_second_finger = not event.is_primary
    if @held is not none { call_off() }
  }, capture: true)
}

fn cell_under(event: PointerEvent) -> Cell? {
  (x, y) = (event.x / event.width, event.y / event.height)
  if not (0.0 <= x < 1.0 and 0.0 <= y < 1.0) { return none }
  (along, across) = if event.height > event.width { (y, x) } else { (x, y) }
  Point { x: along * F64(columns), y: across * F64(rows) }.cell()
}

pub fn press(event: PointerEvent) {
  if event.button != 0 or event.ctrl { return }
  @pointers_down.add(event.id)
  is_alone = @pointers_down.size == 1 and not @is_second_finger
  if is_alone and not half_second.is_rest_of_double_click(event.time_stamp) {
    @held = Press { pointer: event.id, at: event.time_stamp }
  }

  move(event)
}

pub fn move(event: PointerEvent) {
  is_pinching = @held is none and not @pointers_down.is_empty()
  @target = if is_pinching { none } else { cell_under(event) }
}

pub fn release(event: PointerEvent) {
  _ = @pointers_down.swap_remove(event.id)
  began = @held else return
  if began.pointer != event.id { return }
  @held = none
  cell = cell_under(event) else return
  if is_roped_off(game.season.wish, cell) { keep_warning() } else { keep_warning.stop() }
  moves.make(:throw(cell, began.at))
}

// A finger's sight goes when it's lifted, so a tap would leave no time to read why it was refused.
action keep_warning() {
  restart if running

  await sleep(2500ms)
}

pub fn cancel(event: PointerEvent) {
  _ = @pointers_down.swap_remove(event.id)
  call_off()
}

fn call_off() {
  @held = none
  @target = none
}

pub fn press_key(event: KeyEvent, is_upright: Bool) {
  if event.alt or event.ctrl or event.meta { return }
  stride = if event.shift { 5 } else { 1 }
  match event.key {
    "ArrowLeft" => nudge(-stride, 0, is_upright)
    "ArrowRight" => nudge(stride, 0, is_upright)
    "ArrowUp" => nudge(0, -stride, is_upright)
    "ArrowDown" => nudge(0, stride, is_upright)
    // A key that's held down would spend every mudball.
    "Enter" | " " => if not event.repeat { throw_at_target(event.time_stamp) }
    else => return
  }

  event.prevent_default()
}

fn nudge(right: Int, down: Int, is_upright: Bool) {
  from = @target else first_target
  (along, across) = if is_upright { (down, right) } else { (right, down) }
  @target = nearest_cell(column_of(from) + along, row_of(from) + across)
}

// With no target showing, the first press only brings one up.
fn throw_at_target(pressed_at: F64) {
  if @target is some(cell) { moves.make(:throw(cell, pressed_at)) } else { @target = first_target }
}

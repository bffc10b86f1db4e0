// Turns the pointer and the keys into throws. This decides whether a press was a throw at all, and
// at which cell. Whether the season takes it is up to moves.stet.
import browser
import page
import ./game
import ./half_second
import ./moves
import ./picture/point { Point }
import ./rules/grid { Cell, cell_at, column_of, columns, nearest_cell, row_of, rows }
import ./rules/wishes { is_roped_off }
import ./touch { Press, Touch }

pub const first_target = cell_at(20, rows / 2)

pub var target: Cell? = none

pub live is_at_rope = @target is some(cell) and is_roped_off(game.season.wish, cell)
live has_ropes = game.season.wish is not none and game.outcome is none
pub live warns_of_rope = @has_ropes and (@is_at_rope or keep_warning.running)

var touch = Touch()

// A second pointer calls the throw off. The browser has no one way to tell of it, so it takes
// three:
//
// - If it lands after the one on the creek, it may be anywhere, so this listens to the whole page.
// - If it's a finger that was down first, maybe off the creek, `follows_a_finger` knows.
// - If it was down first and is of another kind, as a mouse is to a finger, the browser calls both
//   primary. `Touch.land` counts those that are on the creek.
//
// These listeners run ahead of the creek's own handlers, so a press doesn't call itself off.
pub fn watch_page() {
  half_second.watch_buttons()
  window.on_pointerdown(_ => if @touch.is_held() { call_off() }, capture: true)
}

fn follows_a_finger(event: PointerEvent) -> Bool {
  browser.event_of(event.handle)?.as<browser.PointerEvent>() is some(own) and not own.is_primary
}

// Turns the screen's directions into the creek's, for the pointer and the keys alike. The creek
// runs down the screen when it's upright.
fn along_and_across<T: Copy>(right: T, down: T) -> (T, T) {
  creek = page.rect("#surface") else panic("the creek is always on the page")
  if creek.height > creek.width { (down, right) } else { (right, down) }
}

fn cell_under(event: PointerEvent) -> Cell? {
  (x, y) = (event.x / event.width, event.y / event.height)
  if not (0.0 <= x < 1.0 and 0.0 <= y < 1.0) { return none }
  (along, across) = along_and_across(x, y)
  Point { x: along * F64(columns), y: across * F64(rows) }.cell()
}

pub fn press(event: PointerEvent) {
  if event.button != 0 or event.ctrl { return }
  @touch.land(Press { pointer: event.id, at: event.time_stamp })
  if follows_a_finger(event) or half_second.is_rest_of_double_click(event.time_stamp) { call_off() }
  move(event)
}

pub fn move(event: PointerEvent) {
  @target = if @touch.is_called_off() { none } else { cell_under(event) }
}

pub fn release(event: PointerEvent) {
  began = @touch.lift(event.id) else return
  cell = cell_under(event) else return
  if is_roped_off(game.season.wish, cell) { keep_warning() } else { keep_warning.stop() }
  moves.make(:throw(cell, began.at))
}

// A finger's sight goes when it's lifted, so a tap would leave no time to read why it was refused.
action keep_warning() {
  restart if running

  await sleep(2500ms)
}

pub fn cancel(event: PointerEvent) {
  _ = @touch.lift(event.id)
  call_off()
}

fn call_off() {
  @touch.call_off()
  @target = none
}

pub fn press_key(event: KeyEvent) {
  if event.alt or event.ctrl or event.meta { return }
  stride = if event.shift { 5 } else { 1 }
  match event.key {
    "ArrowLeft" => nudge(-stride, 0)
    "ArrowRight" => nudge(stride, 0)
    "ArrowUp" => nudge(0, -stride)
    "ArrowDown" => nudge(0, stride)
    // A key that's held down would spend every mudball.
    "Enter" | " " => if not event.repeat { throw_at_target(event.time_stamp) }
    else => return
  }

  event.prevent_default()
}

fn nudge(right: Int, down: Int) {
  from = @target else first_target
  (along, across) = along_and_across(right, down)
  @target = nearest_cell(column_of(from) + along, row_of(from) + across)
}

// With no target showing, the first press only brings one up.
fn throw_at_target(pressed_at: F64) {
  if @target is some(cell) { moves.make(:throw(cell, pressed_at)) } else { @target = first_target }
}

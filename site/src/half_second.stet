// A press that begins within half a second of a change was meant for what was there before, so it
// throws nothing. Two changes count. A click on a button stops only a mouse or a finger, and taking
// up another page's season stops the keys too.
import browser

const half_second_ms = 500.0

// These are on the clock that events are stamped by.
var button_clicked_at: F64? = none
var taken_up_at: F64? = none

// One listener hears every button, so that none has to remember the rule.
pub fn watch_buttons() {
  window.on_click(event => {
    button = event.target?.as<Element>()?.closest("button")
    if button is not none { @button_clicked_at = window.performance.now() }
  }, capture: true)
}

pub fn note_take_up() { @taken_up_at = window.performance.now() }

// This is asked as a pointer lands. A key can't be the rest of a double click, so it isn't asked.
pub fn is_rest_of_double_click(pressed_at: F64) -> Bool {
  is_too_soon(pressed_at, @button_clicked_at)
}

// This is asked of every throw, at the last moment, since the throw itself may be what finds the
// page behind. A press that began before the take-up is stopped too, however long it was held.
pub fn was_aimed_at_old_season(pressed_at: F64) -> Bool { is_too_soon(pressed_at, @taken_up_at) }

fn is_too_soon(pressed_at: F64, changed_at: F64?) -> Bool {
  changed_at is some(change) and pressed_at < change + half_second_ms
}

import random
import test_tabs { BrowserTab, css, wait }
import ./helpers { aim, choose, open_game, pixel_of, text_of, throw }

const first = Press { pointer: 1, at: 100.0 }
const second = Press { pointer: 2, at: 200.0 }

test "a lone pointer throws once, and the lifting of another doesn't stop it" {
  var touch = Touch()
  touch.land(first)
  expect touch.lift(2) is none and touch.is_held()
  expect touch.lift(1) == first
  expect touch.lift(1) is none and not touch.is_called_off()
}

test "a touch that's called off stays so until every pointer has come up" {
  var touch = Touch()
  touch.land(first)
  if each(true, false) { touch.call_off() }
  touch.land(second)
  expect touch.lift(1) is none and touch.is_called_off()
  touch.land(first)
  expect touch.lift(2) is none and touch.is_called_off()
  expect touch.lift(1) is none and not touch.is_called_off()
  touch.land(second)
  expect touch.lift(2) == second
}

test "a pinch spends no mudball" with test_tabs {
  tab = open_game()
  tab.finger_down(css("#surface"), 300.0, 200.0)
  tab.finger_down(css("#surface"), 350.0, 220.0, finger: 2)
  tab.finger_move(css("#surface"), 450.0, 220.0, finger: 2)
  tab.finger_up(finger: 2)
  tab.finger_up()
  expect text_of(tab, "#left") == "20 mudballs left"
}

test "a mouse and a finger that are both on the creek throw nothing, whichever lands first"
    with test_tabs {
  tab = open_game()
  aim(tab, 30, 22)
  is_mouse_first = each(true, false)
  if is_mouse_first { tab.pointer_down() }
  tab.finger_down(css("#surface"), 300.0, 250.0)
  if not is_mouse_first { tab.pointer_down() }
  tab.finger_up()
  tab.pointer_up()
  expect text_of(tab, "#left") == "20 mudballs left"
  throw(tab, 30, 22)
  expect text_of(tab, "#left") == "19 mudballs left"
}

test "a second finger above the creek or beside it calls the throw off, in any order"
    with test_tabs {
  set_time_limit(2m)
  tab = open_game()
  tab.resize(390, 800)
  creek = tab.bounding_box(css("#surface"))
  (x, y) = pixel_of(tab, 30, 22)
  on_water = (css("#surface"), x, y)
  beside = (css("main"), creek.x + creek.width + 20.0, creek.y + 100.0)
  for elsewhere in [(css("#goal"), 20.0, 8.0), beside] {
    for places in [[on_water, elsewhere], [elsewhere, on_water]] {
      for lifts in [[1, 2], [2, 1]] {
        for index, place in places {
          tab.finger_down(place.0, place.1, place.2, finger: index + 1)
        }

        for finger in lifts { tab.finger_up(finger: finger) }
        expect text_of(tab, "#left") == "20 mudballs left"
      }
    }
  }

  tab.finger_down(on_water.0, on_water.1, on_water.2)
  tab.finger_up()
  expect text_of(tab, "#left") == "19 mudballs left"
}

const off_the_creek: List<Text> = ["h1", "#goal", "#advice", "#bend", "button:disabled", "html"]

// Puts down this many fingers, and moves and lifts them in any order. One of them is always down
// until the end. A lone one lands on the water, and any of several may land elsewhere.
fn touch_with(tab: BrowserTab, fingers: Int, edit rng: random.Rng) {
  var down = List<Int>(), landed = 0
  while landed < fingers or not down.is_empty() {
    (x, y) = pixel_of(tab, rng.below(80), 16 + rng.below(12))
    if landed < fingers and (down.size < 2 or rng.below(2) == 0) {
      landed += 1
      down.push(landed)
      place = css(off_the_creek[rng.below(off_the_creek.size)])
      if fingers > 1 and rng.below(2) == 0 and tab.count(place) == 1 {
        tab.finger_down(place, 8.0, 8.0, finger: landed)
      } else {
        tab.finger_down(css("#surface"), x, y, finger: landed)
      }
    } else if rng.below(3) == 0 {
      tab.finger_move(css("#surface"), x, y, finger: down[rng.below(down.size)])
    } else {
      tab.finger_up(finger: down.remove(rng.below(down.size)))
    }
  }
}

test "a touch spends a mudball exactly when it's made with one finger, wherever others land"
    with test_tabs {
  set_time_limit(5m)
  var rng = random.new(each(0..3)), left = 20
  tab = open_game()
  choose(tab, "Fast-forward")
  for _ in 0..12 {
    fingers = 1 + rng.below(4)
    touch_with(tab, fingers, edit rng)
    if fingers == 1 {
      left -= 1
      wait(2s)
    }

    expect text_of(tab, "#left") == "{left} mudballs left"
  }
}

const first = Press { pointer: 1, at: 100.0 }
const second = Press { pointer: 2, at: 200.0 }

test "a lone pointer throws once, and the lifting of another doesn't stop it" {
  var touch = Touch()
  touch.land(first)
  expect touch.lift(2) is none and touch.is_held()
  expect touch.lift(1) == first
  expect touch.lift(1) is none and not touch.is_called_off()
}

test "a touch that's called off stays so until every pointer has come up" {
  var touch = Touch()
  touch.land(first)
  if each(true, false) { touch.call_off() }
  touch.land(second)
  expect touch.lift(1) is none and touch.is_called_off()
  touch.land(first)
  expect touch.lift(2) is none and touch.is_called_off()
  expect touch.lift(1) is none and not touch.is_called_off()
  touch.land(second)
  expect touch.lift(2) == second
}

// The pointers that are down on the creek, and whether letting go will throw.

pub data Press { pointer: Int, at: F64 }

// A lone pointer is held, and throws when it's let go, so a finger can slide to aim. Once a touch
// is called off, none is held until they've all come up.
pub type Touch { down: Set<Int> = Set(), held: Press? = none }

pub fn Touch.new() -> Touch { Touch {} }

pub fn Touch.is_held(self) -> Bool { @held is not none }
pub fn Touch.is_called_off(self) -> Bool { @held is none and not @down.is_empty() }

pub fn Touch.land(edit self, press: Press) {
  @down.add(press.pointer)
  @held = if @down.size == 1 { press } else { none }
}

pub fn Touch.call_off(edit self) { @held = none }

// Returns the pointer's press if it was held, and so throws.
pub fn Touch.lift(edit self, pointer: Int) -> Press? {
  _ = @down.swap_remove(pointer)
  if @held?.pointer == pointer { @held.take() } else { none }
}

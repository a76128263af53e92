// Where the player is pushing the glass rod, with a pointer or the arrow keys.
import shading { vec2 }
import ./physics/iron { Vec }
import ./physics/oil
import ./physics/rod
import ./scene/scene

data Pointer { id: Int, at: Vec }

// The first pointer to press on the bath holds the rod until it's lifted.
var holder: Pointer? = none

// The rod is in the oil only while an arrow key is down, and the next one goes on from there.
var keyed_place = Vec { x: oil.width / 2.0, y: oil.depth / 2.0 }

// The arrow keys that were pressed on the bath and are still down, by their codes.
var held_keys = Set<Text>()

pub live place = if @holder is none and @held_keys.size > 0 {
  some(@keyed_place)
} else {
  @holder?.at
}

fn place_of(event: PointerEvent) -> Vec {
  scene.place_under(vec2(F32(event.x), F32(event.y)), vec2(F32(event.width), F32(event.height)))
    .to_f64()
}

pub fn press(event: PointerEvent) {
  at = place_of(event)
  is_in_bath = 0.0 <= at.x <= oil.width and 0.0 <= at.y <= oil.depth
  if @holder is none and event.button == 0 and is_in_bath { @holder = Pointer { id: event.id, at } }
}

pub fn drag(event: PointerEvent) {
  if @holder?.id == event.id { @holder = Pointer { id: event.id, at: place_of(event) } }
}

pub fn lift(event: PointerEvent) {
  if @holder?.id == event.id { @holder = none }
}

// Each press, or repeat, moves the rod by its own radius.
pub fn push(event: KeyEvent, across: F64, up: F64) {
  if event.repeat and not @held_keys.has(event.code) { return }
  low = Vec { x: rod.radius, y: rod.radius }
  high = Vec { x: oil.width, y: oil.depth } - low
  @keyed_place = (@keyed_place + Vec { x: across, y: up } * rod.radius).max(low).min(high)
  @held_keys.add(event.code)
}

pub fn release_key(event: KeyEvent) { @held_keys.swap_remove(event.code) }

// Without the focus, the bath wouldn't hear them come up.
pub fn release_keys() { @held_keys = Set() }

// What's let go in another window may never be reported, even if it's a pointer.
task leave_with_window {
  loop {
    await Window.wait_for(["blur"])
    @holder = none
    release_keys()
  }
}

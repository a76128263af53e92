// Where the player is pushing the glass rod, with a pointer or the arrow keys.
import shading { vec2 }
import ./physics/iron { Vec }
import ./physics/oil
import ./physics/rod
import ./scene/scene

data Pointer { id: Int, at: Vec }

// The first pointer to press on the bath holds the rod until it's lifted.
var holder: Pointer? = none

// The rod is in the oil only while an arrow key is down, and the next one goes on from there.
var keyed_place = Vec { x: oil.width / 2.0, y: oil.depth / 2.0 }
var is_key_down = false

pub live place = if @holder is none and @is_key_down { some(@keyed_place) } else { @holder?.at }

fn place_of(event: PointerEvent) -> Vec {
  scene.place_under(vec2(F32(event.x), F32(event.y)), vec2(F32(event.width), F32(event.height)))
    .to_f64()
}

pub fn press(event: PointerEvent) {
  at = place_of(event)
  is_in_bath = 0.0 <= at.x <= oil.width and 0.0 <= at.y <= oil.depth
  if @holder is none and event.button == 0 and is_in_bath { @holder = Pointer { id: event.id, at } }
}

pub fn drag(event: PointerEvent) {
  if @holder?.id == event.id { @holder = Pointer { id: event.id, at: place_of(event) } }
}

pub fn lift(event: PointerEvent) {
  if @holder?.id == event.id { @holder = none }
}

// Each press, or repeat, moves the rod by its own radius.
pub fn push(across: F64, up: F64) {
  low = Vec { x: rod.radius, y: rod.radius }
  high = Vec { x: oil.width, y: oil.depth } - low
  @keyed_place = (@keyed_place + Vec { x: across, y: up } * rod.radius).max(low).min(high)
  @is_key_down = true
}

pub fn release_key() { @is_key_down = false }

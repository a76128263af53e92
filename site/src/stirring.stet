// Where the player is pushing the glass rod.
import shading { vec2 }
import ./physics/iron { Vec }
import ./physics/oil
import ./scene/scene

data Pointer { id: Int, at: Vec }

// The first pointer to press on the bath holds the rod until it's lifted.
var holder: Pointer? = none

pub live place = @holder?.at

fn place_of(event: PointerEvent) -> Vec {
  scene.place_under(vec2(F32(event.x), F32(event.y)), vec2(F32(event.width), F32(event.height)))
    .to_f64()
}

pub fn press(event: PointerEvent) {
  at = place_of(event)
  is_in_bath = 0.0 <= at.x <= oil.width and 0.0 <= at.y <= oil.depth
  if @holder is none and event.button == 0 and is_in_bath { @holder = Pointer { id: event.id, at } }
}

pub fn drag(event: PointerEvent) {
  if @holder?.id == event.id { @holder = Pointer { id: event.id, at: place_of(event) } }
}

pub fn lift(event: PointerEvent) {
  if @holder?.id == event.id { @holder = none }
}

// What a mouse or a finger does on the stage. Ahead of the seller it aims, and letting go bowls.
// Beside her, it walks her along the wall.
import ../aiming
import ../game
import ../rules/floor
import ../rules/vector { Vector }
import ./scenery { stage_width, wall }

type Gesture = aiming | walking
data Grip { pointer: Int, gesture: Gesture }

var grip: Grip? = none

fn place_of(event: PointerEvent) -> Vector {
  Vector(event.x, event.y) * (stage_width / event.width) - Vector(wall, wall)
}

fn is_ahead(place: Vector) -> Bool {
  -wall <= place.x <= floor.width + wall and -wall <= place.y < aiming.aim.start().y
}

pub fn press(event: PointerEvent) {
  if event.button != 0 or is_second_finger(event) { return }
  @grip = Grip {
    pointer: event.id,
    gesture: if is_ahead(place_of(event)) { :aiming } else { :walking },
  }

  follow(event)
}

pub fn follow(event: PointerEvent) {
  if is_second_finger(event) { return }
  place = place_of(event)
  if @grip?.gesture == :walking {
    aiming.walk_to(place.x)
  } else if is_ahead(place) {
    if @grip is none { aiming.hover_at(place) } else { aiming.aim_at(place) }
  }
}

pub fn release(event: PointerEvent) {
  if is_second_finger(event) { return }
  if @grip?.gesture == :aiming and is_ahead(place_of(event)) { game.bowl() }
  @grip = none
}

pub fn cancel() { @grip = none }

fn is_second_finger(event: PointerEvent) -> Bool {
  @grip is some(grip) and grip.pointer != event.id
}

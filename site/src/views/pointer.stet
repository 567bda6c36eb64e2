// What a mouse or a finger does on the plain.
import ../play/game
import ../play/hand
import ../point { Point, point }
import ./clicks { Clicks }
import ./steady

var clicks = Clicks()

// Whether a press would pick something up.
pub var can_grab = false

fn on_screen(event: PointerEvent) -> Point { point(event.client_x, event.client_y) }
fn scale_of(event: PointerEvent) -> F64 { F64(game.puzzle.plain.width) / event.width }
fn place_of(event: PointerEvent) -> Point { point(event.x, event.y) * scale_of(event) }

// Chooses the zebra that's under the pointer, and returns false if there's none.
pub fn choose_at(event: PointerEvent) -> Bool {
  zebra = hand.zebra_at(place_of(event)) else return false
  game.choose(zebra)
  true
}

pub fn press(event: PointerEvent) {
  if event.button != 0 { return }
  @clicks.press(on_screen(event))
  steady.hold()
  hand.grab(event.id, place_of(event), scale_of(event))
}

pub fn follow(event: PointerEvent) {
  place = place_of(event)
  @clicks.move_to(on_screen(event))
  hand.drag(event.id, place)
  @can_grab = hand.zebra_at(place) is not none or hand.is_on_knob(place, scale_of(event))
}

pub fn let_go(event: PointerEvent) {
  @clicks.release()
  hand.release(event.id)
}

pub fn cancel(event: PointerEvent) { hand.lose_grip(event.id) }

pub fn double_click(event: PointerEvent) {
  if @clicks.can_be_double() and choose_at(event) { game.flip() }
}

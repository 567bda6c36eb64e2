// The plain, where the zebras are dragged about.
import browser
import json
import ../picture/pen { fresh_pen }
import ../picture/plain_picture
import ../picture/tags { Painted }
import ../play/game
import ../play/hand
import ../point { Point, point }
import ../rules/pose { Pose }
import ./pictures
import ./steady

// How far the wheel turns for each degree. A mouse's notch is about 100, and a trackpad's far less.
const wheel_per_degree = 50.0

// A hand that turns the wheel shakes the pointer by up to this many pixels.
const wheel_shake = 4.0

// A press that ever strays further than this many pixels is a drag, and not a click.
const click_shake = 5.0

// Where the pointer was at the wheel's last turn, and how that left the chosen zebra.
data Spin { pixel: Point, pose: Pose }

// A zebra can swing out from under the pointer, so it keeps the wheel until something else moves.
fn Spin.goes_on(self, event: PointerEvent) -> Bool {
  (point(event.x, event.y) - @pixel).length() <= wheel_shake and @pose == game.session.pose()
}

fn on_screen(event: PointerEvent) -> Point { point(event.client_x, event.client_y) }
fn scale_of(event: PointerEvent) -> F64 { F64(game.puzzle.plain.width) / event.width }
fn place_of(event: PointerEvent) -> Point { point(event.x, event.y) * scale_of(event) }

// Chooses the zebra that's under the pointer, and returns false if there's none.
fn choose_at(event: PointerEvent) -> Bool {
  zebra = hand.zebra_at(place_of(event)) else return false
  game.choose(zebra)
  true
}

pub view PlainView() {
  var width = 0
  var painted: List<Painted> = []
  var can_grab = false
  var wheel_left_over = 0.0
  var spin: Spin? = none
  var pressed_at: Point? = none
  var presses_since_drag = 0

  task paint {
    restart on pictures.scene, @width

    await next_draw()
    canvas = document.element("canvas#plain")
    pen = fresh_pen(canvas, pictures.scene.plain) else return
    @painted = plain_picture.draw(pen, pictures.scene, pictures.hides)
  }

  fn press(event: PointerEvent) {
    if event.button != 0 { return }
    @pressed_at = on_screen(event)
    @presses_since_drag += 1
    steady.hold()
    hand.grab(event.id, place_of(event), scale_of(event))
  }

  fn follow(event: PointerEvent) {
    if @pressed_at is some(start) and (on_screen(event) - start).length() > click_shake {
      @presses_since_drag = 0
    }

    hand.drag(event.id, place_of(event))
    @can_grab = hand.zebra_at(place_of(event)) is not none
      or hand.is_on_knob(place_of(event), scale_of(event))
  }

  fn let_go(event: PointerEvent) {
    @pressed_at = none
    hand.release(event.id)
  }

  // The browser reports a double click even if one of its presses was a drag.
  fn double_click(event: PointerEvent) {
    if @presses_since_drag >= 2 and choose_at(event) { game.flip() }
  }

  // Over the grass, the wheel is left to scroll the page.
  fn turn_wheel(event: PointerEvent) {
    has_zebra = game.session.is_dragging() or (@spin?.goes_on(event) else false)
    if event.ctrl or not (has_zebra or choose_at(event)) { return }
    event.prevent_default()
    turn = @wheel_left_over + event.dy
    degrees = (turn / wheel_per_degree).to_int_clamped(-10, 10)
    @wheel_left_over =
      (turn - F64(degrees) * wheel_per_degree).clamp(-wheel_per_degree, wheel_per_degree)
    game.tilt_by(degrees)
    @spin = Spin { pixel: point(event.x, event.y), pose: game.session.pose() }
  }

  <canvas
    id="plain"
    role="img"
    aria-label="The plain, with {game.poses.size} zebras"
    data-tags={json.encode(@painted)}
    class.can-grab={@can_grab}
    class.grabbing={game.session.is_dragging()}
    on.mount={ResizeObserver(_ => @width = element.client_width).observe(element)}
    on.pointerdown={press(event)}
    on.pointermove={follow(event)}
    on.pointerup={let_go(event)}
    on.pointercancel={hand.lose_grip(event.id)}
    on.dblclick={double_click(event)}
    on.wheel={turn_wheel(event)}
  ></canvas>
}

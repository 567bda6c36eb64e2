// The plain, where the zebras are dragged about.
import browser
import ../picture/pen { fresh_pen }
import ../picture/plain_picture
import ../play/game
import ../point { Point, point }

fn place_of(event: PointerEvent) -> Point {
  point(event.x, event.y) * (F64(game.puzzle.plain.width) / event.width)
}

pub view PlainView() {
  var width = 0
  var is_over_zebra = false

  task paint {
    restart on game.scene, @width

    await next_draw()
    canvas = document.element("canvas#plain")
    pen = fresh_pen(canvas, game.scene.plain) else return
    plain_picture.draw(pen, game.scene, game.hides)
  }

  fn follow(event: PointerEvent) {
    game.drag(event.id, place_of(event))
    @is_over_zebra = game.zebra_at(place_of(event)) is not none
  }

  <canvas
    id="plain"
    role="img"
    aria-label="The plain, with {game.poses.size} zebras"
    class.can-grab={@is_over_zebra}
    class.grabbing={game.session.is_dragging()}
    on.mount={ResizeObserver(_ => @width = element.client_width).observe(element)}
    on.pointerdown={if event.button == 0 { game.grab(event.id, place_of(event)) }}
    on.pointermove={follow(event)}
    on.pointerup={game.release(event.id)}
    on.pointercancel={game.lose_grip(event.id)}
  ></canvas>
}

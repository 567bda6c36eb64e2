// The plain, where the zebras are dragged about.
import browser
import json
import ../picture/pen { fresh_pen }
import ../picture/plain_picture
import ../picture/tags { Painted }
import ../play/game
import ./pictures
import ./pointer
import ./wheel

pub view PlainView() {
  var width = 0
  var painted: List<Painted> = []

  task paint {
    restart on pictures.scene, @width

    await next_draw()
    canvas = document.element("canvas#plain")
    pen = fresh_pen(canvas, pictures.scene.plain) else return
    @painted = plain_picture.draw(pen, pictures.scene, pictures.hides)
  }

  <canvas
    id="plain"
    role="img"
    aria-label="The plain, with {game.poses.size} zebras"
    data-tags={json.encode(@painted)}
    class.can-grab={pointer.can_grab}
    class.grabbing={game.session.is_dragging()}
    on.mount={ResizeObserver(_ => @width = element.client_width).observe(element)}
    on.pointerdown={pointer.press(event)}
    on.pointermove={pointer.follow(event)}
    on.pointerup={pointer.let_go(event)}
    on.pointercancel={pointer.cancel(event)}
    on.dblclick={pointer.double_click(event)}
    on.wheel={wheel.turn(event)}
  ></canvas>
}

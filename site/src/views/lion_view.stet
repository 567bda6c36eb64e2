// The second view, which shows what the lion sees.
import browser
import json
import ../picture/lion_picture
import ../picture/pen { fresh_pen }
import ../picture/tags { Painted }
import ../play/game
import ./pictures

pub view LionView(id: HtmlName) {
  var width = 0
  var painted: List<Painted> = []

  task paint {
    restart on pictures.scene, @width

    await next_draw()
    canvas = document.get_element_by_id(id)?.as<HTMLCanvasElement>() else return
    pen = fresh_pen(canvas, pictures.scene.plain) else return
    @painted = lion_picture.draw(pen, pictures.scene, pictures.hides)
  }

  <canvas
    id={id}
    role="img"
    aria-label="The lion sees {game.verdict.count.with_noun("animal", "animals")}"
    data-tags={json.encode(@painted)}
    on.mount={ResizeObserver(_ => @width = element.client_width).observe(element)}
  ></canvas>
}

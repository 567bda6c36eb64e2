import browser
import random
import ./picture/hide { Hide }
import ./picture/pen { fresh_pen }
import ./picture/plain_picture
import ./rules/pose { Plain, Pose }
import ./zebra/body { Body }

const plain = Plain { width: 720, height: 480 }
const poses = [Pose { x: 200, y: 260 }, Pose { x: 520, y: 300, tilt: 10, is_flipped: true }]

fn draw(canvas: HTMLCanvasElement) {
  pen = fresh_pen(canvas, plain) else return
  var rng = random.new(1)
  plain_picture.draw(pen, plain, poses.map(_ => Hide(Body(edit rng))), poses)
}

view Page() {
  <main class="flow">
    <h1>"How Many Zebras"</h1>
    <canvas id="plain" style.width="720px" on.mount={draw(element)}></canvas>
  </main>
}

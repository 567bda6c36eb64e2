// The rules and the controls, in a dialog.
import icons { Icon }
import widgets/dialog { Dialog }
import widgets/shortcuts
import ../play/keys
import ./toolbar { Tool }

pub view Help() {
  var is_open = false

  <Tool label="How to play" on.click={@is_open = true}>
    <Icon name={icons.circle_question_mark}/>
  </Tool>
  if @is_open {
    <Dialog class="help" aria-label="How to play" on.close={@is_open = false}>
      <h2 tabindex="-1" autofocus>"How to play"</h2>
      <p>
        "A lion picks out animals by the places where stripes break off. Overlap the zebras until he counts just one."
      </p>
      <Rules/>
      <details>
        <summary>"Keys"</summary>
        <shortcuts.Sheet commands={keys.main_commands}/>
        <p>"Hold Shift to slide or tilt in larger steps."</p>
      </details>
      <footer><button class="primary" on.click={@is_open = false}>"Got it"</button></footer>
    </Dialog>
  }
}

view Rules() {
  <ul>
    <li>
      <b>"Drag"</b>
      " a zebra to slide it, and its knob to tilt it. Double-click it to flip it. The lower zebra is always in front."
    </li>
    <li>
      "Where two overlap, the seam is "
      <b class="match">"green"</b>
      " if their stripes have the same color and direction, and "
      <b class="break">"red"</b>
      " if they don’t. With enough green, the two merge, unless the seam is too short."
    </li>
    <li>
      <b>"Move groups"</b>
      " slides, flips and tilts merged zebras as one animal. A group skips any angle that would break it up, and the page says why if it stops short."
    </li>
    <li>
      "Near enough will do. A zebra or a group that’s put down close to a match shuffles into it, and may turn a little."
    </li>
    <li>
      <b>"No hiding."</b>
      " A zebra that’s more than half hidden is flagged, and you can’t win until it comes out. A hint may hide one for a while, and says so."
    </li>
    <li>
      "Each herd remembers your longest beast, so try for a longer one. "
      <b>"My longest"</b>
      ", the cup beside Start over, brings it back, along with any hints that it took."
    </li>
    <li>
      "Short, neat seams are the easiest. Try a rump against a shoulder, or a neck over a flank, and keep legs from crossing bodies."
    </li>
  </ul>
}

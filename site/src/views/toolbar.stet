// The controls under the plain, which act on the chosen zebra or its group.
import icons { Icon }
import ../play/game
import ../play/longest
import ../play/outline
import ../rules/pose { steepest_tilt }

// Left to itself, the slider would point at the next degree, and so never get past a closed angle.
fn step_tilt(event: KeyEvent, degrees: Int) {
  event.prevent_default()
  event.stop_propagation()
  game.tilt_by(degrees)
}

pub view Toolbar() {
  live tilt = Int(game.session.pose().tilt)

  <div class="toolbar">
    <label class="tilt">
      "Tilt"
      <input
        type="range"
        aria-label="Tilt"
        min={-steepest_tilt}
        max={steepest_tilt}
        value={@tilt}
        on.input={game.tilt_to(value)}
        on.keydown.left={step_tilt(event, -1)}
        on.keydown.right={step_tilt(event, 1)}
      />
      <span id="degrees" class="number">"{@tilt}°"</span>
    </label>
    <button data-tip="Or double-click a zebra" data-tip-keys="F" on.click={game.flip()}>
      <Icon name={icons.arrow_left_right}/>"Flip"
    </button>
    <button
      aria-pressed={game.moves_groups}
      data-tip="Merged zebras slide, flip and tilt together"
      data-tip-keys="G"
      on.click={game.toggle_groups()}
    >
      <Icon name={icons.link}/>"Move groups"
    </button>
    <button
      class="hint"
      data-tip="Drop the zebra on its outline, or press again"
      data-tip-keys="H"
      disabled={game.verdict.is_win}
      on.click={outline.take_hint()}
    >
      if outline.hint is none {
        <Icon name={icons.lightbulb}/>"Hint"
      } else {
        <Icon name={icons.footprints}/>"Walk there"
      }
    </button>
    <div class="history">
      <Tool label="Undo" disabled={not game.session.can_undo()} on.click={game.undo()}>
        <Icon name={icons.undo_2}/>
      </Tool>
      <Tool label="Redo" disabled={not game.session.can_redo()} on.click={game.redo()}>
        <Icon name={icons.redo_2}/>
      </Tool>
      <Tool
        label="Start over"
        disabled={game.poses == game.puzzle.start and game.session.hints().count == 0}
        on.click={game.start_over()}
      >
        <Icon name={icons.rotate_ccw}/>
      </Tool>
      <Tool
        label="My longest"
        data-tip-keys="L"
        disabled={not longest.can_bring_back}
        on.click={longest.bring_back()}
      >
        <Icon name={icons.trophy}/>
      </Tool>
    </div>
  </div>
}

pub view Tool(label: Str, children: view(), ...button) {
  <button class="ghost icon" aria-label={label} data-tip={label} ...>children()</button>
}

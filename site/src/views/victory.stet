// What's shown when the lion has been fooled.
import browser
import icons { Icon }
import widgets/dialog { Dialog }
import widgets/toasts
import ../play/game
import ../play/longest
import ../play/words
import ./header { go_to, go_wild }
import ./lion { Face }
import ./lion_view { LionView }

var is_open = false

// The dialog opens by itself just once for each try at a herd, and not for a herd that was left
// won.
var has_opened = false

live is_won = game.verdict.is_win and not game.session.is_dragging()
live is_at_start = game.poses == game.puzzle.start

task notice_new_herd {
  restart on game.herd

  @is_open = false
  @has_opened = game.verdict.is_win
}

task notice_new_try {
  run while @is_at_start

  @has_opened = false
}

// Another tab can break up the herd while the dialog is open.
task notice_break_up {
  run while not @is_won

  @is_open = false
}

// The pause lets the player see the last outline melt.
task celebrate {
  run while @is_won and not @has_opened

  await sleep(1s)
  @is_open = true
  @has_opened = true
}

action copy_link() {
  skip if running

  link = "{window.location.origin}{window.location.pathname}?herd={game.herd.code()}"
  if await Clipboard.write(link) {
    toasts.show("Copied. Whoever opens it gets the same zebras.", kind: :success)
  } else {
    toasts.show("This browser wouldn’t copy it. The link is {link}", kind: :error)
  }
}

pub view Victory() {
  if @is_won and @has_opened {
    <div class="banner">
      <button on.click={@is_open = true}>"See the beast"</button>
      <NextButton/>
    </div>
  }
  if @is_open { <Portrait/> }
}

view Portrait() {
  <Dialog class="victory" aria-label="One enormous animal" on.close={@is_open = false}>
    <div class="picture">
      <LionView id="portrait"/>
      <div class="retreat"><Face mood={:alarmed}/></div>
    </div>
    <h2>"One enormous animal"</h2>
    <p id="beast">"{words.beast(game.puzzle.bodies, game.poses)} The lion thinks better of it."</p>
    if longest.beast is some(kept) {
      <p id="longest">{words.longest(game.puzzle.bodies, kept.poses, game.poses)}</p>
    }
    <p id="help-taken" class="muted">{words.help_taken(game.session.hints().count)}</p>
    <footer>
      <button class="ghost" on.click={@is_open = false}>"Keep looking"</button>
      <button on.click={copy_link()}><Icon name={icons.share_2}/>"Copy a link"</button>
      <NextButton autofocus/>
    </footer>
  </Dialog>
}

view NextButton(...button) {
  <button class="primary" on.click={go_on()} ...>
    if game.herd.next_chapter() is none { "New wild herd" } else { "Next herd" }
  </button>
}

fn go_on() {
  if game.herd.next_chapter() is some(next) {
    go_to(:chapter(next))
  } else {
    go_wild(game.herd.recipe().size)
  }
}

// What the page has to say about a hint, or about the last move.
import ../play/game
import ../play/outline
import ../play/words

pub view Notices() {
  <div class="notices" role="status">
    if words.hiding(outline.hidden_zebras) is some(warning) { <p class="hiding">{warning}</p> }
    if game.session.obstacle is some(why) { <p class="stopped">{words.obstacle(why)}</p> }
  </div>
}

// What the page has to say about the last move.
import ../play/game
import ../play/words

pub view Notices() {
  <div class="notices" role="status">
    if game.session.obstacle is some(why) { <p class="stopped">{words.obstacle(why)}</p> }
  </div>
}

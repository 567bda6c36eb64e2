// The herd in words and figures, for whoever wants more than the pictures give.
import icons { Icon }
import ../picture/marks { group_colors }
import ../play/game
import ../play/words
import ../rules/seam { fewest_matches }

pub view HerdList() {
  <div class="herd" role="group" aria-label="Choose a zebra">
    for zebra, leader in game.verdict.leaders key zebra {
      <button
        class="small ghost"
        aria-pressed={zebra == game.session.chosen}
        on.click={game.choose(zebra)}
      >
        <span class="dot" style.background-color={group_colors[leader]}></span>
        {words.name(zebra)}
        if game.verdict.flagged[zebra] {
          <span class="flag">
            <Icon name={icons.flag}/>" {game.sighting.covers[zebra].percent()}% hidden"
          </span>
        }
      </button>
    }
  </div>
}

// Each boundary that the chosen zebra has, and how near it is to fooling the lion.
pub view SeamList() {
  live chosen = game.session.chosen
  live strictness = game.puzzle.strictness
  live seams = game.sighting.seams.filter(seam => seam.involves(@chosen))

  <section class="panel seams" aria-label="Seams">
    <h2>
      "{words.name(@chosen)}’s seams" <small id="needed">"{@strictness}% fools this lion"</small>
    </h2>
    if @seams.is_empty() {
      <p class="muted">
        "Drag {words.name(@chosen)} onto another zebra, so that their stripes run on from one to the other."
      </p>
    }
    <ul>
      for seam in @seams key (seam.front, seam.behind) {
        fit = seam.fit(@strictness)
        <li class.merged={fit == :merged}>
          <span>
            {words.name(if seam.front == @chosen { seam.behind } else { seam.front })}
          </span>
          if fit == :too_short {
            <div class="bar">
              <div class="filled" style.width="{100 * seam.matches() / fewest_matches}%"></div>
            </div>
            <span class="stitches">"{seam.matches()} of {fewest_matches} stitches"</span>
          } else {
            <div class="bar">
              <div class="filled" style.width="{seam.percent()}%"></div>
              <div class="goal" style.left="{@strictness}%"></div>
            </div>
            <span class="number">"{seam.percent()}%"</span>
          }
          <small>{words.fit(fit)}</small>
        </li>
      }
    </ul>
  </section>
}

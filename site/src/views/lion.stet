// The lion himself, with his count and his opinion.
import ../play/game
import ../play/words { Mood }

pub view Lion() {
  <section class="panel lion" aria-label="The lion">
    <Face mood={words.mood(game.verdict)}/>
    <div role="status">
      <p class="tally">
        "He counts " <strong id="count" key={game.verdict.count}>"{game.verdict.count}"</strong>
      </p>
      <p id="remark">"“{words.remark(game.verdict)}”"</p>
    </div>
  </section>
}

// lion.css moves the brows, the lids and the mane to suit his mood.
pub view Face(mood: Mood) {
  <svg
    class="face {mood.name}"
    viewBox="-60 -60 120 120"
    role="img"
    aria-label="The lion looks {mood.name}"
  >
    <g class="head">
      <g class="mane">
        for tuft in 0..14 {
          <path
            d="M-17 -30Q-16 -50 0 -57Q16 -50 17 -30L0 0Z"
            fill={if tuft % 2 == 0 { "#a4501f" } else { "#8a3f17" }}
            transform="rotate({F64(tuft) * 360.0 / 14.0})"
          />
        }
      </g>
      for side in [-1, 1] {
        <circle cx={side * 26} cy="-28" r="10" fill="#e9ac4d"/>
        <circle cx={side * 26} cy="-28" r="5" fill="#8a3f17"/>
      }
      <path
        d="M0 -34C24 -34 34 -20 33 0C32 20 18 38 0 38C-18 38 -32 20 -33 0C-34 -20 -24 -34 0 -34Z"
        fill="#f2bb5e"
      />
      <Eye side={-1}/>
      <Eye side={1}/>
      <Muzzle mood={mood}/>
    </g>
  </svg>
}

view Eye(side: Int) {
  <g class={if side < 0 { "left" } else { "right" }} transform="translate({side * 14} -9)">
    <circle r="7.5" fill="white"/>
    <circle class="pupil" r="3.8" fill="#2a1a10"/>
    <rect class="lid" x="-8.5" y="-8.5" width="17" height="17" fill="#f2bb5e"/>
    <path class="brow" d="M-8 -10H8"/>
  </g>
}

view Muzzle(mood: Mood) {
  <ellipse cy="27" rx="12" ry="10" fill="#fdeccb"/>
  match mood {
    :hungry => <path d="M-2 21H10Q12 33 5 33Q-2 33 -2 21Z" fill="#e8636b"/>
    :alarmed => <ellipse cy="27" rx="6" ry="7.5" fill="#4a1a12"/>
    :puzzled => <path class="line" d="M-6 28Q-3 25 0 28T6 28"/>
    :suspicious => <path class="line" d="M-6 29L7 26"/>
  }
  for side in [-1, 1] {
    <ellipse cx={side * 9} cy="15" rx="11" ry="9" fill="#fff6e3"/>
    <path class="whisker" d="M{side * 14} 14L{side * 35} 10M{side * 14} 17L{side * 34} 21"/>
  }
  <path d="M-9 4Q0 1 9 4Q7 11 0 14Q-7 11 -9 4Z" fill="#5b2c1c"/>
}

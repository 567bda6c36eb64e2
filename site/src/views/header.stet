// The page's name, and the choice of a herd.
import icons { Icon }
import router
import widgets/menus
import ./help { Help }
import ../play/game
import ../play/herds { Chapter, Herd }
import ../play/saved
import ../play/words
import ../puzzle/puzzle { HerdSize }

pub fn go_to(herd: Herd) { router.push("?herd={herd.code()}") }
pub fn go_wild(size: HerdSize) { go_to(:wild(size, u32(Random.below(1_000_000)))) }

pub view Header() {
  <header>
    <hgroup>
      <h1>"How Many Zebras"</h1>
      <p>"Line up their stripes until the lion counts just one."</p>
    </hgroup>
    <nav aria-label="Herds">
      for chapter in Chapter.all { <ChapterLink herd={:chapter(chapter)}/> }
      <WildMenu/>
      <Help/>
    </nav>
  </header>
}

view ChapterLink(herd: Herd) {
  live award = saved.progress.of(herd).award

  <a
    class="chapter"
    href="?herd={herd.code()}"
    aria-label="Herd {herd.code()}{words.award(@award)}"
    aria-current={if game.herd == herd { "page" }}
    data-tip="{herd.title()}: {herd.recipe().size} zebras{words.award(@award)}"
  >
    {herd.code()}
    if @award != :unsolved {
      <span class="award {@award.name}">
        if @award == :star { "★" } else { "✓" }
      </span>
    }
  </a>
}

view WildMenu() {
  <menus.Menu
    class={if game.herd is :wild(_, _) { "primary" } else { "ghost" }}
    aria-label="Wild herd"
  >
    view label() {
      <Icon name={icons.dices}/><span class="wide-only">"Wild herd"</span>
    }
    for size in 2..=8 {
      <menus.MenuItem on.click={go_wild(size)}>"{size} zebras"</menus.MenuItem>
    }
  </menus.Menu>
}

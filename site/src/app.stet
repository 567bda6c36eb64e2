import widgets/tooltips { Tooltips }
import ./play/game
import ./play/keys
import ./views/herd { HerdList, SeamList }
import ./views/plain_view { PlainView }
import ./views/toolbar { Toolbar }

view Page() {
  <div class="game dark" on.keydown={keys.press(event)}>
    <header><h1>"How Many Zebras"</h1></header>
    <main>
      <section class="field" aria-label="The plain"><PlainView/><Toolbar/><HerdList/></section>
      <p role="status">"The lion counts " <strong id="count">"{game.verdict.count}"</strong></p>
      <SeamList/>
    </main>
    <Tooltips/>
  </div>
}

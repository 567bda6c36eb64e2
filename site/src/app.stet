import ./play/game
import ./views/plain_view { PlainView }

view Page() {
  <div class="game dark">
    <header><h1>"How Many Zebras"</h1></header>
    <main>
      <section class="field" aria-label="The plain"><PlainView/></section>
      <p role="status">"The lion counts " <strong id="count">"{game.verdict.count}"</strong></p>
    </main>
  </div>
}

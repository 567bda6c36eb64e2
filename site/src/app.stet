import widgets/tooltips { Tooltips }
import ./play/keys
import ./views/herd { HerdList, SeamList }
import ./views/lion { Lion }
import ./views/lion_view { LionView }
import ./views/plain_view { PlainView }
import ./views/toolbar { Toolbar }

view Page() {
  <div class="game dark" on.keydown={keys.press(event)}>
    <header><h1>"How Many Zebras"</h1></header>
    <main>
      <section class="field" aria-label="The plain"><PlainView/><Toolbar/><HerdList/></section>
      <div class="watch">
        <Lion/>
        <figure class="sight">
          <LionView id="sight"/><figcaption>"What the lion sees"</figcaption>
        </figure>
        <SeamList/>
      </div>
    </main>
    <Tooltips/>
  </div>
}

import widgets/toasts { ToastList }
import widgets/tooltips { Tooltips }
import ./play/game
import ./play/keys
import ./play/saved
import ./play/sync  // Its tasks start with the page.
import ./views/header { Header }
import ./views/herd { HerdList, SeamList }
import ./views/lion { Lion }
import ./views/lion_view { LionView }
import ./views/notices { Notices }
import ./views/plain_view { PlainView }
import ./views/steady { SteadyPage }
import ./views/toolbar { Toolbar }
import ./views/victory { Victory }

// No other code can write to the save, and so none can wipe it.
claim never uses Storage.set except [saved.save]

view Page() {
  <SteadyPage on.keydown={keys.press(value)}>
    <Header/>
    <main>
      <div class="field">
        <figure class="stage arena">
          <figcaption id="title" class="caption">{game.herd.title()}</figcaption>
          <Notices/>
          <Victory/>
          <PlainView/>
        </figure>
        <Toolbar/>
        <HerdList/>
      </div>
      <div class="watch">
        <Lion/>
        <figure class="stage sight">
          <figcaption class="caption">"What the lion sees"</figcaption>
          <LionView id="sight"/>
        </figure>
        <SeamList/>
      </div>
    </main>
    <Tooltips/>
    <ToastList/>
  </SteadyPage>
}

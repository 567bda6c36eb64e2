// Keeps the plain still from a press to its release, while all that's round it grows and shrinks.
// These are all the things that could move it, and what stops each:
// - The page gets shorter, and scrolls back to fill the screen. It keeps `least_page_height`.
// - The wheel or a key scrolls the page. steady.css turns scrolling off in a drag.
// - That takes the scroll bar away, which widens the page. It keeps `page_left` and `page_width`.
// - Tab scrolls to whatever gets the focus. `ignore_tab` stops it in a drag.
// - In one column the lion is above the plain, and his remark takes another line. He keeps
//   `lion_height`.
// - A notice or a win's buttons appear above the plain. Their row, which is in `.arena` in
//   style.css, always has the same height.
import browser
import page
import ../play/game

// This outlasts the press, so that the plain doesn't jump between the halves of a double click
// either.
var least_page_height = 0.0

var page_left = 0.0
var page_width = 0.0
var lion_height = 0.0

// The page's outermost element, which passes the measures on to steady.css.
pub view SteadyPage(children: view(), on.keydown: KeyEvent) {
  <div
    class="game dark"
    style.min-height="{@least_page_height}px"
    style.--page-left="{@page_left}px"
    style.--page-width="{@page_width}px"
    style.--lion-height="{@lion_height}px"
    on.keydown={
      ignore_tab(event)
      on.keydown(event)
    }
  >
    children()
  </div>
}

fn ignore_tab(event: KeyEvent) {
  if event.key == "Tab" and game.session.is_dragging() { event.prevent_default() }
}

// Takes the measures. Call this at a press, before it changes anything.
pub fn hold() {
  whole = page.rect(".game") else panic("the page is always there")
  lion = page.rect(".lion") else panic("the lion is always there")
  @least_page_height = height_for_scroll()
  @page_left = whole.x + window.scroll_x
  @page_width = whole.width
  @lion_height = lion.height
}

// The window's height is rounded to a pixel, so this adds one.
fn height_for_scroll() -> F64 {
  if window.scroll_y > 0.0 { window.scroll_y + F64(window.inner_height) + 1.0 } else { 0.0 }
}

// Spare room at the foot of the page goes once it's out of sight.
task give_back_room {
  run while @least_page_height > 0.0

  loop {
    await Window.wait_for(["scroll", "resize"])
    @least_page_height = min(@least_page_height, height_for_scroll())
  }
}

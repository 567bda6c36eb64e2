// Keeps the plain still under a hand, while all that's round it grows and shrinks. style.css holds
// the page to these measures, and stops it from being scrolled in a drag.
import browser
import page

// A page that got shorter than this would scroll back to fill the screen. It outlasts the press, so
// that the plain doesn't jump between the halves of a double click either.
pub var least_page_height = 0.0

// A scroll bar that comes or goes would change these.
pub var page_left = 0.0
pub var page_width = 0.0

// In one column the lion is above the plain, and his remark may take another line.
pub var lion_height = 0.0

// Call this at a press, before it changes anything.
pub fn hold() {
  whole = page.rect(".game") else panic("the page is always there")
  lion = page.rect(".lion") else panic("the lion is always there")
  @least_page_height = height_for_scroll()
  @page_left = whole.x + window.scroll_x
  @page_width = whole.width
  @lion_height = lion.height
}

// The window's height is rounded to a pixel, so this adds one.
fn height_for_scroll() -> F64 {
  if window.scroll_y > 0.0 { window.scroll_y + F64(window.inner_height) + 1.0 } else { 0.0 }
}

// Spare room at the foot of the page goes once it's out of sight.
task give_back_room {
  run while @least_page_height > 0.0

  loop {
    await Window.wait_for(["scroll", "resize"])
    @least_page_height = min(@least_page_height, height_for_scroll())
  }
}

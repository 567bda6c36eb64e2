import test_tabs
import ../helpers { first_herd, play }

with test_tabs

test "a click in a tab that was left open doesn't throw away another tab's work" {
  (left_open, playing) = (first_herd(), first_herd())
  playing.follow_hints_to("1")
  middle = left_open.puzzle.start[0].center()
  left_open.drag(middle, middle)
  playing.tab.reload()
  expect playing.count() == "1"
}

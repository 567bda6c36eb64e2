import test_tabs { css }
import ../helpers { first_herd }

with test_tabs

test "the lion's face and words follow his count" {
  player = first_herd()
  expect player.tab.name_of(css(".lion svg")) == "The lion looks hungry"
  expect player.tab.texts(css("#remark")) == ["“Two zebras. One for lunch, and one for later.”"]
  player.arrange(player.puzzle.solution)
  expect player.tab.name_of(css(".lion svg")) == "The lion looks alarmed"
}

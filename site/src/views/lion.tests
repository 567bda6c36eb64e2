import test_tabs { css, open_tab }
import ../helpers { first_herd }

with test_tabs

test "the lion's face and words follow his count" {
  player = first_herd()
  expect player.tab.name_of(css(".lion svg")) == "The lion looks hungry"
  expect player.tab.texts(css("#remark")) == ["“Two zebras. One for lunch, and one for later.”"]
  player.arrange(player.puzzle.solution)
  expect player.tab.name_of(css(".lion svg")) == "The lion looks alarmed"
}

test "he has a first remark for each size of herd" {
  (code, remark) = each(
    (2, "Three zebras. Breakfast, lunch and dinner."),
    (3, "Four zebras. I do like a square meal."),
    (5, "Six zebras. They’re cheaper by the half dozen."),
    (6, "Seven zebras. One for each day of the week."),
    (7, "Eight zebras. I may have people over."),
  )

  expect open_tab("/?herd={code}").texts(css("#remark")) == ["“{remark}”"]
}

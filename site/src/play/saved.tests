import test_tabs { BrowserTab, css, open_blank_tab }

with test_tabs

fn open_with(save: Str, address: Str) -> BrowserTab {
  tab = open_blank_tab()
  tab.store(:local, "progress", save)
  tab.visit(address)
  tab
}

const damaged_save = """
  \{"entries":\{
    "1":\{"poses":[],"hints":0,"award":"star"},
    "2":\{"poses":[],"hints":0,"award":"gold"},
    "4":\{"poses":[],"hints":-3,"award":"solved"}}}
  """

test "a herd keeps its star when other entries can't be read, and those start afresh" {
  tab = open_with(damaged_save, "/?herd=3")
  awards = ["Herd 1, solved without a hint", "Herd 2", "Herd 4"]
  expect awards.all(label => tab.is_visible(label))
  tab.press("left")
  tab.reload()
  expect awards.all(label => tab.is_visible(label))
}

test "a negative count of hints isn't counted on from" {
  tab = open_with(`{"entries":{"1":{"hints":-3}}}`, "/?herd=1")
  for key in ["h", "h"] { tab.press(key) }
  test_tabs.wait(1100ms)
  expect tab.texts(css("#help-taken")) == ["Solved with 1 hint"]
}

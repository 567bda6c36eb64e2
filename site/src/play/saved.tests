import json
import random
import test_tabs { BrowserTab, css, open_blank_tab, open_tab }
import ../helpers { Player, first_herd, open_with, play, save_of }
import ../point { point }
import ./herds { Chapter }
import ./hint_tally { HintTally }

with test_tabs

test "a herd is found as it was left, but without a drag that hadn't ended" {
  player = first_herd()
  start = player.puzzle.start
  player.tab.click("Flip")
  player.hold(start[1].center(), start[1].center() - point(0.0, 60.0))
  player.tab.reload()
  expect player.shows(0, start[0].flipped()) and player.shows(1, start[1])
}

test "saved poses that don't fit the herd are ignored" {
  player = first_herd()
  on_plain = Pose { x: 300, y: 200 }
  for poses in [[on_plain].map(it => it), [on_plain, Pose { x: 9000, y: 200 }].map(it => it)] {
    player.arrange(poses)
    for zebra, pose in player.puzzle.start { expect player.shows(zebra, pose) }
  }
}

test "two tabs keep each other's herds" {
  (first, second) = (first_herd(), play(:chapter(:crowd)))
  first.tab.click("Flip")
  second.tab.click("Flip")
  first.tab.reload()
  second.tab.reload()
  for player in [first, second] { expect player.shows(0, player.puzzle.start[0].flipped()) }
}

test "the game can be won in a browser that can't save" {
  player = first_herd()
  player.tab.set_storage_full(true)
  for key in ["h", "h"] { player.tab.press(key) }
  expect player.is_celebrating()
  expect player.tab.texts(css("#help-taken")) == ["Solved with 1 hint"]
  expect player.tab.has_text(css("body"), "Your changes couldn't be saved on this device.")
}

// What the first version of the page saved, with lines broken to be read.
const first_save = """
  \{"entries":\{
    "1":\{"hints":0,"award":"star","poses":[
      \{"x":330,"y":240,"tilt":0,"is_flipped":false},
      \{"x":372,"y":180,"tilt":-7,"is_flipped":false}]},
    "wild-3-77":\{"hints":1,"award":"solved","poses":[
      \{"x":420,"y":300,"tilt":0,"is_flipped":false},
      \{"x":314,"y":259,"tilt":17,"is_flipped":true},
      \{"x":443,"y":354,"tilt":22,"is_flipped":true}]}}}
  """

test "herds that were won in the first version are still won" {
  set_time_limit(120s)
  tab = open_tab("/")
  tab.store(:local, "progress", first_save)
  for (code, help) in [("1", "★ Solved without a hint"), ("wild-3-77", "Solved with 1 hint")] {
    tab.visit("/?herd={code}")
    tab.click("See the beast")
    expect tab.texts(css("#count")) == ["1"] and tab.texts(css("#help-taken")) == [help]
  }
}

// Herd 1 was won with one hint, and its next try has had another.
const two_tries = `{"entries":{"1":{"poses":[`
  + `{"x":490,"y":255,"tilt":0,"is_flipped":true},{"x":163,"y":255,"tilt":0,"is_flipped":true}],`
  + `"hints":1,"hints_by_try":[0,0,1],"award":"solved","longest":{"poses":[`
  + `{"x":490,"y":255,"tilt":0,"is_flipped":true},{"x":448,"y":195,"tilt":7,"is_flipped":true}],`
  + `"hints":1,"hints_by_try":[0,1]}}}}`

test "the save's text says which try each hint was taken in" {
  player = first_herd()
  player.press("h", times: 2)
  _ = player.read_dialog()
  player.tab.click("Start over")
  player.press("h")
  expect player.tab.stored(:local, "progress") == two_tries
}

test "a page that opens on that text tells the beast's hint from the try's" {
  player = Player(open_with(two_tries))
  for control in ["Flip", "Start over", "My longest"] { player.tab.click(control) }
  expect player.see_the_beast().help_taken == "Solved with 1 hint"
  for control in ["Undo", "Undo", "My longest"] { player.tab.click(control) }
  expect player.see_the_beast().help_taken == "Solved with 2 hints"
}

const damaged_save = """
  \{"entries":\{
    "1":\{"poses":[],"hints":0,"award":"star"},
    "2":\{"poses":[],"hints":0,"award":"gold"},
    "4":\{"poses":[],"hints":-3,"award":"solved"}}}
  """

test "a herd keeps its star when other entries can't be read, and those start afresh" {
  tab = open_with(damaged_save, address: "/?herd=3")
  awards = ["Herd 1, solved without a hint", "Herd 2", "Herd 4"]
  expect awards.all(label => tab.is_visible(label))
  tab.press("left")
  tab.reload()
  expect awards.all(label => tab.is_visible(label))
}

test "a negative count of hints isn't counted on from" {
  player = Player(open_with(`{"entries":{"1":{"hints":-3}}}`))
  player.press("h", times: 2)
  expect player.read_dialog().help_taken == "Solved with 1 hint"
}

// The text of each entry in the browser's save, by its herd's code.
fn stored_entries(tab: BrowserTab) -> Map<Text, Text> {
  var entries = Map<Text, Text>()
  for entry in json.parse(tab.stored(:local, "progress") else "").at("entries").entries() {
    entries[entry.name] = entry.value.json()
  }

  entries
}

const damaged_entries: List<Text> = [
  "null",
  "7",
  `"star"`,
  "[]",
  `{"award":"gold"}`,
  `{"award":2}`,
  `{"award":"\ud800"}`,
  `{"hints":-1,"award":"star"}`,
  `{"hints":1.5}`,
  `{"hints":"2"}`,
  `{"hints":1e999}`,
  `{"hints":99999999999999999999}`,
  `{"hints":1,"hints":2}`,
  `{"poses":{}}`,
  `{"poses":[{"x":1}]}`,
  `{"poses":[{"x":300,"y":300,"tilt":41}],"award":"star"}`,
  "[".repeat(500) + "]".repeat(500),
]

test "whichever entries are damaged, and however, just the others are kept" {
  set_time_limit(120s)
  var rng = random.new(0)
  tab = open_blank_tab()
  for damage in damaged_entries {
    var codes: List<Text> = ["2", "3", "7", "wild-3-77", "wild-8-1"]
    rng.shuffle(edit codes)
    var sound = Map<Text, Text>(), members = List<Text>()
    for i, code in codes {
      award = ["unsolved", "solved", "star"][rng.below(3)]
      entry = json.fill(`{"poses":[],"hints":?,"award":?}`, rng.below(4), award)
      if i < 3 { sound[code] = entry }
      members.push("\"{code}\":{if i < 3 { entry } else { damage }}")
    }

    rng.shuffle(edit members)
    tab.store(:local, "progress", save_of(members.join(",")))
    tab.visit("/?herd=1")
    tab.press("left")
    var kept = stored_entries(tab)
    expect kept.swap_remove("1") is not none
    expect kept == sound
  }
}

test "a hint in a wild herd leaves another its star and its places" {
  set_time_limit(120s)
  player = first_herd()
  tab = player.tab
  player.win_by_hand()
  tab.visit("/?herd=wild-3-77")
  tab.press("h")
  tab.reload()
  tab.click("Herd 1, solved without a hint")
  expect player.count() == "1"
  expect stored_entries(tab)["1"].contains(json.encode(player.puzzle.solution))
}

// The seven herds and 20 wild ones, each with an entry of its own.
fn full_save() -> Text {
  var played = Progress()
  wild = List.filled_by(20, seed => Herd.wild(2, u32(seed)))
  for i, herd in Chapter.all.map(it => Herd.chapter(it)) + wild {
    hints = HintTally { count: i % 2 }
    played.note(herd, [Pose { x: i32(200 + i), y: 200 }], i % 3 > 0, hints: hints)
  }

  json.encode(played)
}

// The last of these herds is new, and takes the place of the oldest wild one.
test "nothing that's done in one herd changes another's entry" {
  set_time_limit(120s)
  (code, forgotten) = each(("1", ""), ("wild-2-7", ""), ("wild-2-20", "wild-2-0"))
  tab = open_with(full_save(), address: "/?herd=0")
  var others = stored_entries(tab)
  others.retain((other, _) => other != code and other != forgotten)
  tab.visit("/?herd={code}")
  for control in ["Hint", "Flip", "Walk there", "Undo", "Redo", "Start over", "Undo", "Herd 4"] {
    tab.click(control)
    var kept = stored_entries(tab)
    expect kept.swap_remove(code) is not none
    expect kept == others
  }
}

test "a save that isn't JSON is set aside, and not just written over" {
  cut_short = `{"entries":{"1":{"award":"star"},"2":{"aw`
  tab = open_with(cut_short)
  tab.press("left")
  expect tab.stored(:local, "progress.unread") == cut_short
}

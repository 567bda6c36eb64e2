// Steps that the page tests share. They work in the plain's own units.
import json
import test_tabs { BrowserTab, TestColor, css, role, wait }
import ./picture/tags { Painted }
import ./play/entry { Entry }
import ./play/herds { Herd }
import ./play/progress { Progress }
import ./point { Point, point }
import ./puzzle/puzzle { Puzzle, deal }
import ./rules/pose { Pose }
import ./rules/survey

// A page that's open, and a puzzle that has been dealt as that page's was.
pub data Player { tab: BrowserTab, herd: Herd, puzzle: Puzzle }

pub fn Player.new(tab: BrowserTab, herd: Herd = :chapter(:pair)) -> Player {
  Player { tab, herd, puzzle: deal(herd.recipe()) }
}

pub fn play(herd: Herd) -> Player { Player(test_tabs.open_tab("/?herd={herd.code()}"), herd) }

pub fn play_on_phone(herd: Herd, width: Int, height: Int) -> Player {
  tab = test_tabs.open_blank_tab()
  tab.add_touch_screen()
  tab.resize(width, height)
  tab.visit("/?herd={herd.code()}")
  Player(tab, herd)
}

pub fn first_herd() -> Player { play(:chapter(:pair)) }

// A save's text, given that of its entries.
pub fn save_of(entries: Str) -> Text { "\{\"entries\":\{{entries}}}" }

// Opens the page in a browser that has this text as its save.
pub fn open_with(save: Str, address: Str = "/?herd=1") -> BrowserTab {
  tab = test_tabs.open_blank_tab()
  tab.store(:local, "progress", save)
  tab.visit(address)
  tab
}

pub fn Player.pixel(self, place: Point, canvas: Str = "#plain") -> Point {
  place * (@tab.bounding_box(css(canvas)).width / F64(@puzzle.plain.width))
}

pub fn Player.point_at(self, place: Point) {
  pixel = @pixel(place)
  @tab.point_at(css("#plain"), pixel.x, pixel.y)
}

pub fn Player.hold(self, from: Point, to: Point) {
  @point_at(from)
  @tab.pointer_down()
  @point_at(to)
}

pub fn Player.drag(self, from: Point, to: Point) {
  @hold(from, to)
  @tab.pointer_up()
}

pub fn Player.color_at(self, place: Point, canvas: Str = "#plain") -> TestColor {
  pixel = @pixel(place, canvas: canvas)
  @tab.color_at(css(canvas), pixel.x, pixel.y)
}

// Whether a zebra is drawn in this pose, going by the middles of the stripes on its barrel.
pub fn Player.shows(self, zebra: Size, pose: Pose, height: F64 = -14.0) -> Bool {
  stripes = @puzzle.bodies[zebra].stripes
  barrel = List.filled_by(16, i => point(5.0 * F64(i) - 45.0, height))
  barrel.filter(place => stripes.at(place).abs() > 0.6).all(place => {
    color = @color_at(pose.frame().to_plain(place))
    if stripes.at(place) > 0.0 { color.r < 70 } else { color.b > 200 }
  })
}

pub fn Player.count(self) -> Text { @tab.texts(css("#count")).join("") }

pub fn Player.notices(self) -> List<Text> { @tab.texts(css(".notices p")) }

pub fn Player.tags(self, canvas: Str = "#plain") -> List<Painted> {
  json.decode<List<Painted>>(@tab.attribute(css(canvas), "data-tags") else "")
}

// Waits out the pause that follows a win, and says whether the beast's dialog is then open.
pub fn Player.is_celebrating(self) -> Bool {
  wait(1100ms)
  @tab.count(role(:dialog)) == 1
}

// The lines of the beast's dialog. One that's missing is empty.
pub data DialogLines { beast: Text, longest: Text, help_taken: Text }

// Reads the beast's dialog, which has to be open or to open by itself, and closes it again.
pub fn Player.read_dialog(self) -> DialogLines {
  expect @is_celebrating()
  lines = DialogLines {
    beast: @tab.texts(css("#beast")).join(""),
    longest: @tab.texts(css("#longest")).join(""),
    help_taken: @tab.texts(css("#help-taken")).join(""),
  }

  @tab.click("Keep looking")
  lines
}

// Opens the dialog, if it doesn't open by itself, and reads it.
pub fn Player.see_the_beast(self) -> DialogLines {
  if not @is_celebrating() { @tab.click("See the beast") }
  @read_dialog()
}

pub fn Player.choose(self, zebra: Size) { @tab.click(css(".herd button:nth-child({zebra + 1})")) }

pub fn Player.follow_hints_to(self, count: Str) {
  for _ in 0..32 {
    if @count() == count { break }
    @tab.press("h")
  }

  expect @count() == count
}

// Takes a zebra from one pose to another by the keyboard, which is exact.
pub fn Player.steer(self, zebra: Size, from: Pose, to: Pose) {
  @choose(zebra)
  if from.is_flipped != to.is_flipped { @tab.press("f") }
  for (way, back, forth) in [(to.x - from.x, "left", "right"), (to.y - from.y, "up", "down")] {
    key = if way < 0 { back } else { forth }
    for _ in 0..way.abs() / 10 { @tab.press("shift+{key}") }
    for _ in 0..way.abs() % 10 { @tab.press(key) }
  }

  @tab.type("Tilt", "{to.tilt}")
  @tab.focus("Flip")
}

// Wins from the start, without a hint.
pub fn Player.win_by_hand(self) {
  for zebra, pose in @puzzle.solution { @steer(zebra, @puzzle.start[zebra], pose) }
}

// Has the page open with the herd in these poses, as if it had been left that way, and its last
// zebra chosen.
pub fn Player.arrange(self, poses: [Pose]) {
  var left = Progress()
  left.note(@herd, poses, false)
  @tab.store(:local, "progress", json.encode(left))
  @tab.reload()
  @tab.click(css(".herd button:last-child"))
}

pub fn Player.entry(self) -> Entry {
  progress = json.try_decode<Progress>(@tab.stored(:local, "progress") else "") else Progress()
  progress.of(@herd)
}

// Where the herd stands, going by the save.
pub fn Player.poses(self) -> List<Pose> {
  left = @entry().poses
  if left.is_empty() { @puzzle.start } else { left }
}

pub fn Player.press(self, key: Str, times: Int = 1) {
  for _ in 0..times { @tab.press(key) }
}

pub fn Player.hold_key(self, key: Str, repeats: Int) {
  @tab.key_down(key)
  for _ in 0..repeats { @tab.key_repeat(key) }
  @tab.key_up(key)
}

// The middles of the stitches between a pair of zebras that match, or else of those that don't.
pub fn Player.stitches(self, poses: [Pose], is_match: Bool = true) -> List<Point> {
  seam = survey.look(@puzzle.bodies, poses).seams[0]
  seam.stitches.filter(it => it.is_match() == is_match).map(it => it.start.mix(it.end, 0.5))
}

// Whether most of these places are painted in a color such as "#5eead4". A tag may cover a few.
pub fn Player.most_show(self, places: [Point], color: Str, canvas: Str = "#plain") -> Bool {
  [red, green, blue] =
    [1, 3, 5].map(at => color[at..at + 2].parse_digits(16) else 0) else return false
  tried = List.filled_by(10, i => places[i * places.size / 10])
  painted = tried.count(place => {
    seen = @color_at(place, canvas: canvas)
    (seen.r - Int(red)).abs() + (seen.g - Int(green)).abs() + (seen.b - Int(blue)).abs() < 90
  })

  painted >= 7
}

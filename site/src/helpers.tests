// Steps that the page tests share. They work in the plain's own units.
import test_tabs { BrowserTab, TestColor, css }
import ./point { Point, point }
import ./puzzle/puzzle { Puzzle, Recipe, deal }
import ./rules/pose { Pose }

// A page that's open, and a puzzle that has been dealt as that page's was.
pub data Player { tab: BrowserTab, puzzle: Puzzle }

pub fn first_herd() -> Player {
  Player { tab: test_tabs.open_tab("/"), puzzle: deal(Recipe { size: 2, strictness: 55, seed: 1 }) }
}

pub fn Player.pixel(self, place: Point, canvas: Str = "#plain") -> Point {
  place * (@tab.bounding_box(css(canvas)).width / F64(@puzzle.plain.width))
}

pub fn Player.point_at(self, place: Point) {
  pixel = @pixel(place)
  @tab.point_at(css("#plain"), pixel.x, pixel.y)
}

pub fn Player.hold(self, from: Point, to: Point) {
  @point_at(from)
  @tab.pointer_down()
  @point_at(to)
}

pub fn Player.drag(self, from: Point, to: Point) {
  @hold(from, to)
  @tab.pointer_up()
}

pub fn Player.color_at(self, place: Point, canvas: Str = "#plain") -> TestColor {
  pixel = @pixel(place, canvas: canvas)
  @tab.color_at(css(canvas), pixel.x, pixel.y)
}

// Whether a zebra is drawn in this pose, going by the middles of the stripes on its barrel.
pub fn Player.shows(self, zebra: Size, pose: Pose) -> Bool {
  stripes = @puzzle.bodies[zebra].stripes
  barrel = List.filled_by(16, i => point(5.0 * F64(i) - 45.0, -14.0))
  barrel.filter(place => stripes.at(place).abs() > 0.6).all(place => {
    color = @color_at(pose.frame().to_plain(place))
    if stripes.at(place) > 0.0 { color.r < 70 } else { color.b > 200 }
  })
}

pub fn Player.count(self) -> Text { @tab.texts(css("#count")).join("") }

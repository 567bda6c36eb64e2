// The names and sentences that the page shows.
import ../puzzle/group { Obstacle }
import ../rules/pose { Pose }
import ../rules/seam { Fit }
import ../rules/verdict { Verdict }
import ../zebra/body { Body }
import ./beast { tenths_long }
import ./entry { Award }

const names: List<Text> = ["Zara", "Zeke", "Ziggy", "Zola", "Zuri", "Zed", "Zinnia", "Zorro"]

pub fn name(zebra: Size) -> Text { names[zebra] }

pub fn name_with(zebra: Size, others: Int) -> Text {
  if others == 0 { name(zebra) } else { "{name(zebra)} + {others}" }
}

pub table fit(of: Fit) -> Str {
  :merged     => "merged"
  :too_short  => "too short"
  :mismatched => "stripes break"
}

pub table award(of: Award) -> Str {
  :unsolved => ""
  :solved   => ", solved"
  :star     => ", solved without a hint"
}

pub fn obstacle(why: Obstacle) -> Text {
  match why {
    :too_steep(zebra) => "{name(zebra)} can’t tilt any further"
    :no_room => "There’s no room to turn"
    :breaks_up => "That would break up the group"
  }
}

// It's none for a hint that hides nobody.
pub fn hiding(zebras: [Size]) -> Text? {
  last = name(try zebras.last())
  others = zebras[..zebras.size - 1].map(name).join(", ")
  "This hides {if others.is_empty() { last } else { "{others} and {last}" }} for now"
}

const numbers: List<Text> = ["No", "One", "Two", "Three", "Four", "Five", "Six", "Seven", "Eight"]

pub type Mood = hungry | puzzled | suspicious | alarmed

pub fn mood(verdict: Verdict) -> Mood {
  if verdict.is_win { return :alarmed }
  if verdict.flagged.has(true) { return :suspicious }
  if verdict.count == verdict.leaders.size { :hungry } else { :puzzled }
}

// What the lion says to himself.
pub fn remark(verdict: Verdict) -> Text {
  (count, size) = (numbers[verdict.count], verdict.leaders.size)
  match mood(verdict) {
    :hungry => "{count} zebras. {appetite(size)}"
    :puzzled => "{count}? {doubt(verdict.count, size)}"
    :suspicious => "{count}, but I can smell {hider(verdict)} hiding back there."
    :alarmed => "One. One enormous animal. I’m not hungry after all."
  }
}

// He names just one, since a longer remark would push the plain down on a phone.
fn hider(verdict: Verdict) -> Text {
  name(verdict.flagged.find(true) else panic("he's only suspicious if a zebra is flagged"))
}

table appetite(size: Int) -> Str {
  2    => "One for lunch, and one for later."
  3    => "Breakfast, lunch and dinner."
  4    => "I do like a square meal."
  5    => "That’s the working week sorted."
  6    => "They’re cheaper by the half dozen."
  7    => "One for each day of the week."
  else => "I may have people over."
}

fn doubt(count: Int, size: Int) -> Text {
  if count == size - 1 {
    return "I could have sworn there were {numbers[size].lower_ascii()}."
  }

  if count == 2 {
    "And I don’t like the look of the big one."
  } else {
    "That’s a great many legs between them."
  }
}

fn meters(tenths: Int) -> Text { "{tenths / 10}.{tenths % 10} meters" }

// Describes a whole herd as one animal.
pub fn beast(bodies: [Body], poses: [Pose]) -> Text {
  length = meters(tenths_long(bodies, poses))
  "It has {poses.size} heads and {4 * poses.size} legs, and is {length} long."
}

pub fn longest(bodies: [Body], kept: [Pose], poses: [Pose]) -> Text {
  if kept == poses { return "Your longest yet" }
  "Your longest is {meters(tenths_long(bodies, kept))}"
}

pub fn help_taken(hints: Int) -> Text {
  if hints == 0 { return "★ Solved without a hint" }
  "Solved with {hints.with_noun("hint", "hints")}"
}

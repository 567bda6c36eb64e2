import ../puzzle/samples { dealt, with_zeke_at }
import ./entry { Award }
import ./hint_tally { Count }

const pair = Herd.chapter(:pair)

test "a win earns a star unless a hint came first, and the award outlasts the win" {
  var progress = Progress {}
  is_hinted = each(false, true)
  if is_hinted { progress.note_hint(pair) }
  progress.note(pair, [], false)
  expect progress.of(pair).award == :unsolved and progress.first_unsolved() == :pair

  progress.note(pair, [], true)
  progress.note_hint(pair)
  progress.note(pair, [], false)
  progress.note(pair, [], true)
  expect progress.of(pair).award == (if is_hinted { Award.solved } else { Award.star })
  expect progress.first_unsolved() == :crowd
}

test "a new try can earn the star, and can't lose it" {
  var progress = Progress {}
  tries: List<(Int, List<Count>, Award)> = [
    (2, [0, 2], :solved),
    (0, [0, 0, 0], :star),
    (1, [0, 0, 1], :star),
  ]

  for (count, listed, award) in tries {
    progress.start_over(pair, [])
    for _ in 0..count { progress.note_hint(pair) }
    progress.note(pair, [], true)
    expect progress.of(pair) == Entry { hints: HintTally { count, listed }, award }
  }
}

test "only the latest wild herds are kept, and every chapter is" {
  var progress = Progress {}
  progress.note(pair, [], true)
  for seed in 0..25 { progress.note(:wild(3, u32(seed)), [], true) }
  expect progress.entries.size == 21 and progress.of(pair).award == :star
  expect progress.of(:wild(3, 4)).award == :unsolved and progress.of(:wild(3, 5)).award == :star
}

// The seeds of the wild herds that are remembered, with the one that was played last at the end.
fn wild_seeds(progress: Progress) -> List<Int> {
  progress.entries.keys().filter_map(code => code.strip_prefix("wild-3-")?.to_int())
}

fn seeds(from: Int, to: Int) -> List<Int> { List.filled_by(to - from, i => from + i) }

test "hints alone can't keep more than 20 wild herds" {
  var progress = Progress {}
  for seed in 0..30 { progress.note_hint(:wild(3, u32(seed))) }
  expect wild_seeds(progress) == seeds(10, 30)
}

test "playing one of the seven, or a wild herd that's remembered, forgets nothing" {
  var progress = Progress {}
  for seed in 0..20 { progress.note(:wild(3, u32(seed)), [], false) }
  herd = each(pair, Herd.wild(3, 0), Herd.wild(3, 19))
  if each(true, false) { progress.note(herd, [], true) } else { progress.note_hint(herd) }
  expect wild_seeds(progress).sorted() == seeds(0, 20)
}

test "a save with too many wild herds is cut to 20, and keeps the one that's being played" {
  var progress = Progress {}
  for seed in 0..30 {
    progress.entries["wild-3-{seed}"] = Entry { hints: HintTally { count: 1 } }
  }

  progress.note(:wild(3, 2), [], true)
  expect wild_seeds(progress) == seeds(11, 30) + [2]
  expect progress.of(:wild(3, 2)).award == :solved
}

test "a wild herd that was played a moment ago isn't the one that's forgotten" {
  var progress = Progress {}
  for seed in 0..20 { progress.note_hint(:wild(3, u32(seed))) }
  progress.note(:wild(3, 0), [Pose { x: 200, y: 200 }], false)
  progress.note_hint(:wild(3, 20))
  expect progress.of(:wild(3, 0))
    == Entry { poses: [Pose { x: 200, y: 200 }], hints: HintTally { count: 1, listed: [0, 1] } }
}

type Seed = u32 where it < 30
data Turn { seed: Seed?, is_hint: Bool }

// A turn with no seed is in the first of the seven. Each turn reads the save back, as a tab does.
test "the wild herds that are remembered are the 20 that were played last" (turns: List<Turn>) {
  var progress = Progress {}, played = seeds(0, 20)
  for seed in played { progress.note_hint(:wild(3, u32(seed))) }
  for turn in turns {
    herd = if turn.seed is some(seed) { Herd.wild(3, seed) } else { pair }
    if turn.is_hint { progress.note_hint(herd) } else { progress.note(herd, [], false) }
    progress = json.decode<Progress>(json.encode(progress))
    if turn.seed is some(seed) { played = played.filter(other => other != seed) + [Int(seed)] }
    expect wild_seeds(progress) == played[played.size - 20..]
  }
}

test "a herd that's in the save twice costs no other" {
  progress = Progress.read(`{"entries":{"1":{"award":"star"},"2":{"hints":1},"2":{"hints":2}}}`)
  expect progress?.of(pair).award == :star and progress?.of(:chapter(:crowd)).hints.count == 2
}

test "an entry is written back as it was read, even if its list of hints doesn't add up" {
  list = each("[]", "[2]", "[2,0]", "[1,1]", "[0,7]")
  hints = "\"poses\":[],\"hints\":2,\"hints_by_try\":{list}"
  entry = "\"2\":\{{hints},\"award\":\"solved\",\"longest\":\{{hints}}}"
  var progress = Progress.read("\{\"entries\":\{{entry}}}") else panic("it's a save")
  progress.note_hint(pair)
  expect json.encode(progress).contains(entry)
}

test "an entry can't be read if its beast has no count of hints, or any count is negative" {
  damage = each(
    `"longest":{"poses":[]}`,
    `"longest":{"poses":[],"hints":-1}`,
    `"longest":{"poses":[],"hints":0,"hints_by_try":[1,-1]}`,
    `"hints_by_try":[1,-1]`,
  )

  save = "\{\"entries\":\{\"1\":\{\"award\":\"star\",{damage}}}}"
  expect Progress.read(save) == Progress {}
}

expect Progress.read(each("", "[]", `{"entries":7}`, `{"entries":{"1":`)) is none

fn move_to(edit progress: Progress, puzzle: Puzzle, poses: [Pose], herd: Herd = pair) {
  progress.note(herd, poses, puzzle.judge(poses).is_win)
  progress.note_beast(herd, puzzle)
}

// Zeke's places in the first herd, and the length of each win in tenths of a meter.
// The last is longer than any, but doesn't win.
const places: List<(i32, i32, Int?)> = [
  (372, 180, 27), (371, 180, 27), (348, 184, 24), (216, 224, 33), (520, 140, none),
]

type Place = Int where 0 <= it < 5
type Step = move(Place) | hint | start_over | win_elsewhere(Place)

test "the longest beast is the first of the longest wins, with the hints that it took" (
  steps: [Step],
) {
  (puzzle, elsewhere) = (dealt(:pair), Herd.wild(2, 19))
  var progress = Progress {}, hints = 0, wins = List<(Int, Beast)>()
  for step in steps {
    match step {
      :move(place) => {
        (x, y, tenths) = places[place]
        move_to(edit progress, puzzle, with_zeke_at(x, y))
        if tenths is some(length) {
          tally = HintTally { count: hints, listed: progress.of(pair).hints.listed }
          wins.push((length, Beast { poses: with_zeke_at(x, y), hints: tally }))
        }
      }
      :hint => {
        progress.note_hint(pair)
        hints += 1
      }
      :start_over => {
        progress.start_over(pair, puzzle.start)
        hints = 0
      }
      :win_elsewhere(place) => {
        move_to(
          edit progress,
          puzzle,
          with_zeke_at(places[place].0, places[place].1),
          herd: elsewhere,
        )
      }
    }

    progress = json.decode<Progress>(json.encode(progress))
    expect progress.of(pair).longest == wins.sorted_by(win => -win.0).first()?.1
  }
}

test "a kept beast that doesn't win, or doesn't fit, gives way to any that does" {
  (puzzle, shortest) = (dealt(:pair), with_zeke_at(348, 184))
  longest = with_zeke_at(216, 224)
  off_the_plain = longest.map(pose => Pose { ..pose, x: pose.x - 100 })
  poses = each(with_zeke_at(520, 140), longest[..1].map(it => it), longest + longest, off_the_plain)
  var progress = Progress {}
  progress.entries["1"] = Entry { longest: Beast { poses, hints: HintTally {} } }
  move_to(edit progress, puzzle, shortest)
  expect progress.of(pair).longest?.poses == shortest
}

test "noting a beast neither puts off forgetting a wild herd, nor brings one back" {
  (puzzle, oldest) = (dealt(:pair), Herd.wild(3, 0))
  var progress = Progress {}
  for seed in 0..20 { progress.note(:wild(3, u32(seed)), puzzle.solution, true) }
  progress.note_beast(oldest, puzzle)
  expect progress.of(oldest).longest?.poses == puzzle.solution
  progress.note_hint(:wild(3, 20))
  progress.note_beast(oldest, puzzle)
  expect wild_seeds(progress) == seeds(1, 21) and progress.of(oldest).longest is none
}

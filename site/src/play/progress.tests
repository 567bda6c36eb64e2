const pair = Herd.chapter(:pair)

test "a win earns a star unless a hint came first, and the award outlasts the win" {
  var progress = Progress {}
  is_hinted = each(false, true)
  if is_hinted { progress.note_hint(pair) }
  progress.note(pair, [], false)
  expect progress.of(pair).award == :unsolved and progress.first_unsolved() == :pair

  progress.note(pair, [], true)
  progress.note_hint(pair)
  progress.note(pair, [], false)
  progress.note(pair, [], true)
  expect progress.of(pair).award == (if is_hinted { Award.solved } else { Award.star })
  expect progress.first_unsolved() == :crowd
}

test "only the latest wild herds are kept, and every chapter is" {
  var progress = Progress {}
  progress.note(pair, [], true)
  for seed in 0..25 { progress.note(:wild(3, u32(seed)), [], true) }
  expect progress.entries.size == 21 and progress.of(pair).award == :star
  expect progress.of(:wild(3, 4)).award == :unsolved and progress.of(:wild(3, 5)).award == :star
}

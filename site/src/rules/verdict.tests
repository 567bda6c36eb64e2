import ./samples { seam_of }

const in_view = Cover { hidden: 0, total: 100 }

fn judge_three(seams: [Seam], last: Cover = in_view) -> Verdict {
  judge(Sighting { covers: [in_view, in_view, last], seams }, 70)
}

fn good(front: Size, behind: Size) -> Seam { seam_of(80, 20, front: front, behind: behind) }
fn bad(front: Size, behind: Size) -> Seam { seam_of(60, 40, front: front, behind: behind) }

test "the lion counts groups, and a poor seam makes none" {
  expect judge_three([]).count == 3
  expect judge_three([bad(0, 1), bad(1, 2)]).count == 3
  expect judge_three([good(0, 1), bad(1, 2)]).count == 2
  expect not judge_three([good(0, 1), bad(1, 2)]).is_win
}

test "a ring of seams is one animal, and so is a chain whose ends clash" {
  expect judge_three([good(0, 1), good(1, 2), good(0, 2)]).count == 1
  expect judge_three([good(0, 1), good(1, 2), bad(0, 2)]).is_win
}

test "a zebra may be half hidden, but any more is flagged and spoils the win" {
  chain = [good(0, 1), good(1, 2)]
  expect judge_three(chain, last: Cover { hidden: 50, total: 100 }).is_win

  spoiled = judge_three(chain, last: Cover { hidden: 51, total: 100 })
  expect spoiled.count == 1 and spoiled.flagged == [false, false, true] and not spoiled.is_win
}

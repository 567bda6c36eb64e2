// Which hints a try has had. A count isn't enough, since two tries may both have a beast's.

pub type Count = Int where it >= 0

// `listed` says which tries the hints were taken in, and is none if the count says it all. A save
// may give any list, and gets it back as it was, so the rules go by `by_try()`.
pub data HintTally { count: Count = 0, listed: List<Count>? = none }

// This has a place for each of the herd's tries, with the current one last. A 2 there stands for
// the first two hints that were taken in that try. If there's no list, or it doesn't add up, the
// hints go in the first place, as the herd's earliest, so that none is counted twice.
fn HintTally.by_try(self) -> List<Count> {
  claim result.size >= 2 and result.sum() == @count

  if @listed is some(list) and list.size >= 2 and list.sum(it => i128(it)) == @count {
    list
  } else {
    [@count, 0]
  }
}

fn HintTally.of(take by_try: List<Count>) -> HintTally {
  proved require by_try.size >= 2
  claim result.by_try() == by_try

  count = by_try.sum()
  HintTally { count, listed: if by_try == [count, 0] { none } else { by_try } }
}

spec fn HintTally.from_try(self, at: Int) -> Int { @by_try().get(at) else 0 }

// Whether the other has every one of these hints.
pub spec fn HintTally.are_among(self, other: HintTally) -> Bool {
  every at: Int { @from_try(at) <= other.from_try(at) }
}

// `by_try()`, with a place for each try that either knows of.
fn HintTally.beside(self, other: HintTally) -> List<Count> {
  claim result.size == max(@by_try().size, other.by_try().size) and result.sum() == @count
  claim every at: Int { (result.get(at) else 0) == @from_try(at) }

  size = other.by_try().size
  var places = @by_try()
  while places.size < size { places.push(0) }
  places
}

pub fn HintTally.with_one_more(self) -> HintTally {
  claim result.count == @count + 1 and @are_among(result)

  var by_try = @by_try()
  by_try[by_try.size - 1] += 1
  HintTally.of(by_try)
}

// No hints, for the try that comes next. If this one took none, that one can have its place.
pub fn HintTally.next_try(self) -> HintTally {
  claim result.count == 0

  by_try = @by_try()
  is_used = by_try[by_try.size - 1] > 0
  HintTally.of(List.filled(if is_used { by_try.size + 1 } else { by_try.size }, 0))
}

// The hints of both, with each counted once.
pub fn HintTally.joined(self, other: HintTally) -> HintTally {
  claim every at: Int {
    result.from_try(at) == max(@from_try(at), other.from_try(at))
  }

  claim result.count >= max(@count, other.count)

  (mine, theirs) = (@beside(other), other.beside(self))
  var by_try = List<Count>()
  for at, held in mine {
    invariant by_try.sum() >= max(mine[..at].sum(), theirs[..at].sum())

    by_try.push(max(held, theirs[at]))
  }

  HintTally.of(by_try)
}

// Adds the oldest of the other's hints that aren't here, until there are as many here as there.
pub fn HintTally.raised_to(self, other: HintTally) -> HintTally {
  claim result.count == max(@count, other.count)
  claim @are_among(result) and result.are_among(@joined(other))

  (mine, theirs) = (@beside(other), other.beside(self))
  shortfall = max(other.count - @count, 0)
  var by_try = List<Count>(), wanted = shortfall
  for at, held in mine {
    invariant 0 <= wanted <= shortfall and by_try.sum() + wanted == mine[..at].sum() + shortfall
    invariant wanted == 0 or by_try.sum() >= theirs[..at].sum()
    invariant every done in 0..at { mine[done] <= by_try[done] <= max(mine[done], theirs[done]) }

    added = min(max(theirs[at] - held, 0), wanted)
    by_try.push(held + added)
    wanted -= added
  }

  HintTally.of(by_try)
}

// However they're mixed, tries and beasts never come to more hints than were taken.
pub proof fn never_more_than_taken(one: HintTally, other: HintTally, taken: HintTally) {
  require one.are_among(taken) and other.are_among(taken)
  claim one.joined(other).are_among(taken) and one.raised_to(other).are_among(taken)
  claim one.count <= taken.count

  sum_is_no_more(one.by_try(), taken.by_try())
}

proof fn sum_is_no_more(fewer: [Count], more: [Count]) {
  require every at: Int { (fewer.get(at) else 0) <= (more.get(at) else 0) }
  claim fewer.sum() <= more.sum()

  if fewer.size > 0 { sum_is_no_more(fewer[1..], more[min(1, more.size)..]) }
}

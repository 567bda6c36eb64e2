// The hints of this try, and of those that a Start over has ended and an Undo could bring back.
import ./hint_tally { HintTally }

// `ended` has the earliest try first.
pub type Tries { pub readonly current: HintTally, pub readonly ended: List<HintTally> = [] }

pub fn Tries.new(take current: HintTally) -> Tries { Tries { current } }

pub fn Tries.raise_to(edit self, hints: HintTally) { @current = @current.raised_to(hints) }

pub fn Tries.begin_next(edit self) {
  @ended.push(@current)
  @current = @current.next_try()
}

// Goes back to when only this many tries had ended. The later ones are joined to the current try.
pub fn Tries.join_back_to(edit self, tries_ended: Size) {
  for ended in @ended[tries_ended..] { @current = @current.joined(ended) }
  @ended.truncate(tries_ended)
}

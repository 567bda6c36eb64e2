// What's remembered of one herd, and how that's written in the save.
import json { Json }
import ../rules/pose { Pose }
import ./beast { Beast }
import ./hint_tally { Count, HintTally }

// From the least to the best. A star is for winning a try that had no hint.
pub type Award = unsolved | solved | star
pub Award is Json

pub data Entry {
  poses: List<Pose> = [],
  // Those of the current try.
  hints: HintTally = HintTally {},
  award: Award = :unsolved,
  longest: Beast? = none,
}

// The save's text has a tally as two members, and only these two types know that.
pub type SavedEntry {
  poses: List<Pose> = [],
  hints: Int = 0,
  hints_by_try: List<Count>? = none,
  award: Award = :unsolved,
  longest: SavedBeast? = none,
}
  // The reader checks this too, so an entry that breaks it is unreadable.
  claim @hints >= 0

pub SavedEntry is Json

pub data SavedBeast { poses: List<Pose>, hints: Int, hints_by_try: List<Count>? = none }
  where hints >= 0

pub SavedBeast is Json

pub Entry is StandIn {
  fn stand_in(self) -> SavedEntry {
    longest = @longest.map(it => {
      SavedBeast { poses: it.poses, hints: it.hints.count, hints_by_try: it.hints.listed }
    })

    SavedEntry {
      poses: @poses,
      hints: @hints.count,
      hints_by_try: @hints.listed,
      award: @award,
      longest,
    }
  }

  fn from_stand_in(take saved: SavedEntry) -> Entry? {
    longest = saved.longest.map(it => {
      Beast { poses: it.poses, hints: HintTally { count: it.hints, listed: it.hints_by_try } }
    })

    hints = HintTally { count: saved.hints, listed: saved.hints_by_try }
    Entry { poses: saved.poses, hints, award: saved.award, longest }
  }
}

// Nothing is lost or changed on the way into the save, or on the way out.
pub proof fn converts_exactly(entry: Entry, saved: SavedEntry) {
  claim Entry.from_stand_in(entry.stand_in()) == entry
  claim Entry.from_stand_in(saved) is some(opened) and opened.stand_in() == saved
}

// What's remembered of each herd between visits.
import json { Json }
import ../rules/pose { Pose }
import ./herds { Chapter, Herd }

const wild_herds_kept = 20

// A star is for a win before any hint was taken.
pub type Award = unsolved | solved | star
pub Award is Json

pub data Entry { poses: List<Pose> = [], hints: Int = 0, award: Award = :unsolved }
pub Entry is Json

// The keys are the herds' codes.
pub data Progress { entries: Map<Text, Entry> = Map() }
pub Progress is Json

pub fn Progress.of(self, herd: Herd) -> Entry { @entries.get(herd.code()) else Entry {} }

pub fn Entry.note(edit self, poses: [Pose], is_win: Bool) {
  // An award is never taken back, and a new one needs a win.
  claim @award == old @award or (is_win and old @award == :unsolved)

  @poses = poses
  if is_win and @award == :unsolved {
    @award = if @hints == 0 { :star } else { :solved }
  }
}

pub fn Progress.note(edit self, herd: Herd, poses: [Pose], is_win: Bool) {
  @entries.get_or_insert(herd.code(), Entry {}).note(poses, is_win)

  // There's no end to the wild herds, so the oldest are forgotten.
  others = @entries.keys()
    .filter(code => code != herd.code() and Herd.from_code(code) is not some(:chapter(_)))
  if others.size >= wild_herds_kept { @entries.retain((code, _) => code != others[0]) }
}

pub fn Progress.note_hint(edit self, herd: Herd) {
  @entries.get_or_insert(herd.code(), Entry {}).hints += 1
}

pub fn Progress.first_unsolved(self) -> Chapter {
  Chapter.all.first_where(it => @of(:chapter(it)).award == :unsolved) else :pair
}

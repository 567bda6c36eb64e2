// What's remembered of each herd between visits.
import json { Json }
import ../rules/pose { Pose }
import ./herds { Chapter, Herd }

const wild_herds_kept = 20

// A star is for a win before any hint was taken.
pub type Award = unsolved | solved | star
pub Award is Json

pub data Entry { poses: List<Pose> = [], hints: Int = 0, award: Award = :unsolved }
pub Entry is Json

// The keys are the herds' codes.
pub data Progress { entries: Map<Text, Entry> = Map() }
pub Progress is Json

pub fn Progress.of(self, herd: Herd) -> Entry { @entries.get(herd.code()) else Entry {} }

pub fn Entry.note(edit self, poses: [Pose], is_win: Bool) {
  // An award is never taken back, and a new one needs a win.
  claim @award == old @award or (is_win and old @award == :unsolved)

  @poses = poses
  if is_win and @award == :unsolved {
    @award = if @hints == 0 { :star } else { :solved }
  }
}

pub fn Progress.note(edit self, herd: Herd, poses: [Pose], is_win: Bool) {
  var entry = @of(herd)
  entry.note(poses, is_win)
  @keep(herd.code(), entry)
}

pub fn Progress.note_hint(edit self, herd: Herd) {
  entry = @of(herd)
  @keep(herd.code(), Entry { ..entry, hints: entry.hints + 1 })
}

// Anything that isn't one of the seven takes a wild herd's place, even a code that names no herd.
fn is_wild(code: Str) -> Bool { not Chapter.all.any(it => Herd.chapter(it).code() == code) }

fn Progress.wild_count(self) -> Size { @entries.keys().count(code => is_wild(code)) }

// There's no end to the wild herds, so those that were begun first are forgotten. An older version
// of the page may have saved too many.
fn Progress.keep(edit self, code: Str, entry: Entry) {
  @entries[code] = entry
  while @wild_count() > wild_herds_kept {
    oldest = @entries.keys().first_where(other => other != code and is_wild(other))
      else panic("only one of the wild herds can be this one")
    @entries.retain((other, _) => other != oldest)
  }
}

pub fn Progress.first_unsolved(self) -> Chapter {
  Chapter.all.first_where(it => @of(:chapter(it)).award == :unsolved) else :pair
}

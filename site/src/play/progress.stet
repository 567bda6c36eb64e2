// What's remembered of each herd between visits.
import json { Json }
import ../rules/pose { Pose }
import ./herds { Chapter, Herd }

const wild_herds_kept = 20

// A star is for a win before any hint was taken.
pub type Award = unsolved | solved | star
pub Award is Json

pub type Entry {
  pub readonly poses: List<Pose> = [],
  pub readonly hints: Int = 0,
  pub readonly award: Award = :unsolved,
}
  // The reader checks this too, so an entry that breaks it is unreadable.
  claim @hints >= 0

pub Entry is Json

// The keys are the herds' codes. The wild ones are in the order in which they were last played.
pub type Progress { entries: Map<Text, Entry> = Map() }
  // Nothing that's done takes back an award or a hint, from a herd that's still remembered. The
  // seven always are.
  claim every method {
    every code, was in (old self).entries {
      if @entries.get(code) is some(now) {
        now.hints >= was.hints and (was.award == :unsolved or now.award == was.award)
      } else {
        is_wild(code)
      }
    }
  }

pub Progress is Json { is_saved = true }

pub fn Progress.new() -> Progress { Progress {} }

// It's none for a text that isn't a save at all.
pub fn Progress.read(text: Str) -> Progress? { json.try_decode<Progress>(text) else salvage(text) }

// Leaves out each entry that can't be read, so that damage costs only its own herd.
fn salvage(text: Str) -> Progress? {
  options = json.Options { allow_duplicates: true, keep_deeper_raw: true }
  save = json.parse_with(text, options) catch _ { return none }
  var entries = Map<Text, Entry>()
  for member in try save.at("entries").as_object() {
    if json.try_decode<Entry>(member.value.json()) is some(entry) { entries[member.name] = entry }
  }

  Progress { entries }
}

pub fn Progress.of(self, herd: Herd) -> Entry { @entries.get(herd.code()) else Entry {} }

fn Entry.note(edit self, poses: [Pose], is_win: Bool) {
  // An award is never taken back, and a new one needs a win.
  claim @award == old @award or (is_win and old @award == :unsolved)

  @poses = poses
  if is_win and @award == :unsolved {
    @award = if @hints == 0 { :star } else { :solved }
  }
}

pub fn Progress.note(edit self, herd: Herd, poses: [Pose], is_win: Bool) {
  spec was = old @of(herd)
  claim @of(herd).poses == poses and @of(herd).hints == was.hints

  // A herd's first win earns an award, and nothing else does. It's a star just if no hint came
  // first.
  spec is_first_win = is_win and was.award == :unsolved
  claim if is_first_win { @of(herd).award != :unsolved } else { @of(herd).award == was.award }
  claim if is_first_win { (@of(herd).award == :star) == (was.hints == 0) }
  claim spares_others(old @entries, @entries, herd.code())

  var entry = @of(herd)
  entry.note(poses, is_win)
  keep(edit @entries, herd.code(), entry)
}

pub fn Progress.note_hint(edit self, herd: Herd) {
  spec was = old @of(herd)
  claim @of(herd).hints == was.hints + 1
  claim @of(herd).award == was.award and @of(herd).poses == was.poses
  claim spares_others(old @entries, @entries, herd.code())

  entry = @of(herd)
  keep(edit @entries, herd.code(), Entry { ..entry, hints: entry.hints + 1 })
}

// Whether every herd but this one is as it was, apart from any wild ones beyond the 20 that are
// kept.
spec fn spares_others(was: Map<Text, Entry>, now: Map<Text, Entry>, code: Str) -> Bool {
  are_unchanged = every other, entry in now { other == code or was.get(other) == entry }

  has_the_seven = every other, _ in was { is_wild(other) or now.has(other) }
  added = if is_wild(code) and not was.has(code) { 1 } else { 0 }
  are_unchanged and has_the_seven and wild_count(now) == min(wild_count(was) + added, 20)
}

// Anything that isn't one of the seven takes a wild herd's place, even a code that names no herd.
fn is_wild(code: Str) -> Bool { not Chapter.all.any(it => Herd.chapter(it).code() == code) }

fn wild_count(entries: Map<Text, Entry>) -> Size { entries.keys().count(code => is_wild(code)) }

// No two herds share an entry, and only a wild herd's can be forgotten.
pub proof fn codes_tell_herds_apart(herd: Herd, other: Herd) {
  claim (herd.code() == other.code()) == (herd == other)
  claim is_wild(herd.code()) == (herd is :wild(_, _))
}

// There's no end to the wild herds, so those that have been left longest are forgotten. An older
// version of the page may have saved too many.
fn keep(edit entries: Map<Text, Entry>, code: Str, entry: Entry) {
  claim entries.get(code) == entry and spares_others(old entries, entries, code)

  if is_wild(code) and entries.has(code) { forget(edit entries, code) }
  entries[code] = entry
  spec at_most = wild_count(entries)
  while wild_count(entries) > wild_herds_kept {
    invariant min(at_most, wild_herds_kept) <= wild_count(entries) <= at_most
    invariant every other, kept in entries { other == code or (old entries).get(other) == kept }

    oldest = entries.keys().first_where(other => other != code and is_wild(other))
      else panic("only one of the wild herds can be this one")
    forget(edit entries, oldest)
  }
}

fn forget(edit entries: Map<Text, Entry>, code: Str) {
  proved require entries.has(code) and is_wild(code)
  claim wild_count(entries) == wild_count(old entries) - 1
  claim every other: Text {
    entries.get(other) == if other == code { none } else { (old entries).get(other) }
  }

  entries.retain((other, _) => other != code)
}

pub fn Progress.first_unsolved(self) -> Chapter {
  Chapter.all.first_where(it => @of(:chapter(it)).award == :unsolved) else :pair
}

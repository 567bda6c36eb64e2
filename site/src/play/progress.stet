// What's remembered of each herd between visits.
import json { Json }
import ../puzzle/puzzle { Puzzle }
import ../rules/pose { Pose }
import ./beast { Beast, checked, is_beast, tenths_long }
import ./entry { Entry }
import ./herds { Chapter, Herd }
import ./hint_tally { HintTally }

const wild_herds_kept = 20

// The keys are the herds' codes. The wild ones are in the order in which they were last played.
pub type Progress { entries: Map<Text, Entry> = Map() }
  // Nothing that's done lowers the award of a herd that's still remembered. The seven always are.
  claim every method {
    every code, was in (old self).entries {
      if @entries.get(code) is some(now) { Int(now.award) >= Int(was.award) } else { is_wild(code) }
    }
  }

  // Only a new try takes back a hint.
  claim every method except [start_over] {
    every code, was in (old self).entries {
      if @entries.get(code) is some(now) { now.hints.count >= was.hints.count }
    }
  }

  // Only a move can bring an award.
  claim every method except [note] {
    every code, now in @entries {
      now.award == ((old self).entries.get(code)?.award else :unsolved)
    }
  }

  // No move, hint or Start over touches a longest beast. `note_beast` never takes a shorter one.
  claim every method except [note_beast] {
    every code, now in @entries { now.longest == (old self).entries.get(code)?.longest }
  }

pub Progress is Json { is_saved = true }

pub fn Progress.new() -> Progress { Progress {} }

// It's none for a text that isn't a save at all.
pub fn Progress.read(text: Str) -> Progress? { json.try_decode<Progress>(text) else salvage(text) }

// Leaves out each entry that can't be read, so that damage costs only its own herd.
fn salvage(text: Str) -> Progress? {
  options = json.Options { allow_duplicates: true, keep_deeper_raw: true }
  save = json.parse_with(text, options) catch _ { return none }
  var entries = Map<Text, Entry>()
  for member in try save.at("entries").as_object() {
    if json.try_decode<Entry>(member.value.json()) is some(entry) { entries[member.name] = entry }
  }

  Progress { entries }
}

pub fn Progress.of(self, herd: Herd) -> Entry { @entries.get(herd.code()) else Entry {} }

// Keeps the position that the herd was left in as its longest, if it wins and is longer than the
// one that's kept. This isn't playing the herd, so it has no bearing on which wild ones are
// forgotten.
pub fn Progress.note_beast(edit self, herd: Herd, puzzle: Puzzle) {
  spec was = old @of(herd)
  spec best = checked(puzzle, was.longest)
  spec is_record = is_beast(puzzle, was.poses)
    and (best is none
      or best is some(beast)
        and tenths_long(puzzle.bodies, was.poses) > tenths_long(puzzle.bodies, beast.poses))
  claim if is_record {
    @of(herd) == Entry { ..was, longest: Beast { poses: was.poses, hints: was.hints } }
  } else {
    identical(self, old self)
  }

  // Whoever had a beast still has one, and it's no shorter.
  claim if best is some(before) {
    checked(puzzle, @of(herd).longest) is some(after)
      and tenths_long(puzzle.bodies, after.poses) >= tenths_long(puzzle.bodies, before.poses)
  }

  claim @entries.keys() == old @entries.keys()
  claim every code, now in @entries { code == herd.code() or (old self).entries.get(code) == now }

  entry = @of(herd)
  if not is_beast(puzzle, entry.poses) { return }
  if checked(puzzle, entry.longest) is some(kept)
      and tenths_long(puzzle.bodies, kept.poses) >= tenths_long(puzzle.bodies, entry.poses) {
    return
  }

  longest = Beast { poses: entry.poses, hints: entry.hints }
  @entries[herd.code()] = Entry { ..entry, longest }
}

// `hints` are those that the mover knows this try to have had. That's more than are saved if it has
// just undone a Start over, or if the herd was forgotten while it was open.
pub fn Progress.note(
  edit self,
  herd: Herd,
  poses: [Pose],
  is_win: Bool,
  hints: HintTally = HintTally {},
) {
  spec was = old @of(herd)
  claim @of(herd).poses == poses and @of(herd).hints.count == max(was.hints.count, hints.count)
  claim @of(herd).hints == was.hints.raised_to(hints)

  // A win brings an award, and nothing else does. A new star takes a try that had no hint.
  claim if is_win { @of(herd).award != :unsolved } else { @of(herd).award == was.award }
  claim (@of(herd).award == :star)
    == (was.award == :star or (is_win and was.hints.count == 0 and hints.count == 0))

  claim spares_others(old @entries, @entries, herd.code())

  var entry = Entry { ..@of(herd), poses }
  entry.hints = entry.hints.raised_to(hints)
  if is_win and entry.award != :star {
    entry.award = if entry.hints.count == 0 { :star } else { :solved }
  }

  keep(edit @entries, herd.code(), entry)
}

// The zebras go back in the same change, so that no tab finds the last try's board without its
// hints.
pub fn Progress.start_over(edit self, herd: Herd, start: [Pose]) {
  claim @of(herd).poses == start and @of(herd).hints.count == 0
  claim @of(herd).award == old @of(herd).award
  claim spares_others(old @entries, @entries, herd.code())

  entry = @of(herd)
  keep(edit @entries, herd.code(), Entry { ..entry, poses: start, hints: entry.hints.next_try() })
}

// `before` are the hints that the taker knows this try to have had already, as for `note`.
pub fn Progress.note_hint(edit self, herd: Herd, before: HintTally = HintTally {}) {
  spec was = old @of(herd)
  claim @of(herd).hints.count == max(was.hints.count, before.count) + 1
  claim @of(herd).award == was.award and @of(herd).poses == was.poses
  claim spares_others(old @entries, @entries, herd.code())

  entry = @of(herd)
  hints = entry.hints.raised_to(before).with_one_more()
  keep(edit @entries, herd.code(), Entry { ..entry, hints })
}

// Whether every herd but this one is as it was, apart from any wild ones beyond the 20 that are
// kept.
spec fn spares_others(was: Map<Text, Entry>, now: Map<Text, Entry>, code: Str) -> Bool {
  are_unchanged = every other, entry in now { other == code or was.get(other) == entry }

  has_the_seven = every other, _ in was { is_wild(other) or now.has(other) }
  added = if is_wild(code) and not was.has(code) { 1 } else { 0 }
  are_unchanged and has_the_seven and wild_count(now) == min(wild_count(was) + added, 20)
}

// Anything that isn't one of the seven takes a wild herd's place, even a code that names no herd.
fn is_wild(code: Str) -> Bool { not Chapter.all.any(it => Herd.chapter(it).code() == code) }

fn wild_count(entries: Map<Text, Entry>) -> Size { entries.keys().count(code => is_wild(code)) }

// No two herds share an entry, and only a wild herd's can be forgotten.
pub proof fn codes_tell_herds_apart(herd: Herd, other: Herd) {
  claim (herd.code() == other.code()) == (herd == other)
  claim is_wild(herd.code()) == (herd is :wild(_, _))
}

// There's no end to the wild herds, so those that have been left longest are forgotten. An older
// version of the page may have saved too many.
fn keep(edit entries: Map<Text, Entry>, code: Str, entry: Entry) {
  claim entries.get(code) == entry and spares_others(old entries, entries, code)

  if is_wild(code) and entries.has(code) { forget(edit entries, code) }
  entries[code] = entry
  spec at_most = wild_count(entries)
  while wild_count(entries) > wild_herds_kept {
    invariant min(at_most, wild_herds_kept) <= wild_count(entries) <= at_most
    invariant every other, kept in entries { other == code or (old entries).get(other) == kept }

    oldest = entries.keys().first_where(other => other != code and is_wild(other))
      else panic("only one of the wild herds can be this one")
    forget(edit entries, oldest)
  }
}

fn forget(edit entries: Map<Text, Entry>, code: Str) {
  proved require entries.has(code) and is_wild(code)
  claim wild_count(entries) == wild_count(old entries) - 1
  claim every other: Text {
    entries.get(other) == if other == code { none } else { (old entries).get(other) }
  }

  entries.retain((other, _) => other != code)
}

pub fn Progress.first_unsolved(self) -> Chapter {
  Chapter.all.first_where(it => @of(:chapter(it)).award == :unsolved) else :pair
}

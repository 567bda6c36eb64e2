// What the lion makes of a herd: how many animals he counts, and whether that wins the game.
import ./groups { Link }
import ./seam { Seam, Strictness }

// Of some points that are spread evenly over a zebra, how many are behind another zebra.
pub data Cover { hidden: Size, total: Size }

pub fn Cover.is_mostly_hidden(self) -> Bool {
  claim result == (@hidden > @total - @hidden)

  2 * @hidden > @total
}

// This rounds up, so that a zebra that's flagged never shows as just half hidden.
pub fn Cover.percent(self) -> Int {
  claim if @total > 0 { (result - 1) * @total < 100 * @hidden <= result * @total }
  claim if @total > 0 { (result > 50) == @is_mostly_hidden() }

  if @total == 0 { 0 } else { (100 * @hidden).ceil_div(@total) }
}

// All that can be seen of a herd. It has a cover for each zebra.
pub data Sighting { covers: List<Cover>, seams: List<Seam> }
  where seams.all(seam => seam.front < covers.size and seam.behind < covers.size)

pub type Verdict {
  // For each zebra, the one that stands for its group.
  pub readonly leaders: List<Size>,
  pub readonly count: Size,
  pub readonly flagged: List<Bool>,
  pub readonly is_win: Bool,
}

pub fn Verdict.has_new_flag(self, before: Verdict) -> Bool {
  claim result
    == any zebra, is_flagged in @flagged { is_flagged and before.flagged.get(zebra) != true }

  for zebra, is_flagged in @flagged {
    if is_flagged and before.flagged.get(zebra) != true { return true }
  }

  false
}

fn merged_pairs(seams: [Seam], strictness: Strictness) -> List<Link> {
  claim every seam in seams {
    if seam.fit(strictness) == :merged { result.has(Link { a: seam.front, b: seam.behind }) }
  }

  claim every link in result {
    any seam in seams {
      seam.fit(strictness) == :merged and link == Link { a: seam.front, b: seam.behind }
    }
  }

  seams
    .filter(seam => seam.is_merged(strictness))
    .map(seam => Link { a: seam.front, b: seam.behind })
}

pub fn judge(sighting: Sighting, strictness: Strictness) -> Verdict {
  spec size = sighting.covers.size

  // The groups are just those that the merged seams make, and the count is the number of them.
  claim result.leaders.size == size
  claim groups.are_groups(result.leaders, merged_pairs(sighting.seams, strictness))
  claim result.count == range_list(0, size).count(zebra => result.leaders[zebra] == zebra)

  claim result.flagged == sighting.covers.map(cover => cover.is_mostly_hidden())
  claim result.is_win == (result.count == 1 and not result.flagged.has(true))

  // Nobody wins by hiding a zebra, and the lion never counts more animals than there are.
  claim if result.is_win {
    every cover in sighting.covers { 2 * cover.hidden <= cover.total }
  }

  claim result.count <= size

  leaders = groups.find_leaders(sighting.covers.size, merged_pairs(sighting.seams, strictness))
  var count = 0
  for zebra, leader in leaders {
    if leader == zebra { count += 1 }
  }

  flagged = sighting.covers.map(cover => cover.is_mostly_hidden())
  Verdict { leaders, count, flagged, is_win: count == 1 and not flagged.has(true) }
}

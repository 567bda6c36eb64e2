// Sorts a herd into groups, given which pairs of zebras have merged.

pub data Link { a: Size, b: Size }

// Whether these marks, one for each zebra, give the two ends of every link the same mark.
pub spec fn keeps_together(marks: [Size], links: [Link]) -> Bool {
  every link in links {
    link.a < marks.size and link.b < marks.size and marks[link.a] == marks[link.b]
  }
}

// Whether `leaders` names one zebra of each group to stand for all of it.
pub spec fn are_groups(leaders: [Size], links: [Link]) -> Bool {
  has_leaders = every leader in leaders { leader < leaders.size and leaders[leader] == leader }

  // However else the herd is split without cutting a link, no zebra is parted from its leader. So
  // two zebras share a leader only if a chain of links joins them.
  is_finest = every marks: List<Size> {
    if marks.size == leaders.size and keeps_together(marks, links) {
      every zebra in 0..leaders.size { marks[zebra] == marks[leaders[zebra]] }
    }
  }

  has_leaders and keeps_together(leaders, links) and is_finest
}

// Returns the leader of each zebra's group, which is its first member.
pub fn find_leaders(size: Size, links: [Link]) -> List<Size> {
  require every link in links { link.a < size and link.b < size }
  claim result.size == size and are_groups(result, links)

  var leaders = List<Size>.filled_by(size, zebra => zebra)
  for done, link in links {
    invariant leaders.size == size and are_groups(leaders, links[..done])

    kept = min(leaders[link.a], leaders[link.b])
    dropped = max(leaders[link.a], leaders[link.b])
    leaders = leaders.map(leader => if leader == dropped { kept } else { leader })
  }

  leaders
}

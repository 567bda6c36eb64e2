type Member = Int where 0 <= it < 6

// Spreads out from one zebra along the links, until nothing more is reached.
fn reachable(from: Size, links: [Link]) -> Set<Size> {
  var reached = Set.of([from])
  for _ in 0..links.size {
    for link in links {
      if reached.has(link.a) or reached.has(link.b) {
        reached.add(link.a)
        reached.add(link.b)
      }
    }
  }

  reached
}

test "a link between two groups joins all their members" {
  links = [Link { a: 3, b: 4 }, Link { a: 2, b: 0 }, Link { a: 4, b: 2 }]
  expect find_leaders(5, links) == [0, 1, 0, 0, 0]
}

test "two zebras share a leader just when a chain joins them" (pairs: List<(Member, Member)>) {
  links = pairs.map(((a, b)) => Link { a, b })
  leaders = find_leaders(6, links)
  for a in 0..6 {
    reached = reachable(a, links)
    for b in 0..6 { expect (leaders[a] == leaders[b]) == reached.has(b) }
  }
}

fn check_deal(recipe: Recipe) {
  puzzle = deal(recipe)
  expect puzzle.bodies.size == recipe.size

  // The edges of the plain, and the measuring, rely on this.
  for body in puzzle.bodies {
    expect body.outline.all(points => points.all(place => place.length() < 140.0))
  }

  // At the start, no zebra touches another.
  expect survey.look(puzzle.bodies, puzzle.start).seams.is_empty()
  expect puzzle.judge(puzzle.start).count == recipe.size

  // The solution has room to spare, so it would fool a far sharper lion.
  expect rule_on(puzzle.bodies, puzzle.solution, 85).is_win
}

test "a herd of any size is dealt apart, and can be made one" {
  set_time_limit(120s)
  size = each(2..9)
  for seed in 0..6 { check_deal(Recipe { size, strictness: 75, seed: u32(seed) }) }
}

test "so is the herd for any link" (size: HerdSize, seed: u32) {
  set_time_limit(120s)
  check_deal(Recipe { size, strictness: 60, seed })
}

test "a recipe always gives the same puzzle" {
  recipe = Recipe { size: 3, strictness: 60, seed: 7 }
  expect deal(recipe) == deal(recipe)
  expect deal(recipe).solution != deal(Recipe { ..recipe, seed: 8 }).solution
}

import ../lessons/course

fn well() -> Exercise { course.exercises[0] }

fn construction(lines: [(Int, Int)], mark: Int?) -> Construction {
  Construction { lines: lines.map(((from, to)) => Stroke { from, to }), mark }
}

fn baked_well(lines: [(Int, Int)]) -> Baked {
  construction(lines, 4).baked_for(well()) else panic("these lines find the center")
}

test "only the right mark is baked" {
  tablet = well().replay(well().masters_lines())
  expect bake(well(), tablet, 4).line_count() == 2
  expect bake(well(), tablet, 1) fails Miss.not_the_center
  expect bake(well(), tablet, 5) fails Miss.wrong_kind
  expect bake(well(), tablet, none) fails Miss.wrong_kind
}

test "the shelf keeps the shortest construction, and the newest of equals" {
  var shelf = Shelf {}
  long = baked_well([(0, 1), (0, 2), (1, 3)])
  (short, other) = (baked_well([(0, 2), (1, 3)]), baked_well([(3, 1), (2, 0)]))
  for (made, kept) in [(long, long), (short, short), (long, short), (other, other)] {
    shelf.keep(made)
    expect shelf.find(well()) == kept
  }

  expect shelf.find(course.exercises[1]) is none
}

test "a forged construction doesn't count, or keep a true one off the shelf" {
  for forged in [construction([], 0), construction([(0, 2)], 4), construction([(0, 9)], 4)] {
    var shelf = Shelf {}
    shelf.constructions[well().id] = forged
    expect shelf.find(well()) is none
    shelf.keep(baked_well([(0, 2), (1, 3)]))
    expect shelf.find(well())?.line_count() == 2
  }
}

test "only the chosen line is judged, even if another is right" {
  heirs = course.exercises[1]
  (fence, other) = (heirs.masters_lines(), [Stroke { from: 4, to: 2 }])
  tablet = heirs.replay(fence + other)
  expect bake(heirs, tablet, none, chosen: fence[2..]) succeeds
  expect bake(heirs, tablet, none, chosen: other) fails Miss.wrong_share(_, _, _)
  expect bake(heirs, tablet, none, chosen: fence[2..] + other) fails Miss.wrong_kind
  expect bake(heirs, tablet, none) fails Miss.wrong_kind
}

test "the right line isn't baked unless it has been pressed" {
  heirs = course.exercises[1]
  lines = heirs.masters_lines()
  expect bake(heirs, heirs.replay(lines[..2]), none, chosen: lines[2..]) fails Miss.wrong_kind
}

test "a construction that was saved with no choice is judged by its last line" {
  heirs = course.exercises[1]
  expect construction([(0, 2), (1, 3), (4, 5)], none).baked_for(heirs) is some(baked)
    and baked.chosen == [Stroke { from: 4, to: 5 }]
  expect construction([(0, 2), (1, 3), (4, 5), (4, 2)], none).baked_for(heirs) is none
}

test "each tablet is shelved under its own exercise, whatever order they're baked in" {
  var shelf = Shelf {}
  all_baked = course.exercises.map(it => masters(it))
  for baked in reverse all_baked { shelf.keep(baked) }
  expect course.exercises.filter_map(it => shelf.find(it)) == all_baked
}

fn masters(exercise: Exercise) -> Baked {
  chosen: List<Stroke>? = if exercise.goal.wants_fences() {
    exercise.masters_fences()
  } else {
    none
  }

  saved = Construction { lines: exercise.masters_lines(), mark: exercise.masters_mark(), chosen }
  saved.baked_for(exercise) else panic("the master is right")
}

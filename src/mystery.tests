test "the evidence is true, and leaves only the real thief" {
  Mystery { case, truth } = generate(each(1..=40))
  expect Telling.of(case, truth.steps())?.culprit() == truth.culprit()
  for guest in Guest.all {
    expect (solver.ending_with(Telling(case), guest) is not none) == (truth.culprit() == guest)
    expect case.clues.count(clue => witness_of(clue) == guest) == 2
  }
}

test "a number always gives the same case, and the next number another" {
  number = each(0, -7, Int.max_value() - 1, Int.min_value())
  expect generate(number) == generate(number)
  expect generate(number).case != generate(number + 1).case
}

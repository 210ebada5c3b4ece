import ./model

fn lie_in(truth: Telling) -> clues.Call { truth.call() else panic("no call") }

// The case with everybody believed, and only these guests' statements.
fn believing(case: Case, guests: [Guest]) -> Case {
  clues = case.clues.filter(clue => match clue {
    :sighting(said) => guests.has(said.witness)
    else => clue != :one_lie
  })

  Case { ..case, clues }
}

test "each guest makes two statements, and the one that's false is the thief's" {
  Mystery { case, truth } = generate_with_liar(each(0..=60))
  expect case.clues.size == 14 and case.clues.last() == :one_lie
  for guest in Guest.all {
    expect case.clues.count(clue => witness_of(clue) == guest) == 2
  }

  events = truth.steps().filter(step => step is not :call(_))
  untrue =
    case.clues[..13].filter(clue => model.after_all(Case { ..case, clues: [clue] }, events) is none)
  expect untrue == [:sighting(lie_in(truth).statement)]
  expect model.after_all(case, truth.steps())?.thief == lie_in(truth).statement.witness
}

test "the lie is worded and placed like any other statement" {
  case = generate_with_liar(each(0..=60)).case
  statements = case.clues[5..13].map(clue => {
    :sighting(said) = clue else panic("no statement")
    said
  })

  expect statements.map(said => (Int(said.time), Int(said.witness))).is_sorted()
  expect Set.of(statements.map(said => (said.time, said.room))).size == 8
  for said in statements {
    expect conceivable_views(case, said.witness, said.room).has(said.view)
  }
}

test "any guest may lie, in any of the eight places and in any kind of statement" {
  lies = List.filled_by(100, number => lie_in(generate_with_liar(number).truth))
  expect Set.of(lies.map(lie => lie.statement.witness)).size == 4
  expect Set.of(lies.map(lie => lie.number)).size == 8
  expect Set.of(lies.map(lie => kind_of(:sighting(lie.statement)))).size == 6
}

test "trying every account finds that only the lie can be called, and only its teller confesses" {
  Mystery { case, truth } = generate_with_liar(each(0..=5))
  lie = lie_in(truth)
  for call in model.every_call(case) {
    state = model.after_all(case, [call]) else panic("a first call is refused")
    expect state.thieves(case).keys()
      == if call == :call(lie) { [lie.statement.witness] } else { [] }
  }
}

test "trying every account finds none that believes everybody" {
  case = believing(generate_with_liar(each(0..=5)).case, Guest.all)
  expect model.start(case).thieves(case).is_empty()
}

test "the thief doesn't give the lie away, and two of the innocent can't clear themselves" {
  Mystery { case, truth } = generate_with_liar(each(0..=60))
  thief = lie_in(truth).statement.witness
  alone = believing(case, [thief])
  account = solver.ending(Telling(alone)) else panic("the lie shows")
  expect model.after_all(alone, account)?.flashes == 5
  expect is_puzzling(case, Guest.all.filter(guest => guest != thief))
}

test "a number always gives the same case with a liar, which isn't that number's honest one" {
  number = each(1, -7, Int.max_value() - 1, Int.min_value())
  expect generate_with_liar(number) == generate_with_liar(number)
  expect generate_with_liar(number).case != generate_with_liar(number + 1).case
  expect generate_with_liar(number).case.house != generate(number).case.house
}

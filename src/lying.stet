// Makes a case with a liar, by putting a lie in place of one of the thief's statements.
part of mystery

const lies_tried_per_evening = 20

// Every statement that the thief might make, and that isn't so.
fn false_statements(truth: Telling, thief: Guest) -> List<Clue> {
  var clues = List<Clue>()
  for time in 1..=lights_on {
    for room in Room.all {
      for view in conceivable_views(truth.case, thief, room) {
        clues.push(:sighting(Sighting { witness: thief, time, room, view }))
      }
    }
  }

  clues.filter(clue => not bears_out(truth, clue))
}

fn has_ending(take case: Case, steps: [Step]) -> Bool {
  Telling.of(case, steps) is some(telling) and solver.ending(telling) is not none
}

fn with_last_clue(case: Case) -> Case { Case { ..case, clues: case.clues + [:one_lie] } }

// Whether the lie shows, though only beside what the others say, and no other call would do as
// well. The case doesn't have its last clue yet, so everybody in it is believed.
fn can_be_caught(case: Case, lie: Sighting) -> Bool {
  clues = case.clues.filter(clue => (witness_of(clue) else lie.witness) == lie.witness)
  if not has_ending(Case { ..case, clues }, []) or has_ending(case, []) { return false }

  dealt = with_last_clue(case)
  dealt.calls().all(call => call.statement == lie or not has_ending(copy dealt, [:call(call)]))
}

// Adds the last clue to the case, and the call to the steps of what really happened.
fn with_liar(believed: Case, lie: Sighting, steps: [Step]) -> Mystery {
  case = with_last_clue(believed)
  call = case.calls().first_where(call => call.statement == lie) else panic("the lie isn't a clue")
  Mystery.of(case, solver.with_call(steps, 0, call))
}

// Returns none if none of the lies that it tries makes a good case.
fn add_lie(edit rng: Rng, honest: Mystery) -> Mystery? {
  thief = honest.truth.culprit() else panic("the truth has no thief")
  innocents = Guest.all.filter(guest => guest != thief)
  own = honest.case.clues.filter(clue => witness_of(clue) == thief)
  offered = false_statements(honest.truth, thief)
  for _ in 0..lies_tried_per_evening {
    dropped = pick(edit rng, own)
    var case = Case { ..honest.case, clues: honest.case.clues.filter(clue => clue != dropped) }
    if not add_one(edit rng, edit case.clues, offered) { continue }

    some(:sighting(lie)) = case.clues.last() else panic("a statement was added")
    put_in_order(edit case.clues)
    if can_be_caught(copy case, lie) and is_puzzling(case, innocents) {
      return with_liar(case, lie, honest.truth.steps())
    }
  }

  none
}

// Case 7, with the Colonel's lie as clue 10.
fn practice_case() -> Mystery {
  lie = Sighting { witness: :colonel, time: 4, room: :conservatory, view: :company(:duchess) }
  var honest = generate(7)
  honest.case.clues[9] = :sighting(lie)
  with_liar(honest.case, lie, honest.truth.steps())
}

// The same number always gives the same mystery.
pub fn generate_with_liar(number: Int) -> Mystery {
  claim result.truth.case == result.case and result.truth.culprit() is not none
  claim result.case.clues.has(:one_lie)

  if number == 0 { return practice_case() }

  // With the honest case's seed, a look at that case would show which statement had been changed.
  var rng = random.new(~number)
  loop {
    honest = deal(edit rng)
    if add_lie(edit rng, honest) is some(mystery) { return mystery }
  }
}

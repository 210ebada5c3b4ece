import ./model
import ./samples { dealt }

test "the evidence is true, and leaves only the real thief" {
  Mystery { case, truth } = generate(each(1..=40))
  expect Telling.of(case, truth.steps())?.culprit() == truth.culprit()
  for guest in Guest.all {
    expect (solver.ending_with(Telling(case), guest) is not none) == (truth.culprit() == guest)
    expect case.clues.count(clue => witness_of(clue) == guest) == 2
  }
}

test "a number always gives the same case, and the next number another" {
  number = each(0, -7, Int.max_value() - 1, Int.min_value())
  expect generate(number) == generate(number)
  expect generate(number).case != generate(number + 1).case
}

fn thieves_by_solver(telling: Telling) -> Set<Guest> {
  Set.of(Guest.all.filter(guest => solver.ending_with(telling, guest) is not none))
}

test "trying every account finds just the real thief" {
  Mystery { case, truth } = generate(each(1..=8))
  expect model.start(case).thieves(case) == Set.of([truth.culprit() else panic("no thief")])
}

test "with less evidence, the solver suspects the same guests as the model" {
  var case = generate(each(9..=12)).case
  case.clues.retain(clue => witness_of(clue) != :vicar)
  expect thieves_by_solver(Telling(case)) == model.start(case).thieves(case)
}

// Wanders at random among the accounts that can still be finished, so it ends with one that nobody
// generated. At each point it tries every step on both the judge and the model.
test "the judge allows exactly what the model does, and accepts every good account" {
  (number, has_liar) = (each(1..=25), each(false, true))
  case = dealt(number, has_liar).case
  var rng = random.new(number), telling = Telling(case), state = model.start(case)
  while not telling.is_finished() {
    var promising = List<scene.Step>()
    for step in model.every_step() + model.every_call(case) {
      if step is :call(call) and telling.call() == call { continue }  // The butler stops this one.

      var tried = copy telling
      is_allowed = tried.tell(step) is none
      expect is_allowed == (state.after(case, step) is not none)
      if is_allowed and solver.ending(tried) is not none { promising.push(step) }
    }

    step = pick(edit rng, promising)
    expect telling.tell(step) is none
    state = state.after(case, step) else panic("the model objects")
  }

  expect state.thief is not none and telling.culprit() == state.thief
}

test "the solver calls a telling a dead end exactly when the model does" {
  (number, has_liar) = (each(1..=25), each(false, true))
  Mystery { case, truth } = dealt(number, has_liar)
  var telling = Telling(case), state = model.start(case)
  for step in truth.steps() {
    if telling.scene.time == 2 { break }
    expect telling.tell(step) is none
    state = state.after(case, step) else panic("the model objects to the truth")
  }

  for step in model.every_step() + model.every_call(case) {
    next = state.after(case, step) else continue
    var tried = copy telling
    expect tried.tell(step) is none
    expect thieves_by_solver(tried) == next.thieves(case)
  }
}

import random
import ./model
import ./samples { call_of, colonel_did_it, lying_case, open_case, told }
import ./telling { Case }

test "finds an account for each guest who could have done it" {
  thief = each(Guest.colonel, Guest.duchess)
  steps = ending_with(Telling(open_case()), thief) else panic("no account")
  expect told(open_case(), steps).culprit() == thief
}

test "finds none for a guest who couldn't" {
  expect ending_with(Telling(open_case()), :vicar) is none
}

test "finishes a telling from any point, in the fewest steps" {
  count = each(0..=colonel_did_it.size)
  rest = ending(told(open_case(), colonel_did_it[..count])) else panic("no ending")
  expect told(open_case(), colonel_did_it[..count] + rest).culprit() == :colonel
  expect count + rest.size == colonel_did_it.size
}

test "knows a dead end before anyone objects" {
  expect ending(told(open_case(), [:go(:colonel, :library), :flash, :flash, :flash, :flash]))
    is none
}

test "makes a call that's still to be made, just before its flash" {
  count = each(0..=9)
  rest = ending(told(lying_case(), colonel_did_it[..count])) else panic("no ending")
  finished = told(lying_case(), colonel_did_it[..count] + rest)
  expect finished.culprit() == :colonel

  at = finished.beats.find_where(beat => beat.step is :call(_)) else panic("no call")
  expect finished.beats[at + 1].is_flash(finished.call()?.statement.time else panic("no call"))
}

test "a call against a guest who couldn't have done it is a dead end" {
  expect ending(told(lying_case(), [:go(:colonel, :library), :flash, call_of(6)])) is none
}

// The Colonel's theft is told up to the third flash, so that few accounts are left, and so that a
// statement is often hard to make false.
test "whatever the statement, it can be made false exactly when the model finds a way" {
  var rng = random.new(each(1..=4))
  story = colonel_did_it[..10]
  statements = model.every_clue().filter(clue => {
    clue is :sighting(said) and said.witness == :colonel and said.time > 3 and said.room == :study
  })

  for lie in statements {
    var others = model.every_clue().filter(clue => {
      clue is :sighting(said)
        and lie is :sighting(called)
        and said.time == called.time
        and clue != lie
        and model.after_all(Case { ..open_case(), clues: [clue] }, colonel_did_it) is not none
    })

    rng.shuffle(edit others)
    case = Case { ..open_case(), clues: open_case().clues + [lie, :one_lie] + others[..6] }
    steps = story + [:call(case.call(8) else panic("no call"))]
    state = model.after_all(case, steps) else panic("unsound")
    rest = ending(told(case, steps))
    expect (lie, rest is not none) == (lie, not state.thieves(case).is_empty())
    if rest is some(found) { expect told(case, steps + found).is_finished() }
  }
}

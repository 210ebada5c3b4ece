import random
import ./model
import ./mystery
import ./samples { colonel_did_it, dealt }

test "the butler says where the story went wrong, and otherwise gives nothing away" {
  var game = nearly_done()
  expect game.hear("check").ends_with(`"It could all have happened just as you say, so far."`)

  _ = game.respond("back to 7")
  _ = game.respond("salt goes to the gravy boat, flash, flash, vinegar goes to the butter dish")
  expect game.hear(each("check", "hint")).contains("'back to 9'")
}

test "the butler names the very step at which a story went wrong, however long ago" {
  number = each(1..=30)
  case = dealt(number, has_liar: each(false, true)).case
  var game = Game(case), rng = random.new(number), wrong_step: Int? = none
  _ = game.respond("lay the table")
  for _ in 0..20 {
    allowed = (model.every_step() + model.every_call(case)).filter(step => {
      model.after_all(case, game.telling.steps() + [step]) is some(state) and state.flashes < 5
    })

    _ = game.respond(staging.as_spoken(rng.choice(allowed) else break))

    if wrong_step is none and solver.ending(game.telling) is none {
      wrong_step = game.telling.beats.size
    }

    ending = wrong_step.map(at => "'back to {at}'.\"") else "just as you say, so far.\""
    expect game.hear("check").ends_with(ending)
  }
}

test "hints lead to the real thief" {
  mystery.Mystery { case, truth } = dealt(each(41..=60), has_liar: each(false, true))
  var game = Game(case)
  game.follow_hints()
  expect game.telling.culprit() == truth.culprit()
}

test "check allows for a call that's still to be made, and sends the player back to a wrong one" {
  var game = table_with_liar()
  _ = game.respond("The Colonel goes to the library. Flash.")
  expect game.hear("check").ends_with("just as you say, so far.\"")

  _ = game.respond("Clue 6 is a lie. The Colonel goes to the hall.")
  expect game.hear(each("check", "hint")).contains("'back to 3'")
}

test "a hint keeps the call back until its flash would be next" {
  var game = table_with_liar()
  for step in colonel_did_it[..9] {
    expect not game.hear("hint").contains("lie")
    _ = game.respond(staging.as_spoken(step))
  }

  expect game.hear("hint") == butler_says("Might I suggest 'clue 8 is a lie'?")

  _ = game.respond("clue 8 is a lie")
  expect game.hear("hint") == butler_says("Might I suggest 'flash'?")
  game.follow_hints()
}

test "in any case, the hints make one call, just before the flash or the lights that it speaks of" {
  mystery.Mystery { case, truth } = mystery.generate_with_liar(each(0..=20))
  var game = Game(case)
  game.follow_hints()

  lie = truth.call() else panic("no call")
  steps = game.telling.steps()
  at = steps.find(:call(lie)) else panic("the lie isn't called")
  expect steps.count(step => step is :call(_)) == 1 and steps[at + 1] == :flash
  expect steps[..at].count(step => step == :flash) == lie.statement.time - 1
}

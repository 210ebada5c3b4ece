import ./samples { call_of, colonel_did_it, lying_case, open_case }

test "a call is a step, which takes no time and moves nothing" {
  var game = table_with_liar()
  line = each(
    "Clue 8 is a lie!",
    "clue 8 was a lie",
    "So clue 08 is surely the lie.",
    "No doubt clue 8 is a lie",
  )
  expect game.hear(line)
    == "1. You rap the salt with your knife. Clue 8 is Colonel Blunt's lie. "
      + "[Step 2 comes next, in the dark before the first flash.]"
  expect game.telling.steps() == [call_of(8)] and game.telling.scene == lying_case().opening
}

test "a call that's denied, asked about, shared or put after its time isn't followed" {
  var game = table_with_liar()
  for clause in [
    "clue 8 is not a lie",
    "clue 8 is a lie?",
    "clue 8 is hardly a lie",
    "i doubt clue 8 is a lie",
    "if clue 8 is a lie",
    "clue 8 is anything but a lie",
    "clue 8 is a lie by the vicar",
    "clue eight is a lie",
    "clue 8a is a lie",
    "clue 8 9 is a lie",
    "clue 8 is true",
  ] {
    game.expect_unfollowed("The Colonel goes to the library, {clause}", clause)
  }

  game.expect_unfollowed("Clue 8 and clue 9 is a lie", "clue 8")
  game.expect_unfollowed("The Vicar and clue 8 is a lie", "clue 8 is a lie")
  game.expect_unfollowed("Clue 8 is a lie, after the first flash.", "after the first flash")
}

test "the butler stops a call that can't be made, and the rest of the line" {
  number = each("0", "1", "5", "10", "11", "99999999999999999999")
  rest = "is a lie and puts the key in her pocket. The Vicar goes to the study."
  var game = table_with_liar(), honest = Game(open_case())
  expect game.hear("Clue {number} {rest}") == butler_says("Only a guest's statement can be a lie.")
  expect honest.hear("Clue {each(number, "6")} {rest}") == butler_says("Nobody here lies.")
  expect game == table_with_liar() and honest == Game(open_case())
}

test "the call that stands isn't made again, even once its moment has passed" {
  var game = table_with_liar()
  _ = game.respond("Clue 8 is a lie.")
  for step in colonel_did_it[..each(0, 11)] { _ = game.respond(staging.as_spoken(step)) }

  before = copy game.telling
  expect game.hear("Clue 8 is a lie. Flash.") == butler_says("You've said so already.")
  expect game.telling == before
}

test "a call needs an item for the guest who made the statement, and no other" {
  var game = Game(lying_case())
  expect game.hear("clue 7 is a lie").contains("Nothing on the table stands for Miss Vane.")
  expect game.hear("the olive is Miss Vane and clue 7 is a lie").contains("You rap the olive")
}

test "backing up over a call leaves the game as if it had never been made" {
  var game = table_with_liar()
  _ = game.respond("The Vicar and the Duchess wait")
  before = copy game
  _ = game.hear_all(["Clue {each(6..=9)} is a lie and waits. Miss Vane waits.", "back", "skip"])
  expect game == before
}

test "help explains calls where somebody lies" {
  var honest = laid_table(), game = table_with_liar()
  expect game.hear("help").starts_with("{honest.hear("help")} THE LIE.")
  expect game.hear("help").contains("clue 10 is a lie") and not honest.hear("help").contains(" lie")
  expect game.respond("help").lines.all(line => line.size <= 79)
}

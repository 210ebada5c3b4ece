import random
import ./evening { pick }
import ./model
import ./mystery
import ./protests { Attempt }
import ./readback
import ./samples { colonel_did_it, open_case, told }
import ./telling { Case }

// The interruption that the step draws, after the others, as one line.
fn interruption(steps: [Step], step: Step) -> Text {
  var telling = told(open_case(), steps), page = Page {}
  objection = telling.tell(step) else panic("nobody objects")
  interrupt(edit page, telling, step, objection)
  readback.unwrapped(page.lines)
}

test "an impossible step is explained by the guest who would have to take it" {
  expect interruption([], :go(:vicar, :gallery))
    == `The Vicar coughs gently. "Forgive me. There's no door from the conservatory to the `
      + `gallery, and I don't walk through walls." (That's physically impossible.)`
  expect interruption([:go(:vicar, :study)], :pick_up(:vicar, :jewel))
    .contains("locked cabinet. You have the key lying in the library.")
}

test "a witness says what the telling has instead, and the clue is quoted with its number" {
  expect interruption([], :flash)
    == `Miss Vane laughs. "Darling, no. You have Colonel Blunt in the hall." Clue 7. Miss Vane: `
      + `"At the first flash I was in the gallery, and could see that nobody was in the hall."`
  expect interruption([:go(:actress, :hall)], :flash).contains("You have me in the hall.")
}

test "each unexplained clue is raised at the end" {
  said = interruption([:go(:colonel, :library), :flash, :flash, :flash, :flash], :flash)
  expect said.count("Clue ") == 3
  expect said.contains(`You have the jewel still in its cabinet in the study." Clue 2.`)
  expect said.contains(`You have the key lying in the library." Clue 3.`)
  expect said.contains(`You haven't explained the rug." Clue 5.`)
}

test "the verdict names the item that stands for the thief" {
  var casting = Casting(), page = Page {}
  casting.cast(:usual(:pepper), :guest(:colonel))
  confess(edit page, told(open_case(), colonel_did_it), casting, :colonel)
  expect page.lines.last() == "THE PEPPER POT DID IT."
}

test "it's the thief who confesses, and the ruby only appears if they kept it" {
  mystery.Mystery { case, truth } = mystery.generate(each(1..=20))
  thief = model.after_all(case, truth.steps())?.thief else panic("no thief")
  var page = Page {}
  confess(edit page, truth, Casting(), thief)

  words = readback.unwrapped(page.lines)
  [stared_at, speaker, _] = readback.blanks(
    words,
    "Nobody objects. One by one, the guests turn to look at _. _ breaks the silence. _",
  ) else panic("no confession")
  expect readback.guest_called(stared_at) == thief and readback.guest_called(speaker) == thief
  expect words.ends_with("{speaker.upper_ascii()} DID IT.")
  expect words.contains("The ruby rolls") == case.clues.has(:missing(:jewel))
}

// A house with no clues, and a possible story in it. Somebody steals the jewel, and in between the
// guests pick up and leave whatever they can, so that things change hands.
fn free_for_all(seed: Int) -> (Case, List<Step>) {
  var rng = random.new(seed)
  theft = evening.invent(edit rng)
  handling = model.every_step().filter(step => step is :pick_up(_, _) | :leave(_, _))
  var state = model.start(theft.case), story = List<Step>()
  for planned in theft.steps() {
    for step in [pick(edit rng, handling), pick(edit rng, handling), planned] {
      state = state.after(theft.case, step) else continue
      story.push(step)
    }
  }

  (theft.case, story)
}

// Tells the story until somebody objects, and checks what they say.
fn expect_fair_hearing(take case: Case, story: [Step]) {
  var telling = Telling(case), page = Page {}
  for at, step in story {
    objection = telling.tell(step) else continue
    interrupt(edit page, telling, step, objection)
    Attempt { case, story: copy story[..at], step }.expect_fair(page.lines)
    return
  }

  expect model.after_all(case, story) is not none
}

test "whatever the clue, what's said about the story is true, and is why it clashes" {
  (case, story) = free_for_all(each(1..=40))
  for clue in model.every_clue() {
    // A witness in the wrong room says no more than that, so the library can stand for the rest.
    if clue is :sighting(said) and said.room != :library {
      flashes = List.filled_by(story.size, at => at).filter(at => story[at] == :flash)
      state = model.after_all(case, story[..flashes[said.time - 1]]) else panic("unsound")
      if state.rooms[Int(said.witness)] != said.room { continue }
    }

    expect_fair_hearing(Case { ..case, clues: [clue] }, story)
  }
}

test "whatever the impossible step, what's said about the story is true, and is why it can't be" {
  (case, story) = free_for_all(each(1..=40))
  for count in 0..=story.size {
    for step in model.every_step() { expect_fair_hearing(case, story[..count] + [step]) }
  }
}

test "whatever is called and whenever, what's said about the story is true, and is why it clashes" {
  seed = each(1..=40)
  (bare, story) = free_for_all(seed)
  var rng = random.new(seed)
  statements = model.every_clue().filter(clue => clue is :sighting(_))
  truths =
    statements.filter(clue => model.after_all(Case { ..bare, clues: [clue] }, story) is not none)
  case = Case { ..bare, clues: [pick(edit rng, truths), pick(edit rng, statements), :one_lie] }

  calls = model.every_call(case)
  for at, call in calls {
    for count in 0..story.size {
      expect_fair_hearing(case, story[..count] + [call] + story[count..])
      expect_fair_hearing(case, [calls[1 - at]] + story[..count] + [call])
    }
  }
}

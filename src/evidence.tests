import ./drawing
import ./game { Game }
import ./model
import ./mystery
import ./readback
import ./samples { dealt }
import ./scene { Scene }
import ./staging

fn colonel_says(time: Time, view: clues.View) -> Text {
  wording(:sighting(Sighting { witness: :colonel, time, room: :hall, view }), :study)
}

test "a statement gives the time, the witness's room and what they saw" {
  expect colonel_says(1, :alone) == `Colonel Blunt: "At the first flash I was alone in the hall."`
  expect colonel_says(5, :company(:vicar))
    == `Colonel Blunt: "When the lights came on I was in the hall with the Vicar."`

  for (view, ending) in [
    (clues.View.empty(:study), "could see that nobody was in the study"),
    (:figure(:woman, :study), "glimpsed a woman in the study"),
    (:key_in(:hall), "saw the key lying there"),
    (:no_key_in(:library), "could see that the key wasn't lying in the library"),
    (:cabinet_full, "saw the jewel still in its cabinet"),
    (:cabinet_empty, "saw that the cabinet was empty"),
  ] {
    expect colonel_says(4, view)
      == "Colonel Blunt: \"At the fourth flash I was in the hall, and {ending}.\""
  }
}

test "a rug gives its direction, and the dog its friend" {
  expect wording(:rug(:hall, :study), :study).ends_with("from the hall into the study.")
  expect wording(:dog(:hall, :vicar), :study).ends_with("except the Vicar.")
}

test "different clues never read alike" (one: Clue, other: Clue) {
  expect (wording(one, :study) == wording(other, :study)) == (one == other)
}

test "every clue reads as what the judge takes it to mean" {
  cabinet = each(Room.all)
  for clue in model.every_clue() { expect readback.clue_in(wording(clue, cabinet)) == clue }
}

const rules_of_the_dark = [
  "- Lightning flashed four times, and then the lights came on. That makes five spells of darkness.",
  "- In one spell, a guest could grope through one door, or stay put.",
  "- It took no time to pick a thing up or to leave it, before a move or after it.",
  "- The cabinet opened only for someone who was carrying the key.",
]

const rule_without_liar = "- Nobody here lies. The thief only leaves things out."

const rule_with_liar = "- A statement is a lie if any part of it is false. "
  + "Call it by saying 'clue N is a lie', before the flash or the lights that it speaks of."

fn expect_all_shown(page: Page, case: Case, casting: Casting) {
  expect readback.clues_on(page.lines) == case.clues

  // The judge starts from nothing but what a plan can show.
  Scene { rooms, key, .. } = case.opening
  expect case.opening == Scene { rooms, key }
  expect drawing.marks_on(page.lines)
    == drawing.marks_for(case.house, rooms, [key, :cabinet], casting)

  rules = readback.section(page.lines, "THE DARK") else panic("no rules")
  last_rule = if case.clues.has(:one_lie) { rule_with_liar } else { rule_without_liar }
  expect readback.unwrapped(rules) == "{rules_of_the_dark.join(" ")} {last_rule}"
}

test "the player is shown all that the judge holds, at the start and on asking" {
  (number, has_liar) = (each(1..=100), each(false, true))
  mystery.Mystery { case, truth } = dealt(number, has_liar)

  var game = Game(case)
  expect_all_shown(game.opening(number), case, Casting())

  var laid = Casting()
  laid.lay_table()
  _ = game.respond("lay the table")
  for step in truth.steps()[..truth.beats.size - 1] { _ = game.respond(staging.as_spoken(step)) }
  expect_all_shown(game.respond("evidence"), case, laid)

  // The judge wants a guest to come into the room where they dropped something. The clue only
  // means the same if they weren't there to begin with.
  for guest in Guest.all {
    expect not case.clues.has(:token(guest, case.opening.room_of(guest)))
  }
}

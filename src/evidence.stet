// The evidence, in the words that the player reads.
import ./casting { Casting }
import ./clues { Clue, Sighting }
import ./house { Guest, Room, Thing }
import ./page { Page, capitalized }
import ./plan
import ./scene { Time, lights_on }
import ./telling { Case }

pub const ordinals = ["first", "second", "third", "fourth"]

pub fn when(time: Time) -> Text {
  if time == 0 { return "when the lights failed" }
  if time == lights_on { return "when the lights came on" }

  "at the {ordinals[time - 1]} flash"
}

pub table hiding_place(thing: Thing, room: Room) -> Str {
  :key   | _             => "on the floor"
  :jewel | :library      => "behind a book of sermons"
  :jewel | :study        => "in the inkwell"
  :jewel | :hall         => "in the umbrella stand"
  :jewel | :conservatory => "under an aspidistra"
  :jewel | :gallery      => "inside a suit of armour"
  :jewel | :kitchen      => "in the flour bin"
}

table keepsake(guest: Guest) -> Str {
  :colonel => "monocle"
  :duchess => "fan"
  :vicar   => "peppermint tin"
  :actress => "hatpin"
}

fn testimony(sighting: Sighting, cabinet: Room) -> Text {
  here = "I was in the {sighting.room.title}"
  place = match sighting.view {
    :key_in(room) | :no_key_in(room) => room
    else => cabinet
  }

  there = if place == sighting.room { "there" } else { "in the {place.title}" }

  statement = match sighting.view {
    :alone => "I was alone in the {sighting.room.title}"
    :company(guest) => "{here} with {guest.title}"
    :empty(room) => "{here}, and could see that nobody was in the {room.title}"
    :figure(figure, room) => "{here}, and glimpsed a {figure} in the {room.title}"
    :key_in(_) => "{here}, and saw the key lying {there}"
    :no_key_in(_) => "{here}, and could see that the key wasn't lying {there}"
    :cabinet_full => "{here}, and saw the jewel still in its cabinet"
    :cabinet_empty => "{here}, and saw that the cabinet was empty"
  }

  "{capitalized(sighting.witness.title)}: \"{capitalized(when(sighting.time))} {statement}.\""
}

pub fn wording(clue: Clue, cabinet: Room) -> Text {
  match clue {
    :sighting(sighting) => testimony(sighting, cabinet)
    :dog(room, friend) => "The dog, asleep in the {room.title}, never barked. "
      + "It barks at anyone who comes in, except {friend.title}."
    :cobweb(door) => "A cobweb hangs unbroken across the door "
      + "between the {door.one.title} and the {door.other.title}."
    :one_hand => "The marks of just one pair of gloves show that "
      + "the thief alone touched the key and the jewel."
    :found(thing, room) =>
      "The {thing} was found afterwards in the {room.title}, {hiding_place(thing, room)}."
    :missing(thing) =>
      "The {thing} is in none of the rooms, so somebody at this table still has it."
    :token(guest, room) =>
      "{capitalized(guest.title)} dropped a {keepsake(guest)} in the {room.title} "
        + "at some point in the dark."
    :rug(from, to) => "A rug was rucked up in the dark, "
      + "by somebody going from the {from.title} into the {to.title}."
    :one_lie => "Just one of the guests' statements is a lie, and the thief told it."
  }
}

fn rule_on_lies(case: Case) -> Text {
  if not case.has_liar() { return "Nobody here lies. The thief only leaves things out." }

  "A statement is a lie if any part of it is false. Call it by saying 'clue N is a lie', "
    + "before the flash or the lights that it speaks of."
}

pub fn write(edit page: Page, case: Case, casting: Casting) {
  page.paragraph("THE HOUSE, as it was when the lights failed. A gap in a wall is a door.")
  page.lines += plan.draw(case.house, casting, case.opening)

  page.paragraph("THE DARK")
  rules: List<Text> = [
    "Lightning flashed four times, and then the lights came on. "
      + "That makes five spells of darkness.",
    "In one spell, a guest could grope through one door, or stay put.",
    "It took no time to pick a thing up or to leave it, before a move or after it.",
    "The cabinet opened only for someone who was carrying the key.",
    rule_on_lies(case),
  ]
  for rule in rules { page.item("   - ", rule) }

  page.paragraph("THE CLUES")
  for at, clue in case.clues { page.numbered(at + 1, wording(clue, case.house.cabinet)) }
}

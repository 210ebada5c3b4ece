// Reads printed pages as a player would, so that tests can compare what's shown with what's judged.
// It has its own names and sentences, and calls none of the code that writes them. It panics at
// words that it doesn't know, so a change of wording has to be given its meaning here.
import ./clues { Call, Clue, Sighting, View }
import ./house { Door, Figure, Guest, Room, Thing }
import ./scene { Step, Time }

// The lines as one, with single spaces.
pub fn unwrapped(lines: [Text]) -> Text { lines.join(" ").words().list().join(" ") }

// What the text has in place of each `_`, or none if the rest of it isn't the pattern.
pub fn blanks(text: Str, pattern: Str) -> List<Text>? {
  fixed = pattern.split('_').list()
  var rest = try text.strip_prefix(fixed[0]), found = List<Text>()
  for after in fixed[1..] {
    (blank, beyond) = if after.is_empty() { (rest, some("")) } else { rest.cut_text(after) }
    found.push("{blank}")
    rest = try beyond
  }

  if rest.is_empty() { found } else { none }
}

pub fn guest_called(name: Str) -> Guest {
  match name {
    "Colonel Blunt" => :colonel
    "the Duchess" | "The Duchess" => :duchess
    "the Vicar" | "The Vicar" => :vicar
    "Miss Vane" => :actress
    else => panic("no such guest: {name}")
  }
}

pub fn room_called(name: Str) -> Room { Room.from_name(name) else panic("no such room: {name}") }

pub fn thing_called(name: Str) -> Thing {
  Thing.from_name(name) else panic("no such thing: {name}")
}

pub fn figure_called(name: Str) -> Figure {
  Figure.from_name(name) else panic("no such figure: {name}")
}

fn time_called(words: Str) -> Time {
  match words {
    "At the first flash" => 1
    "At the second flash" => 2
    "At the third flash" => 3
    "At the fourth flash" => 4
    "When the lights came on" => 5
    else => panic("nothing is judged then: {words}")
  }
}

fn view_from(here: Room, words: Str) -> View {
  plain = words.replace(" there", " in the {here}")
  if blanks(plain, "could see that nobody was in the _") is some([room]) {
    :empty(room_called(room))
  } else if blanks(plain, "glimpsed a _ in the _") is some([figure, room]) {
    :figure(figure_called(figure), room_called(room))
  } else if blanks(plain, "saw the key lying in the _") is some([room]) {
    :key_in(room_called(room))
  } else if blanks(plain, "could see that the key wasn't lying in the _") is some([room]) {
    :no_key_in(room_called(room))
  } else if plain == "saw the jewel still in its cabinet" {
    :cabinet_full
  } else if plain == "saw that the cabinet was empty" {
    :cabinet_empty
  } else {
    panic("no such view: {words}")
  }
}

fn whereabouts_in(statement: Str) -> (Room, View) {
  if blanks(statement, "alone in the _") is some([room]) {
    (room_called(room), :alone)
  } else if blanks(statement, "in the _ with _") is some([room, guest]) {
    (room_called(room), :company(guest_called(guest)))
  } else if blanks(statement, "in the _, and _") is some([room, view]) {
    (room_called(room), view_from(room_called(room), view))
  } else {
    panic("no such statement: {statement}")
  }
}

const dog = "The dog, asleep in the _, never barked. It barks at anyone who comes in, except _."
const cobweb = "A cobweb hangs unbroken across the door between the _ and the _."
const missing = "The _ is in none of the rooms, so somebody at this table still has it."
const rug = "A rug was rucked up in the dark, by somebody going from the _ into the _."

const gloves = "The marks of just one pair of gloves show that "
  + "the thief alone touched the key and the jewel."

pub fn clue_in(words: Str) -> Clue {
  if blanks(words, `_: "_ I was _."`) is some([witness, time, statement]) {
    (room, view) = whereabouts_in(statement)
    :sighting(Sighting { witness: guest_called(witness), time: time_called(time), room, view })
  } else if blanks(words, dog) is some([room, friend]) {
    :dog(room_called(room), guest_called(friend))
  } else if blanks(words, cobweb) is some([one, other]) {
    :cobweb(Door { one: room_called(one), other: room_called(other) })
  } else if blanks(words, "The _ was found afterwards in the _, _.") is some([thing, room, _]) {
    :found(thing_called(thing), room_called(room))
  } else if blanks(words, missing) is some([thing]) {
    :missing(thing_called(thing))
  } else if blanks(words, "_ dropped a _ in the _ at some point in the dark.")
      is some([guest, _, room]) {
    :token(guest_called(guest), room_called(room))
  } else if blanks(words, rug) is some([from, to]) {
    :rug(room_called(from), room_called(to))
  } else if words == gloves {
    :one_hand
  } else if words == "Just one of the guests' statements is a lie, and the thief told it." {
    :one_lie
  } else {
    panic("no such clue: {words}")
  }
}

// The lines between a heading and the next blank line, or none if there's no such heading.
pub fn section(lines: [Text], heading: Str) -> [Text]? {
  below = lines[(try lines.find_where(line => line == heading)) + 1..]
  below[..below.find_where(line => line.is_empty()) else below.size]
}

// The entries of a list, which has to be numbered from `first` without a gap.
pub fn entries(lines: [Text], first: Int = 1) -> List<Text> {
  var found = List<Text>()
  for line in lines {
    if line.starts_with("     ") {
      found[found.size - 1] += " {line.trim()}"
    } else {
      entry = line.trim().strip_prefix("{first + found.size}. ") else panic("misnumbered: {line}")
      found.push("{entry}")
    }
  }

  found
}

pub fn clues_on(lines: [Text]) -> List<Clue> {
  entries(section(lines, "THE CLUES") else panic("no clues")).map(words => clue_in(words))
}

fn step_in(words: Str, flashes: Int, clues: [Clue]) -> Step {
  if blanks(words, "Clue _ is _'s lie.") is some([digits, guest]) {
    number = digits.to_int() else panic("no number")
    :sighting(statement) = clues[number - 1] else panic("no statement")
    expect statement.witness == guest_called(guest)
    :call(Call { number, statement })
  } else if blanks(words, "_ takes the _.") is some([guest, thing]) {
    :pick_up(guest_called(guest), thing_called(thing))
  } else if blanks(words, "_ leaves the _.") is some([guest, thing]) {
    :leave(guest_called(guest), thing_called(thing))
  } else if blanks(words, "_ _ _ into the _.") is some([title, name, _, room]) {
    :go(guest_called("{title} {name}"), room_called(room))
  } else {
    if blanks(words, "Lightning! The _ flash.") is some([ordinal]) {
      expect time_called("At the {ordinal} flash") == flashes + 1
    } else {
      expect words == if flashes == 4 { "The lights come on." } else { "One flash too many." }
      expect flashes >= 4
    }

    :flash
  }
}

// Reads the answer to `story`: the steps that are told, and those that are set aside.
pub fn story_on(lines: [Text], clues: [Clue]) -> (List<Step>, List<Step>) {
  told = entries(section(lines, "YOUR STORY SO FAR") else [])
  var steps = List<Step>()
  for words in told + entries(section(lines, "SET ASIDE") else [], told.size + 1) {
    steps.push(step_in(words, steps.count(step => step == :flash), clues))
  }

  (steps[..told.size], steps[told.size..])
}

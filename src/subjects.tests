import random { Rng }
import ./evening { pick }
import ./samples { open_case }

// Guests who are named.

test "a guest who is named before 'then' is the only one to move" {
  var game = case_seven()
  reply = game.hear("The Duchess goes to the library. The Colonel then goes to the study.")
  expect not reply.contains("step back")
  expect game.telling.steps() == [:go(:duchess, :library), :go(:colonel, :study)]
  expect game.hear("The Vicar, quietly, goes to the gallery.")
    == "3. You slide the vinegar over to the cheese board. The Vicar tiptoes into the gallery. "
      + "[Step 4 comes next, in the dark before the first flash.]"
}

test "a guest who is named after 'takes the key and' isn't something else that's taken" {
  var game = case_seven()
  _ = game.respond("The Colonel goes to the study.")
  _ = game.respond("He takes the key and the Vicar and Miss Vane go to the study.")
  expect game.telling.steps()[1..]
    == [:pick_up(:colonel, :key), :go(:vicar, :study), :go(:actress, :study)]
}

test "a guest who is only spoken to, or spoken of, doesn't move" {
  (line, clause) = each(
    ("Duchess, Miss Vane goes to the library.", "miss vane goes to the library"),
    ("All but the Duchess go to the library.", "all but the duchess go to the library"),
    ("Flash. The Colonel drops the key and it slides into the hall.", "it slides into the hall"),
  )

  var game = key_in_hand()
  game.expect_unfollowed(line, clause)
}

// None of these is anybody's name, though some are half of one.
const strangers = "glass duches candlestick pot bowl dish board lump ring cellar jelly doily"

test "whatever is put for a guest's name, nobody else acts in its place" {
  word = each(strangers.words().list())
  var start = key_in_hand()
  _ = start.respond("Flash. The Colonel stays.")
  for name in ["{word}", "the {word}", "the old {word}", "her {word}"] {
    for sentence in [
      "NAME goes to the kitchen",
      "NAME then goes to the kitchen",
      "NAME, quietly, drops the key",
      "NAME takes the key",
      "NAME waits",
      "NAME and the vinegar go to the hall",
      "the vinegar and NAME go to the hall",
      "move NAME to the kitchen",
      "now slide NAME back over to the bread basket",
      "move NAME from the study into the kitchen",
      "the Vicar waits, then move NAME to the hall",
    ] {
      var game = copy start
      line = sentence.replace("NAME", name)
      expect (line, game.hear(line).contains("quite follow"), game == start) == (line, true, true)
    }
  }
}

test "unknown words may still be on the way of a guest who's named, or who 'slides'" {
  var game = case_seven()
  _ = game.respond(
    each("Slide the salt like a cat to the study", "The salt waits, slides like a cat to the study")
  )

  expect game.telling.steps() == [:go(:colonel, :study)]
}

// "He", "she" and no subject.

test "he and she are the last man and woman to have done anything" {
  var game = laid_table()
  _ = game.respond("the colonel and the duchess go to the library")
  _ = game.respond("he takes the key, flash")
  _ = game.respond("she goes to the hall")
  expect game.telling.steps()[2..] == [:pick_up(:colonel, :key), :flash, :go(:duchess, :hall)]
}

test "'he' is the man who was just said to wait, and not one who moved before that" {
  var game = key_in_hand()
  _ = game.respond("Flash.")
  _ = game.respond(
    each(
      "The Colonel waits, then he goes to the hall.",
      "The sugar is the Colonel and goes to the hall.",
    )
  )
  expect game.telling.steps()[4..] == [:go(:colonel, :hall)]
}

test "after any clause about a guest, a pronoun or no subject means that guest" {
  (guest, other) = (each(Guest.all), each(Guest.all))
  (pronoun, own) = if guest.figure == :man { ("he", "his") } else { ("she", "her") }
  var case = open_case()
  case.opening.rooms = [:hall; 4]
  case.opening.key = :pocket(guest)
  case.house.cabinet = if guest == other { :study } else { :hall }

  var start = Game(case)
  _ = start.respond("lay the table")
  _ = start.respond("{other.title} goes to the study")
  here = start.telling.scene.room_of(guest).title

  predicates = "waits|is in the {here}|unlocks the cabinet|is the sugar|hides the key in {own} hat"
  for predicate in predicates.split('|') {
    for subject in [pronoun, ""] {
      for joint in [" and ", ". ", "\n"] {
        sequel = "{subject} puts the key in {own} pocket and drops it"
        lines = "{guest.title} {predicate}{joint}{sequel}"
        var game = copy start
        for line in lines.lines() { _ = game.respond(line) }
        expect (lines, game.telling.steps()[1..]) == (lines, [Step.leave(guest, :key)][..])
      }
    }
  }
}

test "'he', 'she' or no subject is the guest whose step was just refused" {
  var game = case_seven()
  _ = game.hear_all([
    "The Vicar stays. The Duchess stays.",
    "The Colonel goes to the gallery. The Vicar goes to the study.",
    "The Vicar looks about.",
    "He goes to the study.",
    "Miss Vane is in the hall.",
    "She goes to the library.",
    "The Vicar takes the key.",
    "Goes to the study and takes the key.",
  ])
  expect game.telling.steps()
    == [:go(:colonel, :study), :go(:actress, :library), :go(:vicar, :study), :pick_up(:vicar, :key)]
}

test "in 'the Vicar and he', he isn't the Vicar" {
  var game = case_seven()
  _ = game.hear_all([
    "The Colonel stays. The Duchess stays.",
    "The Vicar and he go to the study.",
    "Miss Vane and she go to the library.",
  ])
  expect game.telling.steps() == [
    :go(:vicar, :study),
    :go(:colonel, :study),
    :go(:actress, :library),
    :go(:duchess, :library),
  ]
}

test "after a call, even one that's refused, a pronoun or no subject means its guest" {
  (number, guest, pronoun) = each((6, Guest.vicar, "he"), (7, Guest.actress, "she"))
  (subject, joint) = (each(pronoun, ""), each(" and ", ". ", "\n"))
  var game = table_with_liar()
  if joint == "\n" {
    _ = game.respond(each("clue 8 is a lie", "clue {number} is a lie", "story"))
  }

  lines = "The Duchess waits. The Colonel waits. Clue {number} is a lie{joint}{subject} waits"
  expect game.hear_all(lines.lines()).contains("{capitalized(guest.title)} stays put.")
}

test "after 'move' or 'slide', 'him' is 'he', 'her' is 'she' and nobody is the last guest" {
  var start = case_seven()
  _ = start.respond(
    each("", "The Colonel stays. The Duchess stays.", "Miss Vane and the Vicar wait")
  )
  for verb in ["move", "slide", "now quietly move"] {
    for (object, subject) in [("him", "he"), ("her", "she"), ("", "")] {
      for way in [
        "to the study",
        "now to the study",
        "back over to the wretched butter dish",
        "at once into her study",
        "through the door to the study",
        "out of the kitchen into the study",
        "from the flour bin to the study",
      ] {
        var game = copy start, expected = copy start
        line = "{verb} {object} {way} and waits"
        expect (line, game.hear(line)) == (line, expected.hear("{subject} goes {way} and waits"))
        expect game == expected
      }
    }
  }
}

// Whom "he", "she" and no subject mean, by the rules in NOTES.md.
data Meant { he: Guest? = none, she: Guest? = none, last: Guest? = none }

fn Meant.guest(self, subject: Str) -> Guest? {
  match subject {
    "he" => @he
    "she" => @she
    "" => @last
    else => Guest.from_name(subject)
  }
}

fn Meant.note(edit self, guest: Guest) {
  @last = guest
  if guest is :colonel | :vicar { @he = guest } else { @she = guest }
}

// A second game, which is told one clause at a time, and always by the guest's own name.
data Twin { game: Game, meant: Meant = Meant {}, before_each_step: List<Meant> = [] }

// One deed, and all who share its verb.
data Said { subjects: List<Text>, predicate: Text }

fn Said.text(self) -> Text { "{@subjects.join(" and ")} {@predicate}" }

// Returns whether the rest of the line happens.
fn Twin.tell(edit self, said: Said) -> Bool {
  for meant in said.subjects.map(subject => @meant.guest(subject)) {
    guest = meant else return false
    reply = @game.hear("{guest.title} {said.predicate}")
    @before_each_step.grow_to(@game.telling.beats.size, @meant)
    @meant.note(guest)
    if reply.contains("step back") or reply.contains("The butler") { return false }
  }

  true
}

fn Twin.back(edit self) {
  _ = @game.respond("back")
  if @before_each_step.pop() is some(earlier) { @meant = earlier }
}

// Many of these draw an objection, or a question from the butler.
fn any_deed(edit rng: Rng) -> Said {
  var subjects: List<Text> = ["colonel", "vicar", "duchess", "actress", "he", "she"]
  rng.shuffle(edit subjects)
  subjects.truncate(rng.between(0, 3))

  room = pick(edit rng, Room.all).title
  predicate = any_of(
    edit rng,
    "goes to the {room}|enters the {room}|waits|waits in the {room}|takes the key|drops the key"
      + "|unlocks the cabinet|goes to the sugar",
  )

  Said { subjects: if subjects.is_empty() { [""] } else { subjects }, predicate }
}

test "whatever is said, refused or backed up over, the guest who acts is the one who was meant" {
  var rng = random.new(each(1..=40)), game = laid_table(), twin = Twin { game: laid_table() }
  for _ in 0..60 {
    deeds = List.filled_by(rng.between(1, 3), _ => any_deed(edit rng))
    line = deeds.map(said => said.text()).join(". ")
    match rng.below(8) {
      0 => {
        _ = game.respond("back")
        twin.back()
      }
      1 => _ = game.respond("{line}. The Vicar sings.")
      2 => _ = game.respond("retell 1 {line}. The Vicar drops the ruby.")
      else => {
        _ = game.respond(line)
        _ = deeds.all(said => twin.tell(said))
      }
    }

    expect (line, game.telling.steps()) == (line, twin.game.telling.steps())
    for subject in ["he", "she", ""] {
      var asked = copy game
      answer = twin.meant.guest(subject).map(guest => capitalized(guest.title)) else "Who does"
      expect (line, subject, asked.hear("{subject} waits").contains(answer))
        == (line, subject, true)
    }
  }
}

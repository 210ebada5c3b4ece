import random { Rng }
import ./evening { pick }
import ./model
import ./mystery
import ./protests { Attempt }
import ./readback
import ./samples { call_of, colonel_did_it, dealt, lying_case, open_case }

// The reply to a line, without its line breaks.
fn Game.hear(edit self, line: Str) -> Text { readback.unwrapped(@respond(line).lines) }

// Says each line in turn, and returns the reply to the last.
fn Game.hear_all(edit self, lines: [Str]) -> Text {
  var reply = ""
  for line in lines { reply = @hear(line) }
  reply
}

fn butler_says(remark: Str) -> Text { "The butler bends to your ear. \"{remark}\"" }

// Expects the butler to quote the clause, and none of the line to happen.
fn Game.expect_unfollowed(edit self, line: Str, clause: Str) {
  before = copy self
  expect @hear(line) == butler_says("I didn't quite follow '{clause}'. You may say 'help'.")
  expect self == before
}

fn laid_table() -> Game {
  var game = Game(open_case())
  _ = game.respond("Lay the table.")
  game
}

const speech_for_the_colonel = [
  "The salt goes to the gravy boat and takes the teaspoon. Flash!",
  "the salt and the mustard go to the tureen, flash",
  "salt to butter dish",
  "He unlocks the cabinet, takes the olive and drops the teaspoon",
]

// Nine steps in, with only the last three flashes to come.
fn nearly_done() -> Game {
  var game = laid_table()
  for line in speech_for_the_colonel { _ = game.respond(line) }
  game
}

fn case_seven() -> Game {
  var game = Game(mystery.generate(7).case)
  _ = game.respond("lay the table")
  game
}

// Case 7, three steps in. The Colonel is in the study with the key, and a flash may come next.
fn key_in_hand() -> Game {
  var game = case_seven()
  _ = game.respond(
    "The Colonel goes to the study and takes the key. The Vicar goes to the gallery."
  )
  game
}

// The Colonel is in the room, with the key in his pocket and the jewel at his feet.
fn colonel_in(room: Room) -> Game {
  var case = Case { ..open_case(), clues: [] }
  case.opening.rooms[Int(Guest.colonel)] = room
  case.opening.key = :pocket(:colonel)
  case.opening.jewel = :lying(room)

  var game = Game(case)
  _ = game.hear_all(["lay the table", "the colonel waits"])
  game
}

// Clue 6 is the Vicar's, 7 is Miss Vane's, and 8 and 9 are the Colonel's.
fn table_with_liar() -> Game {
  var game = Game(lying_case())
  _ = game.respond("lay the table")
  game
}

// Does what the butler suggests until somebody confesses.
fn Game.follow_hints(edit self) {
  _ = @respond("lay the table")
  for _ in 0..40 {
    if @is_over { return }

    advice = @hear("hint")
    expect not @hear(advice.split('\'').get(1) else panic("no advice")).contains("step back")
  }

  panic("the hints go round in circles")
}

fn any_of(edit rng: Rng, choices: Str) -> Text {
  pick(edit rng, choices.split('|').map(choice => "{choice}"))
}

fn Game.either_name(self, edit rng: Rng, role: Role) -> Text {
  title = @casting.title(@casting.item_for(role) else panic("the table is laid"))
  any_of(edit rng, "{role_name(role)}|the {title}|the wretched old {title}")
}

// Puts the next step in some of the words that README.md says are understood.
fn Game.in_any_words(self, edit rng: Rng, step: Step) -> Text {
  guest = step.actor() else {
    time = @telling.scene.time + 1
    if time == scene.lights_on { return any_of(edit rng, "flash|the lights come on") }

    flash = any_of(
      edit rng,
      "flash|Lightning lights up the house|flash {time}|the {evidence.ordinals[time - 1]} flash",
    )

    return flash + any_of(edit rng, "|. After the flash|. After the lightning")
  }

  who = @either_name(edit rng, :guest(guest))
  subject = who + any_of(edit rng, "| quietly| then| at once|, meanwhile,")
  here = @either_name(edit rng, :room(@telling.scene.room_of(guest)))
  own = if guest.figure == :man { "his" } else { "her" }
  any_of(edit rng, match step {
    :go(_, room) => {
      there = @either_name(edit rng, :room(room))
      verb = any_of(edit rng, "goes|crept|slips|slunk|heads|came|crosses|steps|wandered")
      "{subject} {verb} to {there}|{subject} {verb} from {here} into {there}|{who} back to {there}"
        + "|{subject} enters {there}|{subject} {verb} like a cat into {there} unseen"
        + "|move {who} to {there}"
    }
    :pick_up(_, thing) => {
      what = @either_name(edit rng, :thing(thing))
      verb = any_of(edit rng, "puts|hid|stashes|drops|slips|left")
      "{subject} takes {what}|{subject} {verb} {what} into {own} sleeve"
        + "|{subject} picked up {what} and {verb} it in {own} pocket"
    }
    :leave(_, thing) => {
      what = @either_name(edit rng, :thing(thing))
      hidden = evidence.hiding_place(:jewel, @telling.scene.room_of(guest))
      ending = any_of(edit rng, "|down|there|behind in {here}|on the floor|{hidden}")
      "{subject} {any_of(edit rng, "drops|puts down|hid|stashes|leaves")} {what} {ending}"
    }
    :call(call) => "Clue {call.number} is a lie|but clue {call.number} was clearly a lie"
    :flash => panic("a flash has no actor")
  })
}

// Random text almost never holds a word that the game knows, so little of speech.stet sees it.
const known_words =
  "the the a his her he she it and and then , , . ? but next no doubt salt pepper "
    + "olive spoon tureen sugar colonel vicar study hall key cabinet goes move slips takes pockets "
    + "puts leaves waits unlocks is as to into in at from of for with door s down back pocket hold "
    + "flash flashes lightning lights after before during that third bright on off quietly 1 3 "
    + "retell strike skip go step"

test "a whole speech ends in a confession" {
  var game = laid_table()
  for line in speech_for_the_colonel { _ = game.respond(line) }
  expect not game.is_over

  expect game.hear("the lights come on, flash").ends_with("THE SALT DID IT.")
  expect game.is_over and game.telling.steps() == colonel_did_it
}

test "a step is acted out on the table and in the house" {
  var game = Game(open_case())
  expect game.hear("cast the salt as the colonel and the gravy boat as the library")
    == "The salt is Colonel Blunt. The gravy boat is the library."
  expect game.hear(each("salt goes to gravy boat", "the colonel goes to the library"))
    == "1. You slide the salt over to the gravy boat. Colonel Blunt blunders into the library. "
      + "[Step 2 comes next, in the dark before the first flash.]"
}

test "an interruption stops the line there" {
  var game = laid_table()
  reply = game.hear("salt to gravy boat, pepper to cheese board, vinegar to butter dish")
  expect reply.contains("Clue 4. A cobweb") and reply.contains("You take that step back.")
  expect game.telling.steps() == [:go(:colonel, :library)]
}

test "the guests object to just what's impossible or against a clue that was shown, and say which" {
  number = each(1..=20)
  mystery.Mystery { case, truth } = dealt(number, has_liar: each(false, true))
  var game = Game(case), rng = random.new(number)
  shown = Case { ..case, clues: readback.clues_on(game.opening(number).lines) }
  steps = model.every_step() + model.every_call(shown)
  _ = game.respond("lay the table")

  // Tries every step, at each point of the true story and after a step that strays from it.
  for next in truth.steps() {
    var astray = copy game
    allowed = steps.filter(step => {
      step != :flash and model.after_all(shown, game.telling.steps() + [step]) is not none
    })

    if rng.choice(allowed) is some(step) { _ = astray.respond(staging.as_spoken(step)) }

    for start in [copy game, astray] {
      for step in steps {
        // The butler stops it.
        if step is :call(call) and start.telling.call() == call { continue }

        var tried = copy start
        page = tried.respond(staging.as_spoken(step))
        Attempt { case: shown, story: start.telling.steps(), step }.expect_fair(page.lines)

        // A step that's refused changes nothing but whom "he" and "she" mean.
        tried.mentions = start.mentions
        expect (tried == start) == not protests.protests_on(page.lines).is_empty()
      }
    }

    _ = game.respond(staging.as_spoken(next))
  }
}

test "casting an item again changes what it means from then on, and not before" {
  var game = laid_table()
  _ = game.respond("salt to gravy boat")
  expect game.hear("salt is the duchess")
    == "The salt is the Duchess, and is no longer Colonel Blunt. "
      + "The pepper pot goes back to being itself."

  _ = game.respond("salt to gravy boat")
  expect game.telling.steps() == [:go(:colonel, :library), :go(:duchess, :library)]
  expect game.hear("colonel takes key").contains("Nothing on the table stands for Colonel Blunt.")
}

const one_long_word = "a".repeat(77)

test "the butler asks about what isn't clear, and nothing happens" {
  (line, remark) = each(
    ("sugar goes to the tureen", "The sugar lump doesn't stand for anything yet."),
    (
      "gravy boat goes to the tureen",
      "The gravy boat is the library at present, which is hardly a guest.",
    ),
    ("salt goes to the vicar", "The Vicar is hardly a room."),
    ("salt takes the hall", "The hall is hardly a thing to carry about."),
    (one_long_word[..], "I didn't quite follow that. You may say 'help'."),
    ("he goes to the study", "Who does, if I may ask?"),
    (
      "salt goes from the gallery to the study",
      "As you've told it so far, Colonel Blunt is in the hall.",
    ),
    ("salt to study, salt sings", "I didn't quite follow 'salt sings'. You may say 'help'."),
  )

  var game = laid_table()
  expect game.hear(line) == butler_says(remark)
  expect game.telling.beats.is_empty()
}

type Few = Int where 1 <= it <= 6

type Move =
  | say(Step)
  | cast(Tableware, Role)
  | back(Few)
  | retell(Few, Step)
  | strike(Few)
  | go_on
  | skip
  | story
  | lights
  | gibberish(Text)

test "whatever the player does, the lines fit and the case can still be won" (moves: List<Move>) {
  var game = nearly_done()
  for move in moves {
    if game.is_over { return }

    page = game.respond(match move {
      :say(step) => staging.as_spoken(step)
      :cast(item, role) => "{item.title} is {role_name(role)}"
      :back(count) => "back {count}"
      :retell(number, step) => "retell {number} {staging.as_spoken(step)}"
      :strike(number) => "strike {number}"
      :go_on => "go on"
      :skip => "skip"
      :story => "story"
      :lights => "lights"
      :gibberish(text) => text
    })

    expect page.lines.all(line => line.size <= 79 and line.bytes.all(byte => ' ' <= byte <= '~'))
    expect Telling.of(open_case(), game.telling.steps()) == game.telling
  }

  game.follow_hints()
}

test "a thief who pockets the ruby still has it, and confesses" {
  var game = key_in_hand()
  _ = game.respond("Flash. The Colonel goes to the kitchen. The Vicar goes to the hall. Flash.")
  _ = game.respond("The Vicar and Miss Vane go to the study. Flash.")
  _ = game.respond("The Duchess goes to the study. Flash.")
  page = game.respond(
    "The Colonel goes to the library, takes the ruby and puts it in his pocket. "
      + "He drops the key on the floor."
  )
  expect page.lines[2..5] == [
    " 14. You balance the olive on the salt. Colonel Blunt takes the jewel.",
    "     Colonel Blunt keeps the jewel.",
    " 15. You tip the teaspoon off the salt. Colonel Blunt leaves the key.",
  ]

  _ = game.respond("The Duchess goes to the kitchen, Miss Vane goes to the conservatory")
  _ = game.respond("the Vicar goes to the hall")
  expect game.hear("The lights come on.").ends_with("THE SALT DID IT.")
}

test "pocketing a thing that isn't in hand is taking it" {
  var game = case_seven()
  _ = game.respond("The Colonel goes to the study and slips the key into his pocket.")
  expect game.hear("He hides the key inside his waistcoat.") == "Colonel Blunt keeps the key."
  expect game.hear("The Duchess puts the key in her handbag.").contains("I can't pick that up.")
  expect game.telling.steps() == [:go(:colonel, :study), :pick_up(:colonel, :key)]
}

test "the key is only left when the player says so" {
  var game = key_in_hand()
  game.expect_unfollowed(
    "The Duchess goes to the library. The Colonel puts the key in the lock.",
    "the colonel puts the key in the lock",
  )
  game.expect_unfollowed("The Colonel leaves with the key.", "the colonel leaves with the key")
  game.expect_unfollowed("The Colonel leaves the key alone.", "the colonel leaves the key alone")

  _ = game.respond("The Colonel puts the key down quietly, takes it and hides it in the inkwell.")
  _ = game.respond("He takes the key and leaves it behind in the butter dish.")
  (taken, left) = (Step.pick_up(:colonel, :key), Step.leave(:colonel, :key))
  expect game.telling.steps()[3..] == [left, taken, left, taken, left]
}

test "whatever goes into a guest's own pocket is on them afterwards" {
  (guest, verb) = (each(Guest.all), each("puts", "hid", "stashes", "drops", "slipped", "leaves"))
  (own, others) = if guest.figure == :man { ("his", "her") } else { ("her", "his") }
  var case = open_case(), start = case.opening
  case.opening.key = :lying(start.room_of(guest))

  for place in ["in", "into", "inside", "back in"] {
    for pocket in ["pocket", "left boot", "jewel case", "napkin", "brolly"] {
      var game = Game(case)
      _ = game.respond("lay the table")
      clause = "the sugar {verb} the key {place} {others} {pocket}"
      game.expect_unfollowed("sugar is {guest.title}, {clause}", clause)

      _ = game.respond("{guest.title} {verb} the key {place} {own} {pocket}")
      expect game.hear("{verb} the teaspoon {place} {own} {pocket}")
        == "{capitalized(guest.title)} keeps the key."
      expect game.telling.steps() == [:pick_up(guest, :key)]
    }
  }
}

test "a pocket that names a room, or is somebody else's, isn't followed" {
  clause = each(
    "the colonel puts the key in his pocket in the study",
    "the colonel puts the key in his butter dish",
    "he puts the key in her pocket",
    "the salt puts the key in her pocket",
    "the colonel puts the key in his",
    "the colonel slips the key into the lock",
    "the colonel hides behind the key",
  )

  var game = key_in_hand()
  game.expect_unfollowed("The Duchess goes to the library, {clause}", clause)
  game.expect_unfollowed("The Duchess goes through the wall to the hall, {clause}", clause)
  game.expect_unfollowed("retell 3 {clause}", clause)
}

test "a pocket has to suit every guest who shares the verb" {
  var game = key_in_hand()
  game.expect_unfollowed(
    "The Duchess and the Colonel put the key in his pocket.",
    "the colonel put the key in his pocket",
  )
}

test "keeping a thing counts as doing something, until it's backed up over" {
  var game = key_in_hand()
  _ = game.respond("The Colonel puts the key in his pocket. Flash.")
  _ = game.respond("He goes to the kitchen.")
  expect game.telling.steps().last() == :go(:colonel, :kitchen)

  _ = game.respond("back to 3")
  _ = game.respond("go on")
  _ = game.respond("back to 4")
  _ = game.respond("skip all")
  expect game == key_in_hand()
}

test "looking isn't walking" {
  var game = case_seven()
  game.expect_unfollowed(
    "The Duchess looks into the library.",
    "the duchess looks into the library",
  )
  game.expect_unfollowed(
    "The Duchess cannot go to the library.",
    "the duchess cannot go to the library",
  )
  game.expect_unfollowed(
    "The salt points to the butter dish.",
    "the salt points to the butter dish",
  )

  _ = game.respond(
    "The Duchess glided into the library, the Colonel heads to the study and vinegar to cheese board."
  )
  expect game.telling.steps()
    == [:go(:duchess, :library), :go(:colonel, :study), :go(:vicar, :gallery)]
}

test "a correct account in any words that are understood ends in a confession" {
  number = each(1..=30)
  mystery.Mystery { case, truth } = dealt(number, has_liar: each(false, true))
  var rng = random.new(number)
  for _ in 0..5 {
    var game = Game(case), whole_speech = "", reply = ""
    _ = game.respond("lay the table")
    var all_at_once = copy game
    for at, step in truth.steps() {
      line = game.in_any_words(edit rng, step)
      whole_speech += "{line}. "
      reply = game.hear(line)
      expect (line, game.telling.steps()[..]) == (line, truth.steps()[..=at])
      expect not reply.contains("step back") and not reply.contains("The butler")
    }

    expect reply.ends_with("DID IT.") and game.telling.culprit() == truth.culprit()
    expect all_at_once.hear(whole_speech).ends_with("DID IT.") and all_at_once == game
  }
}

test "a correct account wins however its steps are joined, and whatever the items stand for" {
  number = each(1..=10)
  mystery.Mystery { case, truth } = dealt(number, has_liar: each(false, true))
  var rng = random.new(number), items = Casting().items()
  for joint in [",", ";", "!", ":", "and", "then", "while", ", and", "and then"] {
    var game = Game(case), clauses = List<Text>()
    rng.shuffle(edit items)
    for at, role in casting.all_roles() { game.casting.cast(items[at], role) }

    var all_at_once = copy game
    for step in truth.steps() {
      clauses.push(game.in_any_words(edit rng, step))
      _ = game.respond(staging.as_spoken(step))
    }

    reply = all_at_once.hear(clauses.join(" {joint} "))
    expect (joint, reply.ends_with("DID IT.")) == (joint, true)
    expect all_at_once.telling == truth
  }
}

test "nobody objects to pocketing what they've just taken" {
  var game = case_seven()
  reply = game.hear("The Colonel goes to the study, takes the key and pockets it.")
  expect reply.contains("Colonel Blunt keeps the key.") and not reply.contains("impossible")
}

test "'pockets it' is 'puts it in his pocket', whoever does it and wherever the thing is" {
  var start = laid_table()
  for step in colonel_did_it[..each(0..colonel_did_it.size)] {
    _ = start.respond(staging.as_spoken(step))
  }

  for guest in Guest.all {
    own = if guest.figure == :man { "his" } else { "her" }
    for thing in Thing.all {
      var expected = copy start
      reply = expected.hear("{guest.title} puts the {thing} in {own} pocket")
      for verb in ["pocket", "pockets", "pocketed"] {
        var game = copy start
        expect game.hear("{guest.title} {verb} the {thing}") == reply
        expect game == expected
      }
    }
  }
}

test "going to a room's door, or to the room next to it, isn't going in" {
  clause =
    each("the colonel heads for the study door", "the colonel goes into the room next to the study")

  var game = case_seven()
  game.expect_unfollowed(clause, clause)
}

test "what a guest never did, or failed to do, isn't acted out" {
  clause = each(
    "at no point did the colonel drop the key",
    "at no time does the duchess go to the library",
    "the vicar fails to take the key",
    "the colonel gets rid of the key",
  )

  var game = key_in_hand()
  game.expect_unfollowed(clause, clause)
}

test "a sentence about the story doesn't cast an item again" {
  clause = each(
    "the salt is entering the library",
    "the ruby was stolen by the salt",
    "the salt is behind the duchess",
  )

  var game = case_seven()
  game.expect_unfollowed("{clause}, and the salt goes to the study", clause)
}

test "half of a clause isn't acted out without the other half" {
  var game = case_seven()
  game.expect_unfollowed(
    "The Colonel goes to the study and takes the key but drops it.",
    "takes the key but drops it",
  )
}

test "'drops the key and the ruby into the hall' doesn't drop the key in the study" {
  var game = key_in_hand()
  game.expect_unfollowed(
    "The Colonel drops the key and the ruby into the hall.",
    "the ruby into the hall",
  )
}

test "no jumble of known words panics, or changes the game when it isn't followed" {
  var rng = random.new(each(1..=20))
  (start, words) = (nearly_done(), known_words.words().map(word => "{word}"))
  for _ in 0..500 {
    line = List.filled_by(rng.between(1, 7), _ => pick(edit rng, words)).join(" ")
    var game = copy start
    if game.hear(line).contains("quite follow") { expect (line, game == start) == (line, true) }
  }
}

test "asking whether a guest went doesn't move him" {
  var game = case_seven()
  game.expect_unfollowed("Did the Colonel go to the study?", "did the colonel go to the study?")
  game.expect_unfollowed(
    "The Vicar goes to the gallery. The Colonel goes to the study? Flash.",
    "the colonel goes to the study?",
  )
  expect game.hear("hint?").ends_with("Might I suggest 'Colonel Blunt goes to the study'?\"")
}

test "nothing in a line happens if any step or casting in it is a question" {
  number = each(1..=20)
  mystery.Mystery { case, truth } = dealt(number, has_liar: each(false, true))
  var game = Game(case), rng = random.new(number)
  _ = game.respond("lay the table")
  for step in truth.steps() {
    told = game.in_any_words(edit rng, step)
    for asked in [told[..], "the sugar is the Vicar", "the Vicar waits", "{told}, really"] {
      for mark in ["?", " ?", "??", "?!", "!?", "...?", ", then?"] {
        before = any_of(edit rng, "|The Duchess waits. |The napkin is the hall and |retell 1 ")
        if before.starts_with("retell") and game.telling.beats.is_empty() { continue }

        line = before + asked + mark + any_of(edit rng, "| The Duchess waits.")
        var tried = copy game
        reply = tried.hear(line)
        is_quoted = reply.contains("?'. You may say") or reply.contains("follow that.")
        expect (line, is_quoted, tried == game) == (line, true, true)
      }
    }

    _ = game.respond(told)
  }
}

test "a question mark makes no difference to a command, or to a line with no words" {
  command = each(
    "help|evidence|table|cast|lay the table|check|hint|story|back|back 2|back to step 4|go on|skip".split(
      '|'
    ).list() + ["skip all", "strike 5", "retell 5", "fetch a fork", "quit", "hint!", "!", "..."]
  )

  var expected = nearly_done()
  _ = expected.respond("back")
  var game = copy expected
  expect game.hear(each("{command}?", "{command} ??", "?{command}")) == expected.hear(command)
  expect game == expected
  if not game.is_over {
    expect game.hear("?").contains("I didn't quite follow that.")
  }
}

test "what's doubted, or only nearly done, doesn't happen" {
  var game = case_seven()
  game.expect_unfollowed(
    "I doubt the Colonel went to the study.",
    "i doubt the colonel went to the study",
  )

  _ = game.respond("No doubt the Colonel went to the study and quietly took the key.")
  game.expect_unfollowed("The Colonel nearly drops the key.", "the colonel nearly drops the key")
  game.expect_unfollowed(
    "The Duchess hardly goes to the library.",
    "the duchess hardly goes to the library",
  )
  expect game.telling.steps() == [:go(:colonel, :study), :pick_up(:colonel, :key)]
}

fn correction(remark: Str) -> Text { butler_says("As you've told it so far, {remark}.") }

test "the Duchess can't unlock the cabinet from the conservatory, or without the key" {
  var game = case_seven()
  expect game.hear("The Duchess unlocks the cabinet and goes to the library.")
    == correction("the Duchess is in the conservatory")

  _ = game.respond("The Duchess goes to the library.")
  expect game.hear("She opens the cabinet. The Vicar goes to the gallery.")
    == correction("the Duchess hasn't got the key")
  expect game.telling.steps() == [:go(:duchess, :library)]
}

test "the thief unlocks the cabinet once he's there with the key, and confesses" {
  var game = key_in_hand()
  expect game.hear_all([
    "Flash. The Colonel goes to the kitchen. The Vicar goes to the hall. Flash.",
    "The Vicar and Miss Vane go to the study. Flash. The Duchess goes to the study. Flash.",
    "The Colonel unlocks the cabinet.",
  ]) == correction("Colonel Blunt is in the kitchen")

  expect game.hear_all([
    "He goes to the library, unlocks the cabinet and pockets the ruby. He drops the key on the floor.",
    "The Duchess goes to the kitchen, Miss Vane goes to the conservatory and the Vicar goes to the hall.",
    "The lights come on.",
  ]).ends_with("THE SALT DID IT.")
}

// Each is marked with whether it's the cabinet that GUEST opens.
const ways_to_open = [
  ("GUEST unlocks the cabinet", true),
  ("GUEST quietly opened up the great glass cabinet", true),
  ("GUEST opens the jewel cabinet with the key", true),
  ("GUEST unlocks the cabinet's door", true),
  ("GUEST opens the door of the cabinet", true),
  ("GUEST opens the door to the cabinet", true),
  ("the cabinet is unlocked by GUEST", true),
  ("GUEST waits and the cabinet opens", true),
  ("GUEST unlocks", false),
  ("GUEST unlocks it", false),
  ("GUEST opens the door", false),
  ("GUEST opens the window behind the old cabinet", false),
  ("GUEST opens the door next to the cabinet", false),
  ("GUEST opens the box in front of the cabinet", false),
  ("GUEST unlocks the door with the cabinet key", false),
  ("beside the cabinet GUEST opens a window", false),
]

test "the cabinet opens for just a guest who's there with the key, and it's never a step" {
  (guest, room) = (each(Guest.all), each(Room.study, Room.hall))
  other: Guest = if guest == :vicar { :duchess } else { :vicar }
  var case = open_case()
  case.opening.rooms[Int(guest)] = room
  case.opening.key = each(scene.Spot.pocket(guest), :pocket(other), :lying(room))

  var start = Game(case)
  _ = start.respond("lay the table")
  _ = start.respond("{other.title} waits")
  for (way, is_cabinet) in ways_to_open {
    line = way.replace("GUEST", guest.title) + ", and the sugar is the hall"
    remark = if is_cabinet and room != case.house.cabinet {
      correction("{guest.title} is in the {room.title}")
    } else if is_cabinet and case.opening.key != :pocket(guest) {
      correction("{guest.title} hasn't got the key")
    } else {
      "(The cabinet is opened by taking the jewel.) The sugar lump is the hall. "
        + "The soup tureen goes back to being itself."
    }

    var game = copy start
    expect (line, game.hear(line).last_bytes(remark.size)) == (line, remark[..])
    expect game.telling == start.telling
  }
}

test "the Colonel can't reach the flour bin from the study, though he can the inkwell" {
  var game = key_in_hand()
  expect game.hear("The Colonel hides the key in the flour bin.")
    == correction("Colonel Blunt is in the study")

  _ = game.respond("He hides the key in the inkwell.")
  expect game.telling.steps()[3..] == [:leave(:colonel, :key)]
}

// Where the clues put each hiding place.
const hiding_places = [
  (Room.library, "behind", "a book of sermons"),
  (Room.study, "in", "the inkwell"),
  (Room.hall, "into", "the umbrella stand"),
  (Room.conservatory, "under", "an aspidistra"),
  (Room.gallery, "inside", "the suit of armour"),
  (Room.kitchen, "in", "the flour bin"),
]

test "a hiding place draws the same reply as its room, from every room" {
  (here, (room, preposition, place)) = (each(Room.all), each(hiding_places))
  start = colonel_in(here)
  next_door = start.telling.case.house.next_to(here).first() else panic("no door")
  (by_place, by_room) = ("{preposition} {place}", "in the {room.title}")
  for (line, plainly) in [
    ("hides the key {by_place}", "hides the key {by_room}"),
    ("drops the ruby {by_place}", "drops the ruby {by_room}"),
    ("puts the key down {by_place} on the floor", "puts the key down {by_room}"),
    ("leaves the key in the {here.title} {by_place}", "leaves the key {by_room}"),
    ("leaves the key {by_room} {by_place}", "leaves the key {by_room}"),
    ("{by_place} he hides the key", "hides the key {by_room}"),
    ("takes the ruby from {place}", "takes the ruby {by_room}"),
    ("pockets the ruby from {by_place}", "pockets the ruby {by_room}"),
    ("waits {by_place}", "waits {by_room}"),
    (
      "slips out of {place} into the {next_door.title}",
      "goes from the {room.title} to the {next_door.title}",
    ),
    ("hides the key on the floor", "hides the key in the {here.title}"),
    (
      "creeps from {by_place} to the {next_door.title}",
      "goes from the {room.title} to the {next_door.title}",
    ),
  ] {
    var game = copy start, expected = copy start
    expect (line, game.hear(line)) == (line, expected.hear(plainly))
    expect game == expected
  }
}

test "a hiding place is no pocket, but a guest may go into its room to use it" {
  (room, preposition, place) = each(hiding_places)
  var game = colonel_in(samples.manor().next_to(room)[0])
  expect game.hear("puts the key in his pocket {preposition} {place}").contains("quite follow")

  _ = game.respond("goes into the {room.title} by {place} and hides the key {preposition} {place}")
  expect game.telling.steps() == [:go(:colonel, room), :leave(:colonel, :key)]
}

test "after a call, a pocket has to suit its guest, and 'and the ruby' adds to nothing" {
  var game = table_with_liar()
  lead = each("", "The Duchess waits. ")
  game.expect_unfollowed(
    "{lead}Clue 8 is a lie, puts the key in her bag",
    "puts the key in her bag",
  )
  game.expect_unfollowed(
    "Salt takes key, clue 8 is a lie and ruby",
    "salt takes key , clue 8 is a lie and ruby",
  )

  _ = game.respond("{lead}Clue 8 is a lie, goes to the library and puts the key in his pocket")
  expect game.telling.steps() == [call_of(8)] + colonel_did_it[..2]
}

// Each is marked with whether it stays inside a room that the guest is in.
const ways_about_a_room = [
  ("crosses", true),
  ("crossed back over", true),
  ("wanders", true),
  ("walked all over", true),
  ("tiptoes across", true),
  ("goes straight along", true),
  ("creeps quietly down", true),
  ("runs back up", true),
  ("slips through", true),
  ("goes in", true),
  ("wanders about in", true),
  ("strolls around inside", true),
  ("enters", false),
  ("entered through", false),
  ("goes to", false),
  ("crosses to", false),
  ("goes across to", false),
  ("creeps down into", false),
  ("goes in to", false),
  ("goes through to", false),
  ("heads for", false),
  ("heads up toward", false),
]

test "walking about a guest's own room is staying, and about any other is going there" {
  (here, room) = (each(Room.all), each(Room.all))
  start = colonel_in(here)
  for (way, is_inside) in ways_about_a_room {
    plainly = if is_inside and room == here { "stays" } else { "goes to the {room.title}" }
    for subject in ["the Vicar waits, the Colonel", "he", ""] {
      var game = copy start, expected = copy start
      line = "{subject} {way} the {room.title} and takes the ruby"
      expect (line, game.hear(line))
        == (line, expected.hear("{subject} {plainly} and takes the ruby"))
      expect game == expected
    }
  }
}

test "of guests who cross a room together, only those who are elsewhere go in" {
  var game = case_seven()
  _ = game.respond("The Colonel goes to the study.")
  expect game.hear("The Vicar and the Colonel cross the study. Move him down the butter dish.")
    .contains("tiptoes into the study. Colonel Blunt stays put. Colonel Blunt stays put.")
  expect game.hear("He goes through the study's door.").contains("I'm in it already")
}

// Each has what it should come to. OWN is the guest's "his" or "her", and OTHER is the other one.
const ways_to_take_out = [
  ("GUEST takes the key out", "pockets the key"),
  ("GUEST gets the teaspoon back out again", "pockets the key"),
  ("GUEST takes the key out with a flourish", "pockets the key"),
  ("GUEST takes out the key", "pockets the key"),
  ("GUEST took out OWN key", "pockets the key"),
  ("GUEST takes the key from OWN pocket", "pockets the key"),
  ("GUEST snatches the key out of OWN left boot", "pockets the key"),
  ("GUEST picks the key out from OWN inside coat pocket", "pockets the key"),
  ("GUEST takes the key from deep inside OWN coat", "pockets the key"),
  ("GUEST takes the key from OWN jewel case", "pockets the key"),
  ("GUEST grabs the key from OWN napkin", "pockets the key"),
  ("out of OWN pocket GUEST takes the key", "pockets the key"),
  ("GUEST reaches into OWN pocket to take the key", "pockets the key"),
  ("GUEST takes the key from OWN pocket in the hall", "pockets the key in the hall"),
  ("GUEST takes the key out in the study", "pockets the key in the study"),
  ("GUEST takes the key from OTHER pocket", "takes the key"),
  ("GUEST takes the key out of OTHER hat", "takes the key"),
  ("GUEST takes the key from OWN", "takes the key"),
  ("GUEST takes OWN key", "takes the key"),
  ("GUEST takes the key out of the drawer", "takes the key"),
  ("GUEST takes the key out from the drawer of OWN desk", "takes the key"),
  ("GUEST takes the key from the floor with OWN hand", "takes the key"),
  ("GUEST takes the key out of the hall", "takes the key in the hall"),
  ("GUEST takes the key from OWN hall", "takes the key in the hall"),
  ("GUEST takes the key out of OWN soup tureen", "takes the key in the hall"),
  ("GUEST takes the key from OWN umbrella stand", "takes the key in the hall"),
]

test "taking a thing out is pocketing it, just when it's from the guest's own person" {
  guest = each(Guest.all)
  other: Guest = if guest == :vicar { :duchess } else { :vicar }
  (own, others) = if guest.figure == :man { ("his", "her") } else { ("her", "his") }
  var case = open_case()
  case.opening.rooms = [:hall; 4]
  case.opening.key = each(scene.Spot.pocket(guest), :pocket(other), :lying(:hall), :lying(:study))

  var start = Game(case)
  _ = start.respond("lay the table")
  for (way, plainly) in ways_to_take_out {
    var game = copy start, expected = copy start
    line = way.replace("GUEST", guest.title).replace("OWN", own).replace("OTHER", others)
    expect (line, game.hear("{line} and drops it"))
      == (line, expected.hear("{guest.title} {plainly} and drops it"))
    expect game == expected
  }
}

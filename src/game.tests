// Tests of the game as a whole. The helpers at the top are shared with the tests of its parts.
import random { Rng }
import ./evening { pick }
import ./model
import ./mystery
import ./protests { Attempt }
import ./readback
import ./samples { colonel_did_it, dealt, lying_case, open_case }

// The reply to a line, without its line breaks.
fn Game.hear(edit self, line: Str) -> Text { readback.unwrapped(@respond(line).lines) }

// Says each line in turn, and returns the reply to the last.
fn Game.hear_all(edit self, lines: [Str]) -> Text {
  var reply = ""
  for line in lines { reply = @hear(line) }
  reply
}

fn butler_says(remark: Str) -> Text { "The butler bends to your ear. \"{remark}\"" }

// Expects the butler to quote the clause, and none of the line to happen.
fn Game.expect_unfollowed(edit self, line: Str, clause: Str) {
  before = copy self
  expect @hear(line) == butler_says("I didn't quite follow '{clause}'. You may say 'help'.")
  expect self == before
}

fn laid_table() -> Game {
  var game = Game(open_case())
  _ = game.respond("Lay the table.")
  game
}

const speech_for_the_colonel = [
  "The salt goes to the gravy boat and takes the teaspoon. Flash!",
  "the salt and the mustard go to the tureen, flash",
  "salt to butter dish",
  "He unlocks the cabinet, takes the olive and drops the teaspoon",
]

// Nine steps in, with only the last three flashes to come.
fn nearly_done() -> Game {
  var game = laid_table()
  for line in speech_for_the_colonel { _ = game.respond(line) }
  game
}

fn case_seven() -> Game {
  var game = Game(mystery.generate(7).case)
  _ = game.respond("lay the table")
  game
}

// Case 7, three steps in. The Colonel is in the study with the key, and a flash may come next.
fn key_in_hand() -> Game {
  var game = case_seven()
  _ = game.respond(
    "The Colonel goes to the study and takes the key. The Vicar goes to the gallery."
  )
  game
}

// The Colonel is in the room, with the key in his pocket and the jewel at his feet.
fn colonel_in(room: Room) -> Game {
  var case = Case { ..open_case(), clues: [] }
  case.opening.rooms[Int(Guest.colonel)] = room
  case.opening.key = :pocket(:colonel)
  case.opening.jewel = :lying(room)

  var game = Game(case)
  _ = game.hear_all(["lay the table", "the colonel waits"])
  game
}

// Clue 6 is the Vicar's, 7 is Miss Vane's, and 8 and 9 are the Colonel's.
fn table_with_liar() -> Game {
  var game = Game(lying_case())
  _ = game.respond("lay the table")
  game
}

// Does what the butler suggests until somebody confesses.
fn Game.follow_hints(edit self) {
  _ = @respond("lay the table")
  for _ in 0..40 {
    if @is_over { return }

    advice = @hear("hint")
    expect not @hear(advice.split('\'').get(1) else panic("no advice")).contains("step back")
  }

  panic("the hints go round in circles")
}

fn any_of(edit rng: Rng, choices: Str) -> Text {
  pick(edit rng, choices.split('|').map(choice => "{choice}"))
}

fn Game.either_name(self, edit rng: Rng, role: Role) -> Text {
  title = @casting.title(@casting.item_for(role) else panic("the table is laid"))
  any_of(edit rng, "{role_name(role)}|the {title}|the wretched old {title}")
}

// Puts the next step in some of the words that README.md says are understood.
fn Game.in_any_words(self, edit rng: Rng, step: Step) -> Text {
  guest = step.actor() else {
    time = @telling.scene.time + 1
    if time == scene.lights_on { return any_of(edit rng, "flash|the lights come on") }

    flash = any_of(
      edit rng,
      "flash|Lightning lights up the house|flash {time}|the {evidence.ordinals[time - 1]} flash",
    )

    return flash + any_of(edit rng, "|. After the flash|. After the lightning")
  }

  who = @either_name(edit rng, :guest(guest))
  subject = who + any_of(edit rng, "| quietly| then| at once|, meanwhile,")
  here = @either_name(edit rng, :room(@telling.scene.room_of(guest)))
  own = if guest.figure == :man { "his" } else { "her" }
  any_of(edit rng, match step {
    :go(_, room) => {
      there = @either_name(edit rng, :room(room))
      verb = any_of(edit rng, "goes|crept|slips|slunk|heads|came|crosses|steps|wandered")
      "{subject} {verb} to {there}|{subject} {verb} from {here} into {there}|{who} back to {there}"
        + "|{subject} enters {there}|{subject} {verb} like a cat into {there} unseen"
        + "|move {who} to {there}"
    }
    :pick_up(_, thing) => {
      what = @either_name(edit rng, :thing(thing))
      verb = any_of(edit rng, "puts|hid|stashes|drops|slips|left")
      "{subject} takes {what}|{subject} {verb} {what} into {own} sleeve"
        + "|{subject} picked up {what} and {verb} it in {own} pocket"
    }
    :leave(_, thing) => {
      what = @either_name(edit rng, :thing(thing))
      hidden = evidence.hiding_place(:jewel, @telling.scene.room_of(guest))
      ending = any_of(edit rng, "|down|there|behind in {here}|on the floor|{hidden}")
      "{subject} {any_of(edit rng, "drops|puts down|hid|stashes|leaves")} {what} {ending}"
    }
    :call(call) => "Clue {call.number} is a lie|but clue {call.number} was clearly a lie"
    :flash => panic("a flash has no actor")
  })
}

// Random text almost never holds a word that the game knows, so little of speech.stet sees it.
const known_words =
  "the the a his her he she it and and then , , . ? but next no doubt salt pepper "
    + "olive spoon tureen sugar colonel vicar study hall key cabinet goes move slips takes pockets "
    + "puts leaves waits unlocks is as to into in at from of for with door s down back pocket hold "
    + "flash flashes lightning lights after before during that third bright on off quietly 1 3 "
    + "retell strike skip go step"

// Whole speeches.

test "a whole speech ends in a confession" {
  var game = laid_table()
  for line in speech_for_the_colonel { _ = game.respond(line) }
  expect not game.is_over

  expect game.hear("the lights come on, flash").ends_with("THE SALT DID IT.")
  expect game.is_over and game.telling.steps() == colonel_did_it
}

test "a correct account in any words that are understood ends in a confession" {
  number = each(1..=30)
  mystery.Mystery { case, truth } = dealt(number, has_liar: each(false, true))
  var rng = random.new(number)
  for _ in 0..5 {
    var game = Game(case), whole_speech = "", reply = ""
    _ = game.respond("lay the table")
    var all_at_once = copy game
    for at, step in truth.steps() {
      line = game.in_any_words(edit rng, step)
      whole_speech += "{line}. "
      reply = game.hear(line)
      expect (line, game.telling.steps()[..]) == (line, truth.steps()[..=at])
      expect not reply.contains("step back") and not reply.contains("The butler")
    }

    expect reply.ends_with("DID IT.") and game.telling.culprit() == truth.culprit()
    expect all_at_once.hear(whole_speech).ends_with("DID IT.") and all_at_once == game
  }
}

test "a correct account wins however its steps are joined, and whatever the items stand for" {
  number = each(1..=10)
  mystery.Mystery { case, truth } = dealt(number, has_liar: each(false, true))
  var rng = random.new(number), items = Casting().items()
  for joint in [",", ";", "!", ":", "and", "then", "while", ", and", "and then"] {
    var game = Game(case), clauses = List<Text>()
    rng.shuffle(edit items)
    for at, role in casting.all_roles() { game.casting.cast(items[at], role) }

    var all_at_once = copy game
    for step in truth.steps() {
      clauses.push(game.in_any_words(edit rng, step))
      _ = game.respond(staging.as_spoken(step))
    }

    reply = all_at_once.hear(clauses.join(" {joint} "))
    expect (joint, reply.ends_with("DID IT.")) == (joint, true)
    expect all_at_once.telling == truth
  }
}

// Casting, and acting a step out.

test "a step is acted out on the table and in the house" {
  var game = Game(open_case())
  expect game.hear("cast the salt as the colonel and the gravy boat as the library")
    == "The salt is Colonel Blunt. The gravy boat is the library."
  expect game.hear(each("salt goes to gravy boat", "the colonel goes to the library"))
    == "1. You slide the salt over to the gravy boat. Colonel Blunt blunders into the library. "
      + "[Step 2 comes next, in the dark before the first flash.]"
}

test "casting an item again changes what it means from then on, and not before" {
  var game = laid_table()
  _ = game.respond("salt to gravy boat")
  expect game.hear("salt is the duchess")
    == "The salt is the Duchess, and is no longer Colonel Blunt. "
      + "The pepper pot goes back to being itself."

  _ = game.respond("salt to gravy boat")
  expect game.telling.steps() == [:go(:colonel, :library), :go(:duchess, :library)]
  expect game.hear("colonel takes key").contains("Nothing on the table stands for Colonel Blunt.")
}

// Objections.

test "an interruption stops the line there" {
  var game = laid_table()
  reply = game.hear("salt to gravy boat, pepper to cheese board, vinegar to butter dish")
  expect reply.contains("Clue 4. A cobweb") and reply.contains("You take that step back.")
  expect game.telling.steps() == [:go(:colonel, :library)]
}

test "the guests object to just what's impossible or against a clue that was shown, and say which" {
  number = each(1..=20)
  mystery.Mystery { case, truth } = dealt(number, has_liar: each(false, true))
  var game = Game(case), rng = random.new(number)
  shown = Case { ..case, clues: readback.clues_on(game.opening(number).lines) }
  steps = model.every_step() + model.every_call(shown)
  _ = game.respond("lay the table")

  // Tries every step, at each point of the true story and after a step that strays from it.
  for next in truth.steps() {
    var astray = copy game
    allowed = steps.filter(step => {
      step != :flash and model.after_all(shown, game.telling.steps() + [step]) is not none
    })

    if rng.choice(allowed) is some(step) { _ = astray.respond(staging.as_spoken(step)) }

    for start in [copy game, astray] {
      for step in steps {
        // The butler stops it.
        if step is :call(call) and start.telling.call() == call { continue }

        var tried = copy start
        page = tried.respond(staging.as_spoken(step))
        Attempt { case: shown, story: start.telling.steps(), step }.expect_fair(page.lines)

        // A step that's refused changes nothing but whom "he" and "she" mean.
        tried.mentions = start.mentions
        expect (tried == start) == not protests.protests_on(page.lines).is_empty()
      }
    }

    _ = game.respond(staging.as_spoken(next))
  }
}

// What isn't followed.

const one_long_word = "a".repeat(77)

test "the butler asks about what isn't clear, and nothing happens" {
  (line, remark) = each(
    ("sugar goes to the tureen", "The sugar lump doesn't stand for anything yet."),
    (
      "gravy boat goes to the tureen",
      "The gravy boat is the library at present, which is hardly a guest.",
    ),
    ("salt goes to the vicar", "The Vicar is hardly a room."),
    ("salt takes the hall", "The hall is hardly a thing to carry about."),
    (one_long_word[..], "I didn't quite follow that. You may say 'help'."),
    ("he goes to the study", "Who does, if I may ask?"),
    (
      "salt goes from the gallery to the study",
      "As you've told it so far, Colonel Blunt is in the hall.",
    ),
    ("salt to study, salt sings", "I didn't quite follow 'salt sings'. You may say 'help'."),
  )

  var game = laid_table()
  expect game.hear(line) == butler_says(remark)
  expect game.telling.beats.is_empty()
}

test "what a guest never did, or failed to do, isn't acted out" {
  clause = each(
    "at no point did the colonel drop the key",
    "at no time does the duchess go to the library",
    "the vicar fails to take the key",
    "the colonel gets rid of the key",
  )

  var game = key_in_hand()
  game.expect_unfollowed(clause, clause)
}

test "what's doubted, or only nearly done, doesn't happen" {
  var game = case_seven()
  game.expect_unfollowed(
    "I doubt the Colonel went to the study.",
    "i doubt the colonel went to the study",
  )

  _ = game.respond("No doubt the Colonel went to the study and quietly took the key.")
  game.expect_unfollowed("The Colonel nearly drops the key.", "the colonel nearly drops the key")
  game.expect_unfollowed(
    "The Duchess hardly goes to the library.",
    "the duchess hardly goes to the library",
  )
  expect game.telling.steps() == [:go(:colonel, :study), :pick_up(:colonel, :key)]
}

test "a sentence about the story doesn't cast an item again" {
  clause = each(
    "the salt is entering the library",
    "the ruby was stolen by the salt",
    "the salt is behind the duchess",
  )

  var game = case_seven()
  game.expect_unfollowed("{clause}, and the salt goes to the study", clause)
}

test "half of a clause isn't acted out without the other half" {
  var game = case_seven()
  game.expect_unfollowed(
    "The Colonel goes to the study and takes the key but drops it.",
    "takes the key but drops it",
  )
}

test "asking whether a guest went doesn't move him" {
  var game = case_seven()
  game.expect_unfollowed("Did the Colonel go to the study?", "did the colonel go to the study?")
  game.expect_unfollowed(
    "The Vicar goes to the gallery. The Colonel goes to the study? Flash.",
    "the colonel goes to the study?",
  )
  expect game.hear("hint?").ends_with("Might I suggest 'Colonel Blunt goes to the study'?\"")
}

test "nothing in a line happens if any step or casting in it is a question" {
  number = each(1..=20)
  mystery.Mystery { case, truth } = dealt(number, has_liar: each(false, true))
  var game = Game(case), rng = random.new(number)
  _ = game.respond("lay the table")
  for step in truth.steps() {
    told = game.in_any_words(edit rng, step)
    for asked in [told[..], "the sugar is the Vicar", "the Vicar waits", "{told}, really"] {
      for mark in ["?", " ?", "??", "?!", "!?", "...?", ", then?"] {
        before = any_of(edit rng, "|The Duchess waits. |The napkin is the hall and |retell 1 ")
        if before.starts_with("retell") and game.telling.beats.is_empty() { continue }

        line = before + asked + mark + any_of(edit rng, "| The Duchess waits.")
        var tried = copy game
        reply = tried.hear(line)
        is_quoted = reply.contains("?'. You may say") or reply.contains("follow that.")
        expect (line, is_quoted, tried == game) == (line, true, true)
      }
    }

    _ = game.respond(told)
  }
}

test "a question mark makes no difference to a command, or to a line with no words" {
  command = each(
    "help|evidence|table|cast|lay the table|check|hint|story|back|back 2|back to step 4|go on|skip".split(
      '|'
    ).list() + ["skip all", "strike 5", "retell 5", "fetch a fork", "quit", "hint!", "!", "..."]
  )

  var expected = nearly_done()
  _ = expected.respond("back")
  var game = copy expected
  expect game.hear(each("{command}?", "{command} ??", "?{command}")) == expected.hear(command)
  expect game == expected
  if not game.is_over {
    expect game.hear("?").contains("I didn't quite follow that.")
  }
}

// Anything at all.

type Few = Int where 1 <= it <= 6

type Move =
  | say(Step)
  | cast(Tableware, Role)
  | back(Few)
  | retell(Few, Step)
  | strike(Few)
  | go_on
  | skip
  | story
  | lights
  | gibberish(Text)

test "whatever the player does, the lines fit and the case can still be won" (moves: List<Move>) {
  var game = nearly_done()
  for move in moves {
    if game.is_over { return }

    page = game.respond(match move {
      :say(step) => staging.as_spoken(step)
      :cast(item, role) => "{item.title} is {role_name(role)}"
      :back(count) => "back {count}"
      :retell(number, step) => "retell {number} {staging.as_spoken(step)}"
      :strike(number) => "strike {number}"
      :go_on => "go on"
      :skip => "skip"
      :story => "story"
      :lights => "lights"
      :gibberish(text) => text
    })

    expect page.lines.all(line => line.size <= 79 and line.bytes.all(byte => ' ' <= byte <= '~'))
    expect Telling.of(open_case(), game.telling.steps()) == game.telling
  }

  game.follow_hints()
}

test "no jumble of known words panics, or changes the game when it isn't followed" {
  var rng = random.new(each(1..=20))
  (start, words) = (nearly_done(), known_words.words().map(word => "{word}"))
  for _ in 0..500 {
    line = List.filled_by(rng.between(1, 7), _ => pick(edit rng, words)).join(" ")
    var game = copy start
    if game.hear(line).contains("quite follow") { expect (line, game == start) == (line, true) }
  }
}

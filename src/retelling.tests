import random { Rng }
import ./drawing
import ./evening { pick }
import ./model
import ./mystery
import ./readback
import ./samples { colonel_did_it, dealt, open_case }

test "the player can back up, and then go on" {
  (line, count) = each(("back", 8), ("back up 3 steps", 6), ("back to step 4", 3), ("back to 1", 0))
  var game = nearly_done()
  _ = game.respond(line)
  expect game.telling == samples.told(open_case(), colonel_did_it[..count])

  _ = game.respond("go on")
  expect game == nearly_done()
}

test "a step can be put in, and one that's said again isn't told twice" {
  var game = nearly_done()
  _ = game.respond("back 2")
  _ = game.respond("vinegar goes to the butter dish, salt takes the olive")
  expect game.hear("story").ends_with(
    "8. The Vicar tiptoes into the study. 9. Colonel Blunt takes the jewel. "
      + "SET ASIDE 10. Colonel Blunt leaves the key."
  )
}

test "one step can be retold, and the rest follows" {
  var game = nearly_done(), expected = copy colonel_did_it[..9]
  _ = game.respond("retell 5: pepper goes to the gravy boat")
  expected[4] = :go(:duchess, :library)
  expect game.telling.steps() == expected and game.set_aside.is_empty()
}

test "a retelling that won't do leaves the story alone" {
  var game = nearly_done()
  _ = game.respond(
    each(
      "retell 5 pepper goes to the cheese board",
      "retell 5 sugar goes to the hall",
      "retell 5",
      "retell. 5 flash",
      "retell 10 flash",
      "strike 0",
      "back 10",
      "back to 99999999999999999999",
      "go on",
      "skip",
    )
  )

  expect game == nearly_done()
}

test "an item that's cast in a retelling keeps its role, even if the retelling won't do" {
  var game = nearly_done()
  reply = game.hear("retell 5 the salt is the duchess, and the salt goes to the cheese board")
  expect reply.contains("The salt is the Duchess") and reply.contains("keep to the story as it was")
  expect game.telling == nearly_done().telling

  _ = game.respond("the salt goes to the gravy boat")
  expect game.telling.steps()[9..] == [:go(:duchess, :library)]
}

test "when a change spoils a later step, the story stops there and keeps the rest" {
  var game = nearly_done()
  expect game.hear("strike 2").contains("I can't open a locked cabinet.")
  expect game.telling.beats.size == 6
  expect game.set_aside == [:leave(:colonel, :key), :pick_up(:colonel, :jewel)]

  _ = game.respond("skip")
  expect game.set_aside == [:leave(:colonel, :key)]
  _ = game.respond("skip all")
  expect game.set_aside.is_empty()
}

test "backing up to any step finds the game just as it was, down to who 'he' and 'she' are" {
  number = each(1..=30)
  mystery.Mystery { case, truth } = dealt(number, has_liar: each(false, true))
  var game = Game(case), rng = random.new(number), earlier = List<Game>()
  _ = game.respond("lay the table")
  for step in truth.steps()[..truth.beats.size - 1] {
    earlier.push(copy game)
    _ = game.respond(game.in_any_words(edit rng, step))
  }

  for at, then in earlier {
    var backed_up = copy game
    _ = backed_up.respond("back to {at + 1}")
    _ = backed_up.respond("skip all")
    expect backed_up == then
  }
}

// The rest plays random runs of telling and retelling, against a plain model of what NOTES.md says
// they do. The game is only seen through what it prints.

type Command =
  | say(List<Step>)
  | back(Int)
  | back_to(Int)
  | go_on
  | skip
  | skip_all
  | retell(Int, List<Step>)
  | recast_and_retell(Tableware, Role, Int, List<Step>)
  | strike(Int)
  | cast(Tableware, Role)
  | lay_table

fn spoken(steps: [Step]) -> Text { steps.map(step => staging.as_spoken(step)).join(". ") }

fn Command.line(self) -> Text {
  match self {
    :say(steps) => spoken(steps)
    :back(count) => if count == 1 { "back" } else { "back {count}" }
    :back_to(number) => "back to {number}"
    :go_on => "go on"
    :skip => "skip"
    :skip_all => "skip all"
    :retell(number, steps) => "retell {number} {spoken(steps)}"
    :recast_and_retell(item, role, number, steps) =>
      "retell {number} {item.title} is {role_name(role)}. {spoken(steps)}"
    :strike(number) => "strike {number}"
    :cast(item, role) => "{item.title} is {role_name(role)}"
    :lay_table => "lay the table"
  }
}

// The steps that are set aside are in the order that they'd be told.
data Script { case: Case, casting: Casting, story: List<Step> = [], aside: List<Step> = [] }

fn Script.state(self) -> model.Model {
  model.after_all(@case, @story) else panic("an unsound story")
}

fn Script.is_over(self) -> Bool { @state().flashes == 5 }

// Adds the step, unless a guest would object or the butler would stop it.
fn Script.tell(edit self, step: Step) -> Bool {
  roles: List<Role> = match step {
    :go(guest, room) => [:guest(guest), :room(room)]
    :pick_up(guest, thing) | :leave(guest, thing) => [:guest(guest), :thing(thing)]
    :call(call) => [:guest(call.statement.witness)]
    :flash => []
  }

  is_told = roles.all(role => @casting.item_for(role) is not none)
    and @state().after(@case, step) is not none
    and not (step is :call(_) and @story.has(step))
  if is_told { @story.push(step) }
  is_told
}

// Tells as many of the steps as will go, and returns the rest.
fn Script.tell_all(edit self, steps: [Step]) -> List<Step> {
  for at, step in steps {
    if not @tell(step) { return steps[at..] }
  }

  []
}

fn Script.back_to(edit self, number: Int) {
  if not (1 <= number <= @story.size) { return }

  @aside = @story.split_off(number - 1) + @aside
}

fn Script.retell(edit self, number: Int, steps: [Step]) {
  if not (1 <= number <= @story.size) { return }

  var changed = Script { ..self, story: @story[..number - 1] }
  refused = changed.tell_all(steps)
  if not refused.is_empty() and not changed.is_over() { return }

  changed.aside = changed.tell_all(@story[number..]) + @aside
  self = changed
}

fn Script.obey(edit self, command: Command) {
  match command {
    :say(steps) => for step in steps {
      if not @tell(step) { return }
      if @aside.first() == step { _ = @aside.remove(0) }
    }
    :back(count) => @back_to(@story.size + 1 - count)
    :back_to(number) => @back_to(number)
    :go_on => @aside = @tell_all(copy @aside)
    :skip => if not @aside.is_empty() { _ = @aside.remove(0) }
    :skip_all => @aside = []
    :retell(number, steps) => @retell(number, steps)
    :recast_and_retell(item, role, number, steps) => {
      if 1 <= number <= @story.size { @casting.cast(:usual(item), role) }
      @retell(number, steps)
    }
    :strike(number) => @retell(number, [])
    :cast(item, role) => @casting.cast(:usual(item), role)
    :lay_table => @casting.lay_table()
  }
}

// A few steps to follow the first `count`. Most are allowed there, and some were told before.
fn Script.any_steps(self, edit rng: Rng, count: Int) -> List<Step> {
  var draft = Script { ..self, story: @story.first_items(max(count, 0)) }, steps = List<Step>()
  known = @story[draft.story.size..] + @aside + [:flash]
  possible = model.every_step() + model.every_call(@case)
  for _ in 0..rng.between(1, 3) {
    allowed = possible.filter(step => draft.state().after(@case, step) is not none)
    step = match rng.below(6) {
      0 => pick(edit rng, possible)
      1 | 2 => pick(edit rng, known.first_items(2))
      else => rng.choice(allowed) else :flash
    }

    _ = draft.tell(step)
    steps.push(step)
  }

  steps
}

fn Script.any_command(self, edit rng: Rng) -> Command {
  number = rng.between(0, @story.size + 1)  // Neither end is the number of a step.
  (item, role) = (pick(edit rng, Tableware.all), pick(edit rng, casting.all_roles()))
  match rng.below(22) {
    0..=3 => :say(@any_steps(edit rng, @story.size))
    4..=5 => :back(rng.between(0, 4))
    6 => :back_to(number)
    7..=9 => :go_on
    10 => :skip
    11 => if rng.chance(0.3) { :skip_all } else { :skip }
    12..=14 => :retell(number, @any_steps(edit rng, number - 1))
    15..=16 => :strike(number)
    17 => :cast(item, role)
    18 => :recast_and_retell(item, role, number, @any_steps(edit rng, number - 1))
    else => :lay_table
  }
}

fn Script.expect_drawn(self, page: Page) {
  state = @state()
  expect drawing.marks_on(page.lines)
    == drawing.marks_for(@case.house, state.rooms, state.spots, @casting)
}

const spells = [
  "in the dark before the first flash",
  "in the dark before the second flash",
  "in the dark before the third flash",
  "in the dark before the fourth flash",
  "in the last spell of darkness, before the lights come on",
]

fn Script.note(self) -> Text {
  next = "Step {@story.size + 1} comes next, {spells[@state().flashes]}."
  if @aside.is_empty() { return "[{next}]" }

  "[{next} Set aside: {@aside.size.with_noun("step", "steps")}, to 'go on' with or 'skip'.]"
}

// A reply shows the table when the time has changed, and ends by saying where the story stands.
fn Script.expect_reply(self, reply: Page, before: Script, command: Command) {
  has_plan = reply.lines.any(line => line.starts_with("+"))
  expect has_plan == (command == :lay_table or @state().flashes != before.state().flashes)
  if has_plan { @expect_drawn(reply) }

  words = readback.unwrapped(reply.lines)
  expect words.ends_with("DID IT.") == @is_over()
  has_changed = @story.size != before.story.size or @aside.size != before.aside.size
  if words.has('[') or (has_changed and not @is_over()) { expect words.ends_with(@note()) }
}

// Gives the command to both, and compares all that the player can then see.
fn play(edit game: Game, edit script: Script, command: Command) {
  reply = game.respond(command.line())
  before = copy script
  script.obey(command)

  expect (command.line(), readback.story_on(game.respond("story").lines, script.case.clues))
    == (command.line(), (copy script.story, copy script.aside))
  expect game.is_over == script.is_over()
  script.expect_reply(reply, before, command)
  script.expect_drawn(game.respond("table"))

  cast = readback.section(game.respond("cast").lines, "ON THE TABLE") else panic("no items")
  expect cast.map(line => readback.unwrapped([line])) == Tableware.all.map(item => {
    "{item.title} {script.casting.role_of(:usual(item)).map(role => role_name(role)) else "-"}"
  })
}

fn play_at_random(take case: Case, story: [Step], seed: Int) {
  var script = Script { case, casting: Casting() }
  var game = Game(copy script.case), rng = random.new(seed)

  play(edit game, edit script, :lay_table)
  play(edit game, edit script, :say(story))
  for _ in 0..60 {
    if game.is_over { return }

    play(edit game, edit script, script.any_command(edit rng))
  }
}

test "any run of commands leaves the story, the steps set aside and the table as the notes say" {
  (number, has_sightings) = (each(1..=100), each(true, false))
  mystery.Mystery { case, truth } = mystery.generate(number)
  clues = case.clues.filter(clue => has_sightings or clue is not :sighting(_))
  play_at_random(Case { ..case, clues }, truth.steps()[..truth.beats.size - 1], number)
}

test "calls are told, set aside, skipped, retold and struck like any step" {
  (seed, steps) = (each(1..=60), samples.colonel_did_it)
  at = seed % 10
  play_at_random(samples.lying_case(), steps[..at] + [samples.call_of(8)] + steps[at..11], seed)
}

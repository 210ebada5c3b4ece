// Backing up, and telling a part of the story another way.
part of game

// The story, and then the steps that are set aside, in the order that they'd be told.
spec fn script(game: Game) -> [Step] {
  game.telling.beats.map(beat => beat.step) + game.set_aside.reversed()
}

// Writes the steps, numbered from `first`, for a story that has reached the time.
fn list_steps(edit page: Page, steps: [Step], first: Int, start: Time) {
  var time = start
  for at, step in steps {
    // Steps that were set aside can hold more flashes than are left.
    if step == :flash and time == scene.lights_on {
      page.numbered(first + at, "One flash too many.")
      continue
    }

    page.numbered(first + at, staging.in_the_house(step, time))
    if step == :flash { time += 1 }
  }
}

fn Game.recap(self, edit page: Page) {
  page.say(if @telling.beats.is_empty() { "You haven't begun." } else { "YOUR STORY SO FAR" })
  list_steps(edit page, @telling.steps(), 1, 0)
  if @set_aside.is_empty() { return }

  page.paragraph("SET ASIDE")
  list_steps(edit page, @set_aside.reversed(), @telling.beats.size + 1, @telling.scene.time)
}

// Reads the number of a step that has been told, or a count of such steps, and returns one less.
fn Game.step_index(self, word: Str) -> Size {
  told = @telling.beats.size
  if told == 0 { fail Halt.butler("You haven't begun the story yet.") }
  if word.to_int() is some(number) and 1 <= number <= told { return number - 1 }

  fail Halt.butler("That would need a number from 1 to {told}, as in the 'story' so far.")
}

fn Game.back_up(edit self, count: Size) {
  @telling.back_up(count)
  @mentions.retain(((told, _)) => told <= count)
}

// Sets aside the step at the index, and all those after it.
fn Game.back_to(edit self, edit page: Page, index: Size) {
  require index < @telling.beats.size
  claim @telling.beats == (old @telling.beats)[..index]
  claim script(self) == script(old self)

  @set_aside += @telling.beats[index..].map(beat => beat.step).reversed()
  @back_up(index)
  page.say("\"Or so the thief would have us think,\" you say, and put things back as they were.")
}

fn Game.back_by(edit self, edit page: Page, count: Str) {
  @back_to(edit page, @telling.beats.size - 1 - @step_index(count))
}

// Tells steps that were set aside, until `keep` are left or somebody objects.
fn Game.replay(edit self, edit page: Page, keep: Size) {
  require keep <= @set_aside.size
  claim script(self) == script(old self)
  claim (old @telling.beats).is_prefix_of(@telling.beats)
  claim keep <= @set_aside.size and @set_aside.is_prefix_of(old @set_aside)
  claim if succeeds { @set_aside.size == keep or @telling.is_finished() }

  while @set_aside.size > keep and not @telling.is_finished() {
    step = @set_aside[@set_aside.size - 1]
    @act(edit page, step)
  }
}

fn Game.go_on(edit self, edit page: Page) {
  claim script(self) == script(old self)
  claim (old @telling.beats).is_prefix_of(@telling.beats)
  claim if succeeds { @set_aside.is_empty() or @telling.is_finished() }

  if @set_aside.is_empty() { fail Halt.butler("Nothing has been set aside.") }

  @replay(edit page, 0)
}

fn Game.skip(edit self, edit page: Page, count: Size) {
  claim @telling == old @telling
  claim if fails {
    self == old self
  } else {
    @set_aside == (old @set_aside)[..(old @set_aside).size - count]
  }

  if @set_aside.is_empty() { fail Halt.butler("Nothing has been set aside.") }

  @set_aside.truncate(@set_aside.size - count)
  page.say("You let {count.with_noun("step", "steps")} go unsaid.")
}

// Puts the sentences in place of one step, and tells the later steps again. If the sentences
// themselves won't do, the story stays as it was.
fn Game.retell(edit self, edit page: Page, index: Size, sentences: [Sentence]) {
  require index < @telling.beats.size

  // The earlier steps stay told, and what was set aside stays set aside.
  claim (old @telling.beats)[..index].is_prefix_of(@telling.beats)
  claim (old @set_aside).is_prefix_of(@set_aside)

  // The later steps are all kept, in order, whether they're told again or set aside.
  spec kept = script(old self)[index + 1..]
  claim index + kept.size <= script(self).size
    and script(self)[script(self).size - kept.size..] == kept

  // With no new words, just the one step goes.
  claim if sentences.is_empty() { script(self) == script(old self)[..index] + kept }

  later = @telling.beats[index + 1..].map(beat => beat.step)
  var draft = Game { ..self, set_aside: [] }
  draft.back_up(index)
  page.say("\"Let me put that another way,\" you say.")
  draft.narrate(edit page, sentences) catch halt {
    @casting = draft.casting  // The player has been told of any new roles.
    page.paragraph("You keep to the story as it was.")
    fail halt
  }

  keep = @set_aside.size
  self = Game { ..draft, set_aside: @set_aside + later.reversed() }
  @replay(edit page, keep)
}

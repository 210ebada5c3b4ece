// One dinner party. It takes the player's lines, and returns the lines to print.
part acting, calling, fetching, hints, retelling, subjects, waiting

import ./casting { Casting, Item, Role, Tableware, Title }
import ./clues { Beat, Call }
import ./dialogue
import ./evidence
import ./fairness
import ./house { Figure, Guest, Room, Thing }
import ./page { Page, capitalized, listed }
import ./plan
import ./scene { Scene, Step, Time }
import ./solver
import ./speech { Action, Deed, Sentence }
import ./staging { role_name }
import ./telling { Case, Telling }
import ./vocabulary { Name }

pub type Game {
  telling: Telling,
  casting: Casting,
  // Steps that the player has backed up over, and may want again. The next one is last.
  set_aside: List<Step> = [],
  // The guests of clauses that made no step, and after how many steps, since "he" can mean them.
  mentions: List<(Size, Guest)> = [],
  pub readonly is_over: Bool = false,
}

// Why the rest of a line isn't acted out. Guests object to the story. The butler only speaks up,
// quietly, when it isn't clear what the story is.
type Halt = interrupted | butler(Text)

fn whisper(edit page: Page, remark: Str) {
  page.paragraph("The butler bends to your ear. \"{remark}\"")
}

pub fn Game.new(take case: Case) -> Game { Game { telling: Telling(case), casting: Casting() } }

fn Game.cast(edit self, edit page: Page, item: Item, role: Role) {
  var news = "The {@casting.title(item)} is {role_name(role)}"
  if @casting.role_of(item) is some(former) and former != role {
    news += ", and is no longer {role_name(former)}"
  }

  if @casting.item_for(role) is some(other) and other != item {
    news += ". The {@casting.title(other)} goes back to being itself"
  }

  @casting.cast(item, role)
  if role is :guest(guest) { @mention(guest) }
  page.say("{news}.")
}

// Acts out the step, unless somebody objects.
fn Game.act(edit self, edit page: Page, step: Step) {
  spec aside = old @set_aside
  claim if fails { self == old self }
  claim if succeeds { fairness.leads_to(old @telling.scene, step, @telling.scene) }
  claim if succeeds {
    @telling.beats == (old @telling.beats) + [Beat { before: old @telling.scene, step }]
      and @set_aside == if aside.last() == step { aside[..aside.size - 1] } else { aside }
  }

  if step is :call(call) and @telling.call() == call { fail Halt.butler("You've said so already.") }

  if staging.roles_in(step).first_where(role => @casting.item_for(role) is none) is some(role) {
    example = "the {@casting.suggestion(role).title} is {role_name(role)}"
    fail Halt.butler("Nothing on the table stands for {role_name(role)}. Perhaps '{example}'?")
  }

  time = @telling.scene.time
  gesture = staging.on_the_table(step, time, @casting)

  // allow(slow-guard): only a call is checked, against 14 clues.
  if @telling.tell(step) is some(objection) {
    page.item("     ", "{gesture.trim_suffix(".")}, but...")
    dialogue.interrupt(edit page, @telling, step, objection)
    fail Halt.interrupted
  }

  if @set_aside.last() == step { _ = @set_aside.pop() }
  page.numbered(@telling.beats.size, "{gesture} {staging.in_the_house(step, time)}")
}

fn Game.perform(edit self, edit page: Page, sentence: Sentence) {
  claim (old @telling.beats).is_prefix_of(@telling.beats)

  // A sentence does nothing that's another kind's to do.
  claim match sentence {
    :cast(_, _) => @telling == old @telling
    :deed(_) => @telling.scene.time == old @telling.scene.time
    :call(_) => @telling.scene == old @telling.scene
    :flash | :after_flash | :until(_) => only_time_passed(old @telling.scene, @telling.scene)
  }

  claim if succeeds and sentence == :flash { @telling.scene.time == (old @telling.scene.time) + 1 }
  claim if succeeds and sentence is :until(time) { @telling.scene.time == time }

  match sentence {
    :cast(item, role) => @cast(edit page, item, role)
    :flash => @act(edit page, :flash)
    :after_flash => if @telling.beats.last()?.step != :flash { @act(edit page, :flash) }
    :until(time) => @wait_until(edit page, time)
    :deed(deed) => @carry_out(edit page, deed)
    :call(number) => @call_lie(edit page, number)
  }
}

const longest_quotation = 60  // One word of that length still fits on a line.

fn unfollowed(clause: Str) -> Halt {
  what = if clause.is_empty() or clause.size > longest_quotation { "that" } else { "'{clause}'" }
  :butler("I didn't quite follow {what}. You may say 'help'.")
}

// Reads words that are to follow the first `told` steps of the story.
fn Game.understood(self, words: [Text], told: Size) -> List<Sentence> {
  speech.read(words, @casting, @telling.case, @last_guest_by(told, none)) catch unclear {
    fail match unclear {
      :clause(clause) => unfollowed(clause)
      :subject => who_does()
    }
  }
}

fn Game.narrate(edit self, edit page: Page, sentences: [Sentence]) {
  claim (old @telling.beats).is_prefix_of(@telling.beats)
  claim if sentences.is_empty() { succeeds and self == old self }

  for sentence in sentences {
    if not @telling.is_finished() { @perform(edit page, sentence) }
  }
}

fn Game.draw_table(self, edit page: Page) {
  page.gap()
  page.lines += plan.draw(@telling.case.house, @casting, @telling.scene)
}

fn Game.say_when(self, edit page: Page) {
  var note = "Step {@telling.beats.size + 1} comes next, {staging.spell(@telling.scene.time)}."
  if not @set_aside.is_empty() {
    note += " Set aside: {@set_aside.size.with_noun("step", "steps")}, to 'go on' with or 'skip'."
  }

  page.paragraph("[{note}]")
}

fn Game.list_items(self, edit page: Page) {
  page.paragraph("ON THE TABLE")
  for item in @casting.items() {
    role = @casting.role_of(item).map(role => role_name(role)) else "-"
    page.lines.push("  {@casting.title(item).pad_end(14)}{role}")
  }
}

const help: [u8] = embed "help.txt"
const help_with_liar: [u8] = embed "help_with_liar.txt"

fn add_lines(edit page: Page, text: [u8]) {
  page.gap()
  page.lines += text.utf8_lossy().lines().map(line => "{line}")
}

fn Game.obey(edit self, edit page: Page, line: [u8]) {
  words = vocabulary.words_of(line)
  command = vocabulary.lightly_punctuated(words)
  if command.first() == "fetch" { return @fetch(edit page, name_to_fetch(line)) }

  match command.map(word => word[..]).filter(word => word is not "the" | "step" | "steps")[..] {
    ["help"] => {
      add_lines(edit page, help)
      if @telling.case.has_liar() { add_lines(edit page, help_with_liar) }
    }
    ["evidence" | "clues"] => evidence.write(edit page, @telling.case, @casting)
    ["table" | "look" | "map"] => @draw_table(edit page)
    ["cast" | "items"] => @list_items(edit page)
    ["lay" | "set", "table"] => {
      @casting.lay_table()
      page.say("The butler finds something to stand for everything else.")
      @draw_table(edit page)
    }
    ["check"] => @advise(edit page, gives_step: false)
    ["hint"] => @advise(edit page, gives_step: true)
    ["story"] => @recap(edit page)
    ["back" | "undo"] | ["back", "up"] => @back_by(edit page, "1")
    ["back", count] | ["back", "up", count] => @back_by(edit page, count)
    ["back", "to", number] | ["back", "up", "to", number] =>
      @back_to(edit page, @step_index(number))
    ["go", "on"] => @go_on(edit page)
    ["skip"] => @skip(edit page, 1)
    ["skip", "all"] => @skip(edit page, @set_aside.size)
    ["strike", number] => @retell(edit page, @step_index(number), [])
    ["retell", number, ..] => {
      index = @step_index(number)
      at = words.find_where(word => word == number) else panic("the number is one of the words")
      @retell(edit page, index, @understood(words[at + 1..], told: index))
    }
    ["quit" | "exit"] => {
      page.say("You sit down. Somebody at the table breathes out.")
      @is_over = true
    }
    else => @narrate(edit page, @understood(words, told: @telling.beats.size))
  }
}

pub fn Game.opening(self, number: Int) -> Page {
  var page = Page {}
  subtitle = if @telling.case.has_liar() { ", with a liar" } else { "" }
  page.say("THE PEPPER POT DID IT: case {number}{subtitle}")
  page.paragraph(
    "Last night, in the storm, the lights failed at Harbottle Court. When they came on again, "
      + "the Harbottle ruby was gone from its cabinet. Tonight the four guests are at dinner, "
      + "and you, the celebrated detective, have been over your notes."
  )
  evidence.write(edit page, @telling.case, @casting)

  items = listed(Tableware.all.map(piece => "{piece.title}"))
  page.paragraph("You rise, and tap your glass. Within reach are the {items}.")
  page.paragraph(
    "Begin with, say, 'the salt is the colonel and the gravy boat is the library', or have the "
      + "butler 'lay the table'. Then tell them who went where, and say 'flash' for the lightning. "
      + "'help' has the rest."
  )
  page.gap()
  page
}

pub fn Game.respond(edit self, line: [u8]) -> Page {
  var page = Page {}
  if line.trim().is_empty() { return page }

  (count, time, aside) = (@telling.beats.size, @telling.scene.time, @set_aside.size)
  var was_interrupted = false
  @obey(edit page, line) catch halt {
    match halt {
      :interrupted => was_interrupted = true
      :butler(remark) => whisper(edit page, remark)
    }
  }

  if was_interrupted {
    page.paragraph("You take that step back. Say what's missing, or go 'back', or 'retell' a step.")
  }

  if @telling.scene.time != time { @draw_table(edit page) }

  if @telling.culprit() is some(culprit) {
    dialogue.confess(edit page, @telling, @casting, culprit)
    @is_over = true
  } else if was_interrupted or @telling.beats.size != count or @set_aside.size != aside {
    @say_when(edit page)
  }

  page.gap()
  page
}

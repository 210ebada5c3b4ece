// The judge. A Telling holds a case and the steps that nobody has objected to. A case has no
// solution in it, so an account can only be measured against the house and the clues.
import ./accounts
import ./clues { Beat, Call, Clue, Sighting }
import ./fairness {
  agrees, is_acted_out, is_as_seen, is_callable, is_flash, is_last, is_possible, is_why,
  reaches_the_end,
}
import ./house { Guest, House }
import ./scene { Impossibility, Scene, Step, lights_on }

pub data Case { house: House, opening: Scene, clues: List<Clue> } where opening.time == 0

pub fn Case.has_liar(self) -> Bool { @clues.has(:one_lie) }

// The call of the clue with this number, if it's a statement and somebody lies.
pub fn Case.call(self, number: Int) -> Call? {
  claim (result is not none)
    == (@clues.has(:one_lie) and 1 <= number <= @clues.size and @clues[number - 1] is :sighting(_))
  claim if result is some(call) { call.number == number and is_callable(@clues, call) }

  if not @has_liar() or not (1 <= number <= @clues.size) { return none }

  :sighting(statement) = @clues[number - 1] else return none
  Call { number, statement }
}

pub fn Case.call_numbered(self, digits: Str) -> Call? { @call(try digits.to_int()) }

pub fn Case.calls(self) -> List<Call> {
  List.filled_by(@clues.size, at => at + 1).filter_map(number => @call(number))
}

pub type Objection = impossible(Impossibility) | clashes(List<Clue>)

pub type Telling {
  pub readonly case: Case,
  pub readonly beats: List<Beat> = [],
  pub readonly scene: Scene,
}
  claim is_acted_out(@case.house, @case.opening, @beats, @scene)
  claim every clue in @case.clues { agrees(@beats, clue) }
  claim every beat in @beats {
    if beat.step is :call(call) { is_callable(@case.clues, call) }
  }

pub fn Telling.new(take case: Case) -> Telling { Telling { scene: case.opening, case } }

// Tells all of the steps, or returns none if one of them draws an objection.
pub fn Telling.of(take case: Case, steps: [Step]) -> Telling? {
  claim if result is some(told) { told.case == case }

  var telling = Telling(copy case)
  for step in steps {
    // allow(slow-guard): only a call is checked, against 14 clues.
    if telling.tell(step) is not none { return none }
  }

  telling
}

pub fn Telling.steps(self) -> List<Step> { @beats.map(beat => beat.step) }

pub fn Telling.is_finished(self) -> Bool { @scene.time == lights_on }

// The call that stands.
pub fn Telling.call(self) -> Call? {
  claim if result is some(call) {
    any beat in @beats { beat.step == :call(call) }
  }

  claim every beat in @beats {
    if beat.step is :call(call) { result == call }
  }

  for beat in @beats {
    if beat.step is :call(call) { return call }
  }

  none
}

// Adds the step, or else leaves the telling as it was and returns the objection.
pub fn Telling.tell(edit self, step: Step) -> Objection? {
  require if step is :call(call) { @case.call(call.number) == call }

  spec longer = (old @beats) + [Beat { before: old @scene, step }]
  spec could_happen = is_possible((old @case).house, old @scene, step)

  claim (result is none) == (could_happen and every clue in @case.clues { agrees(longer, clue) })
  claim (result is some(:impossible(_))) == not could_happen
  claim if result is some(:impossible(reason)) { is_why(reason, @case.house, old @scene, step) }
  claim if result is some(:clashes(cited)) {
    not cited.is_empty()
      and every clue in cited { @case.clues.has(clue) and not agrees(longer, clue) }
      and every clue in @case.clues { agrees(longer, clue) or cited.has(clue) }
  }

  claim @case == old @case
  claim if result is none { @beats == longer } else { self == old self }

  if @scene.impossibility(@case.house, step) is some(reason) { return :impossible(reason) }

  beat = Beat { before: @scene, step }
  clashing = @case.clues.filter(clue => clue.clashes(@beats, beat))
  if not clashing.is_empty() { return :clashes(clashing) }

  @beats.push(beat)
  @scene = @scene.after(step)
  none
}

// Keeps only the first `count` steps.
pub fn Telling.back_up(edit self, count: Size) {
  require count < @beats.size
  claim @case == old @case and @beats == (old @beats)[..count]
  claim @scene == (old @beats)[count].before

  @scene = @beats[count].before
  @beats.truncate(count)
}

pub spec fn shows_a_theft(case: Case) -> Bool {
  case.opening.jewel == :cabinet
    and any clue in case.clues { clue is :found(:jewel, _) | :missing(:jewel) }
}

// The guest who confesses: whoever took the jewel, once the whole story is told.
pub fn Telling.culprit(self) -> Guest? {
  claim if result is some(guest) {
    reaches_the_end(@beats) and any beat in @beats { beat.step == :pick_up(guest, :jewel) }
  }

  claim if reaches_the_end(@beats) and any beat in @beats { beat.step is :pick_up(_, :jewel) } {
    result is not none
  }

  // Given the gloves, nobody confesses to what another guest had a hand in.
  claim if result is some(guest) and @case.clues.has(:one_hand) {
    every beat in @beats {
      if beat.step is :pick_up(taker, _) { taker == guest }
    }
  }

  // Where somebody lies, only the guest whose statement was called confesses.
  claim if result is some(guest) and @case.clues.has(:one_lie) {
    any beat in @beats { beat.step is :call(call) and call.statement.witness == guest }
  }

  // If the evidence says that the jewel is gone, no finished account is left without a thief.
  claim if reaches_the_end(@beats) and shows_a_theft(@case) { result is not none }

  proof accounts.no_theft_goes_untold(@case.house, @case.opening, @beats, @scene)
  if not @is_finished() { return none }

  // The lights are on, so the last beat is what brought them on.
  prove is_last(@beats[@beats.size - 1])
  theft = try @beats.first_where(beat => beat.step is :pick_up(_, :jewel))
  theft.step.actor()
}

// By the time that the liar confesses, each statement's moment has come, and the story has just the
// one that was called false at it.
pub proof fn just_the_lie_is_false(telling: Telling, lie: Call, statement: Sighting) {
  require telling.culprit() is not none, any beat in telling.beats { beat.step == :call(lie) }
  require telling.case.clues.has(:sighting(statement)), statement.time > 0
  claim any beat in telling.beats { is_flash(beat, statement.time) }
  claim every beat in telling.beats {
    if is_flash(beat, statement.time) {
      is_as_seen(statement, beat.before) == (statement != lie.statement)
    }
  }

  accounts.no_flash_is_skipped(
    telling.case.house, telling.case.opening, telling.beats, telling.scene, statement.time,
  )
  accounts.time_never_goes_back(
    telling.case.house, telling.case.opening, telling.beats, telling.scene,
  )
}

// The judge. A Telling holds a case and the steps that nobody has objected to. A case has no
// solution in it, so an account can only be measured against the house and the clues.
import ./clues { Beat, Clue }
import ./house { Guest, House }
import ./scene { Impossibility, Scene, Step, lights_on }

pub data Case { house: House, opening: Scene, clues: List<Clue> }

pub type Objection = impossible(Impossibility) | clashes(List<Clue>)

pub type Telling {
  pub readonly case: Case,
  pub readonly beats: List<Beat> = [],
  pub readonly scene: Scene,
}

pub fn Telling.new(take case: Case) -> Telling { Telling { scene: case.opening, case } }

pub fn Telling.steps(self) -> List<Step> { @beats.map(beat => beat.step) }

pub fn Telling.is_finished(self) -> Bool { @scene.time == lights_on }

// Adds the step, or else leaves the telling as it was and returns the objection.
pub fn Telling.tell(edit self, step: Step) -> Objection? {
  if @scene.impossibility(@case.house, step) is some(reason) { return :impossible(reason) }

  beat = Beat { before: @scene, step }
  clashing = @case.clues.filter(clue => clue.clashes(@beats, beat))
  if not clashing.is_empty() { return :clashes(clashing) }

  @beats.push(beat)
  @scene = @scene.after(step)
  none
}

// Keeps only the first `count` steps.
pub fn Telling.back_up(edit self, count: Size) {
  require count < @beats.size

  @scene = @beats[count].before
  @beats.truncate(count)
}

// The guest who confesses: whoever took the jewel, once the whole story is told.
pub fn Telling.culprit(self) -> Guest? {
  if not @is_finished() { return none }

  theft = try @beats.first_where(beat => beat.step is :pick_up(_, :jewel))
  theft.step.actor()
}

// The butler's advice. It builds on the player's own story, and not on the generated one.
part of game

// The index of the first step after which the telling can't be finished.
fn wrong_turn(telling: Telling) -> Size {
  var low: Size = 0, high = telling.beats.size  // `low` steps can be finished, and `high` can't.
  while high - low > 1 {
    middle = (low + high) / 2
    var shorter = copy telling
    shorter.back_up(middle)
    if solver.ending(shorter) is none { high = middle } else { low = middle }
  }

  low
}

fn Game.advise(self, edit page: Page, gives_step: Bool) {
  advice = match solver.ending(@telling) {
    none => "I fear that no ending would suit the story so far. "
      + "I should go 'back to {wrong_turn(@telling) + 1}'."
    some(steps) if gives_step => "Might I suggest '{staging.as_spoken(steps[0])}'?"
    some(_) => "It could all have happened just as you say, so far."
  }

  whisper(edit page, advice)
}

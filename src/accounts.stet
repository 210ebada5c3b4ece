// What can't happen in an account that the judge has let through, as a player would put it. These
// would catch a mistake in fairness.stet's rules, which the judge would share. Nothing here runs.
import ./clues { Beat }
import ./fairness { has_moved, is_acted_out, is_flash, is_possible, leads_to, room_of, spot_of }
import ./house { Guest, House, Thing }
import ./scene { Scene, Step }

// A thing only changes place when a guest is said to take it from their room, or to leave it there.
pub proof fn nothing_moves_by_itself(
  house: House,
  scene: Scene,
  step: Step,
  after: Scene,
  thing: Thing,
) {
  require is_possible(house, scene, step), leads_to(scene, step, after)

  spec from = spot_of(scene, thing)
  spec to = spot_of(after, thing)
  claim from == to or match (from, to) {
    (:pocket(guest), :lying(room)) => step == :leave(guest, thing) and room_of(scene, guest) == room
    (:lying(room), :pocket(guest)) =>
      step == :pick_up(guest, thing) and room_of(scene, guest) == room
    (:cabinet, :pocket(guest)) => step == :pick_up(guest, thing)
    else => false
  }
}

// Lightning has flashed just as often as the player has said.
pub proof fn time_is_the_flashes_told(house: House, opening: Scene, beats: [Beat], scene: Scene) {
  require is_acted_out(house, opening, beats, scene)
  claim scene.time == opening.time + beats.count(beat => beat.step == :flash)

  if beats.last() is some(last) {
    time_is_the_flashes_told(house, opening, beats[..beats.size - 1], last.before)
  }
}

pub proof fn time_never_goes_back(house: House, opening: Scene, beats: [Beat], scene: Scene) {
  require is_acted_out(house, opening, beats, scene)
  claim every beat in beats {
    beat.before.time + (if beat.step == :flash { 1 } else { 0 }) <= scene.time
  }

  claim every later in 0..beats.size {
    every at in 0..later {
      if beats[at].step == :flash { beats[at].before.time < beats[later].before.time }
    }
  }

  if beats.last() is some(last) {
    time_never_goes_back(house, opening, beats[..beats.size - 1], last.before)
  }
}

pub proof fn no_flash_is_skipped(
  house: House,
  opening: Scene,
  beats: [Beat],
  scene: Scene,
  number: Int,
) {
  require is_acted_out(house, opening, beats, scene)
  claim if opening.time < number <= scene.time {
    any beat in beats { is_flash(beat, number) }
  }

  if beats.last() is some(last) {
    no_flash_is_skipped(house, opening, beats[..beats.size - 1], last.before, number)
  }
}

// Between any two moves by a guest, there's a flash.
pub proof fn one_door_a_spell(
  house: House,
  opening: Scene,
  beats: [Beat],
  scene: Scene,
  guest: Guest,
  first: Int,
  second: Int,
) {
  require is_acted_out(house, opening, beats, scene), 0 <= first < second < beats.size
  require beats[first].step is :go(one, _) and one == guest
  require beats[second].step is :go(other, _) and other == guest
  claim any at in first..second { beats[at].step == :flash }

  stays_spent(house, opening, beats, scene, guest, first, second)
}

// A guest who has moved counts as having moved until a flash.
proof fn stays_spent(
  house: House,
  opening: Scene,
  beats: [Beat],
  scene: Scene,
  guest: Guest,
  first: Int,
  later: Int,
) {
  require is_acted_out(house, opening, beats, scene), 0 <= first < later < beats.size
  require beats[first].step is :go(mover, _) and mover == guest
  claim has_moved(beats[later].before, guest) or any at in first..later { beats[at].step == :flash }
  decreases later

  if first + 1 < later {
    stays_spent(house, opening, beats, scene, guest, first, later - 1)
  }
}

// The jewel is still in its cabinet until somebody is said to take it.
pub proof fn no_theft_goes_untold(house: House, opening: Scene, beats: [Beat], scene: Scene) {
  require is_acted_out(house, opening, beats, scene)
  claim if opening.jewel == :cabinet and scene.jewel != :cabinet {
    any beat in beats { beat.step is :pick_up(_, :jewel) }
  }

  if beats.last() is some(last) {
    no_theft_goes_untold(house, opening, beats[..beats.size - 1], last.before)
  }
}

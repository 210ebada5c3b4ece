// What the judge is proved against: the rules as the player is told them, stated over a whole
// account. Nothing here runs.
import ./clues { Beat, Clue, Sighting }
import ./house { Door, Guest, House }
import ./scene { Scene, Step, lights_on }

pub spec fn is_possible(house: House, scene: Scene, step: Step) -> Bool {
  scene.time < lights_on and match step {
    :go(guest, room) => room != scene.room_of(guest)
      and not scene.has_moved(guest)
      and any door in house.doors { door.joins(scene.room_of(guest), room) }
    :pick_up(guest, thing) => scene.spot_of(thing) == :lying(scene.room_of(guest))
      or (scene.spot_of(thing) == :cabinet
        and scene.room_of(guest) == house.cabinet
        and scene.key == :pocket(guest))
    :leave(guest, thing) => scene.spot_of(thing) == :pocket(guest)
    :flash => true
  }
}

// Whether the beats lead from the opening to the scene, each one possible where it stands.
pub spec fn is_acted_out(house: House, opening: Scene, beats: [Beat], scene: Scene) -> Bool {
  (if beats.is_empty() { scene } else { beats[0].before }) == opening
    and every at in 0..beats.size {
      is_possible(house, beats[at].before, beats[at].step)
        and beats[at].before.after(beats[at].step)
          == if at + 1 < beats.size { beats[at + 1].before } else { scene }
    }
}

pub spec fn is_as_seen(sighting: Sighting, scene: Scene) -> Bool {
  scene.room_of(sighting.witness) == sighting.room and match sighting.view {
    :alone => every guest: Guest {
      if scene.room_of(guest) == sighting.room { guest == sighting.witness }
    }
    :company(guest) => scene.room_of(guest) == scene.room_of(sighting.witness)
    :empty(room) => not any guest: Guest { scene.room_of(guest) == room }
    :figure(figure, room) => any guest: Guest {
      scene.room_of(guest) == room and guest.figure == figure
    }
    :key_in(room) => scene.key == :lying(room)
    :no_key_in(room) => scene.key != :lying(room)
    :cabinet_full => scene.jewel == :cabinet
    :cabinet_empty => scene.jewel != :cabinet
  }
}

pub spec fn reaches_the_end(beats: [Beat]) -> Bool {
  any beat in beats { beat.is_last() }
}

// Whether an account agrees with a clue, as far as the account goes.
pub spec fn agrees(beats: [Beat], clue: Clue) -> Bool {
  match clue {
    :sighting(sighting) => every beat in beats {
      if beat.is_flash(sighting.time) { is_as_seen(sighting, beat.before) }
    }
    :dog(kennel, friend) => every beat in beats {
      if beat.step is :go(guest, room) and room == kennel { guest == friend }
    }
    :cobweb(door) => every beat in beats {
      if beat.step is :go(guest, room) { not door.joins(beat.before.room_of(guest), room) }
    }
    :one_hand => every one in beats {
      every other in beats {
        if one.step is :pick_up(a, _) and other.step is :pick_up(b, _) { a == b }
      }
    }
    :found(thing, room) => every beat in beats {
      if beat.is_last() { beat.before.spot_of(thing) == :lying(room) }
    }
    :missing(thing) => every beat in beats {
      if beat.is_last() { beat.before.spot_of(thing) is :pocket(_) }
    }
    :token(guest, room) => not reaches_the_end(beats)
      or any beat in beats { beat.step == :go(guest, room) }
    :rug(from, to) => not reaches_the_end(beats) or any beat in beats {
      beat.step is :go(guest, room) and room == to and beat.before.room_of(guest) == from
    }
  }
}

// No objection is premature: once an account disagrees with a clue, nothing that the player could
// go on to say would mend it.
pub proof fn objections_are_final(beats: [Beat], rest: [Beat], clue: Clue) {
  require rest.is_empty() or not reaches_the_end(beats)
  claim if agrees(beats + rest, clue) { agrees(beats, clue) }
}

// Whatever the rules are, no possible step takes a guest through a wall or moves a bystander.
pub proof fn nobody_walks_through_walls(house: House, scene: Scene, step: Step, guest: Guest) {
  require is_possible(house, scene, step)

  spec from = scene.room_of(guest)
  spec to = scene.after(step).room_of(guest)
  claim if from != to {
    step.actor() == guest
      and (house.doors.has(Door { one: from, other: to })
        or house.doors.has(Door { one: to, other: from }))
  }
}

// Nor does the jewel leave its cabinet, except with a guest who stands there with the key.
pub proof fn the_lock_holds(house: House, scene: Scene, step: Step) {
  require is_possible(house, scene, step), scene.jewel == :cabinet
  claim scene.after(step).jewel == :cabinet
    or (scene.after(step).jewel is :pocket(guest)
      and scene.key == :pocket(guest)
      and scene.room_of(guest) == house.cabinet)
}

// What the judge is proved against: the rules as the player is told them, stated over a whole
// account. Nothing here runs. The rules read the fields for themselves and call none of the judge's
// functions, so that a slip in one of those can't change both.
import ./clues { Beat, Call, Clue, Sighting }
import ./house { Door, Guest, House, Room, Thing }
import ./scene { Impossibility, Scene, Spot, Step }

pub spec fn room_of(scene: Scene, guest: Guest) -> Room { scene.rooms[Int(guest)] }

pub spec fn has_moved(scene: Scene, guest: Guest) -> Bool { scene.moved[Int(guest)] }

pub spec fn spot_of(scene: Scene, thing: Thing) -> Spot {
  if thing == :key { scene.key } else { scene.jewel }
}

// The player is told of four flashes and then the lights, which count as a fifth.
pub spec fn is_dark(scene: Scene) -> Bool { scene.time < 5 }

pub spec fn is_between(door: Door, from: Room, to: Room) -> Bool {
  door == Door { one: from, other: to } or door == Door { one: to, other: from }
}

pub spec fn has_door(house: House, from: Room, to: Room) -> Bool {
  any door in house.doors { is_between(door, from, to) }
}

pub spec fn is_possible(house: House, scene: Scene, step: Step) -> Bool {
  is_dark(scene) and match step {
    :go(guest, room) => room != room_of(scene, guest)
      and not has_moved(scene, guest)
      and has_door(house, room_of(scene, guest), room)
    :pick_up(guest, thing) => spot_of(scene, thing) == :lying(room_of(scene, guest))
      or (spot_of(scene, thing) == :cabinet
        and room_of(scene, guest) == house.cabinet
        and scene.key == :pocket(guest))
    :leave(guest, thing) => spot_of(scene, thing) == :pocket(guest)
    :flash | :call(_) => true
  }
}

// Whether the reason is the one to give against the step. A lock or a second door is only blamed
// when nothing else is in the way.
pub spec fn is_why(reason: Impossibility, house: House, scene: Scene, step: Step) -> Bool {
  if not is_dark(scene) { return reason == :lights_are_on }

  match reason {
    :lights_are_on => false
    :already_there(guest, room) => step == :go(guest, room) and room_of(scene, guest) == room
    :no_door(guest, room) => step == :go(guest, room)
      and room_of(scene, guest) != room
      and not has_door(house, room_of(scene, guest), room)
    :too_far(guest) => step is :go(mover, room)
      and mover == guest
      and has_moved(scene, guest)
      and room_of(scene, guest) != room
      and has_door(house, room_of(scene, guest), room)
    :out_of_reach(guest, thing) => step == :pick_up(guest, thing) and match spot_of(scene, thing) {
      :cabinet => house.cabinet != room_of(scene, guest)
      :lying(room) => room != room_of(scene, guest)
      :pocket(_) => true
    }
    :locked(guest) => step is :pick_up(taker, thing)
      and taker == guest
      and spot_of(scene, thing) == :cabinet
      and house.cabinet == room_of(scene, guest)
      and scene.key != :pocket(guest)
    :not_carried(guest, thing) =>
      step == :leave(guest, thing) and spot_of(scene, thing) != :pocket(guest)
  }
}

spec fn room_after(scene: Scene, step: Step, guest: Guest) -> Room {
  if step is :go(mover, room) and mover == guest { room } else { room_of(scene, guest) }
}

spec fn has_moved_after(scene: Scene, step: Step, guest: Guest) -> Bool {
  (step is :go(mover, _) and mover == guest) or (has_moved(scene, guest) and step != :flash)
}

spec fn spot_after(scene: Scene, step: Step, thing: Thing) -> Spot {
  match step {
    :pick_up(guest, taken) if taken == thing => :pocket(guest)
    :leave(guest, left) if left == thing => :lying(room_of(scene, guest))
    else => spot_of(scene, thing)
  }
}

// Whether `after` is the scene that the step leaves. This settles every part of it.
pub spec fn leads_to(before: Scene, step: Step, after: Scene) -> Bool {
  after.time == before.time + (if step == :flash { 1 } else { 0 })
    and after.key == spot_after(before, step, :key)
    and after.jewel == spot_after(before, step, :jewel)
    and every guest: Guest {
      room_of(after, guest) == room_after(before, step, guest)
        and has_moved(after, guest) == has_moved_after(before, step, guest)
    }
}

// Whether the beats lead from the opening to the scene, each one possible where it stands.
pub spec fn is_acted_out(house: House, opening: Scene, beats: [Beat], scene: Scene) -> Bool {
  (if beats.is_empty() { scene } else { beats[0].before }) == opening
    and every at in 0..beats.size {
      is_possible(house, beats[at].before, beats[at].step)
        and leads_to(
          beats[at].before,
          beats[at].step,
          if at + 1 < beats.size { beats[at + 1].before } else { scene },
        )
    }
}

pub spec fn is_flash(beat: Beat, number: Int) -> Bool {
  beat.step == :flash and beat.before.time == number - 1
}

pub spec fn is_last(beat: Beat) -> Bool { is_flash(beat, 5) }

pub spec fn is_as_seen(sighting: Sighting, scene: Scene) -> Bool {
  room_of(scene, sighting.witness) == sighting.room and match sighting.view {
    :alone => every guest: Guest {
      if room_of(scene, guest) == sighting.room { guest == sighting.witness }
    }
    :company(guest) => room_of(scene, guest) == room_of(scene, sighting.witness)
    :empty(room) => not any guest: Guest { room_of(scene, guest) == room }
    :figure(figure, room) => any guest: Guest {
      room_of(scene, guest) == room and (guest is :colonel | :vicar) == (figure == :man)
    }
    :key_in(room) => scene.key == :lying(room)
    :no_key_in(room) => scene.key != :lying(room)
    :cabinet_full => scene.jewel == :cabinet
    :cabinet_empty => scene.jewel != :cabinet
  }
}

pub spec fn reaches_the_end(beats: [Beat]) -> Bool {
  any beat in beats { is_last(beat) }
}

// Only a statement can be called, by its own number, and only where somebody lies.
pub spec fn is_callable(clues: [Clue], call: Call) -> Bool {
  clues.has(:one_lie) and clues.get(call.number - 1) == :sighting(call.statement)
}

spec fn calls(beat: Beat, statement: Sighting) -> Bool {
  beat.step is :call(call) and call.statement == statement
}

// Whether an account agrees with a clue, as far as the account goes.
pub spec fn agrees(beats: [Beat], clue: Clue) -> Bool {
  match clue {
    :sighting(sighting) => every at in 0..beats.size {
      if is_flash(beats[at], sighting.time) {
        is_as_seen(sighting, beats[at].before)
          != any earlier in 0..at { calls(beats[earlier], sighting) }
      } else if calls(beats[at], sighting) {
        beats[at].before.time < sighting.time
      }
    }
    :dog(kennel, friend) => every beat in beats {
      if beat.step is :go(guest, room) and room == kennel { guest == friend }
    }
    :cobweb(door) => every beat in beats {
      if beat.step is :go(guest, room) { not is_between(door, room_of(beat.before, guest), room) }
    }
    :one_hand => every one in beats {
      every other in beats {
        if one.step is :pick_up(a, _) and other.step is :pick_up(b, _) { a == b }
      }
    }
    :found(thing, room) => every beat in beats {
      if is_last(beat) { spot_of(beat.before, thing) == :lying(room) }
    }
    :missing(thing) => every beat in beats {
      if is_last(beat) { spot_of(beat.before, thing) is :pocket(_) }
    }
    :token(guest, room) => not reaches_the_end(beats)
      or any beat in beats { beat.step == :go(guest, room) }
    :rug(from, to) => not reaches_the_end(beats) or any beat in beats {
      beat.step is :go(guest, room) and room == to and room_of(beat.before, guest) == from
    }
    :one_lie => (not reaches_the_end(beats) or any beat in beats { beat.step is :call(_) })
      and every one in beats {
        every other in beats {
          if one.step is :call(call) {
            match other.step {
              :call(second) => second == call
              :pick_up(guest, _) => guest == call.statement.witness
              else => true
            }
          }
        }
      }
  }
}

// No objection is premature: once an account disagrees with a clue, nothing that the player could
// go on to say would mend it.
pub proof fn objections_are_final(beats: [Beat], rest: [Beat], clue: Clue) {
  require rest.is_empty() or not reaches_the_end(beats)
  claim if agrees(beats + rest, clue) { agrees(beats, clue) }
}

// No reason could be given against a step that's possible, and there's never a choice of two.
pub proof fn a_reason_is_the_only_one(
  one: Impossibility,
  other: Impossibility,
  house: House,
  scene: Scene,
  step: Step,
) {
  require is_why(one, house, scene, step)
  claim not is_possible(house, scene, step)
  claim if is_why(other, house, scene, step) { other == one }
}

// Whatever the rules are, no possible step takes a guest through a wall or moves a bystander.
pub proof fn nobody_walks_through_walls(
  house: House,
  scene: Scene,
  step: Step,
  after: Scene,
  guest: Guest,
) {
  require is_possible(house, scene, step), leads_to(scene, step, after)

  spec from = room_of(scene, guest)
  spec to = room_of(after, guest)
  claim if from != to {
    step == :go(guest, to)
      and (house.doors.has(Door { one: from, other: to })
        or house.doors.has(Door { one: to, other: from }))
  }
}

// Nor does the jewel leave its cabinet, except with a guest who stands there with the key.
pub proof fn the_lock_holds(house: House, scene: Scene, step: Step, after: Scene) {
  require is_possible(house, scene, step), leads_to(scene, step, after), scene.jewel == :cabinet
  claim after.jewel == :cabinet
    or (after.jewel is :pocket(guest)
      and scene.key == :pocket(guest)
      and room_of(scene, guest) == house.cabinet)
}

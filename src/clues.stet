// The kinds of evidence, and when each one clashes with a step of a telling.
import ./fairness { is_as_seen }
import ./house { Door, Figure, Guest, Room, Thing }
import ./scene { Scene, Step, Time, lights_on }

// What a witness made out by a flash. A room that's named is one that they could see into.
pub type View =
  | alone
  | company(Guest)
  | empty(Room)
  | figure(Figure, Room)
  | key_in(Room)
  | no_key_in(Room)
  | cabinet_full
  | cabinet_empty

pub data Sighting { witness: Guest, time: Time, room: Room, view: View }

// The player's word that a statement is a lie. `number` is the statement's, among the clues.
pub data Call { number: Int, statement: Sighting }

pub type Clue =
  | sighting(Sighting)
  | dog(Room, friend: Guest)   // Nobody but the dog's friend came into the room.
  | cobweb(Door)               // Nobody used the door.
  | one_hand                   // One guest did all the picking up.
  | found(Thing, Room)         // The thing ended up lying in the room.
  | missing(Thing)             // The thing ended up in someone's pocket.
  | token(Guest, Room)         // The guest came into the room at some point.
  | rug(from: Room, to: Room)  // Somebody went from the one room to the other.
  | one_lie                    // Just one statement is false, and the thief made it.

// A step, with the scene that it was taken in.
pub data Beat { before: Scene, step: Step }

pub fn Beat.is_flash(self, time: Time) -> Bool { @step == :flash and @before.time + 1 == time }

pub fn Beat.is_last(self) -> Bool { @is_flash(lights_on) }

pub fn Sighting.matches(self, scene: Scene) -> Bool {
  claim result == is_as_seen(self, scene)

  if scene.room_of(@witness) != @room { return false }

  match @view {
    :alone => Guest.all.all(guest => guest == @witness or scene.room_of(guest) != @room)
    :company(guest) => scene.room_of(guest) == @room
    :empty(room) => Guest.all.all(guest => scene.room_of(guest) != room)
    :figure(figure, room) =>
      Guest.all.any(guest => guest.figure == figure and scene.room_of(guest) == room)
    :key_in(room) => scene.key == :lying(room)
    :no_key_in(room) => scene.key != :lying(room)
    :cabinet_full => scene.jewel == :cabinet
    :cabinet_empty => scene.jewel != :cabinet
  }
}

// Whether the beat is what left a token or rucked up a rug.
pub fn Clue.is_left_by(self, beat: Beat) -> Bool {
  match self {
    :token(guest, room) => beat.step == :go(guest, room)
    :rug(from, to) =>
      beat.step is :go(guest, room) and room == to and beat.before.room_of(guest) == from
    else => false
  }
}

// Until it's called a lie, a statement has to be true at its flash. From then on it has to be
// false.
fn Sighting.clashes(self, earlier: [Beat], beat: Beat) -> Bool {
  if beat.step is :call(call) { return call.statement == self and @time <= beat.before.time }
  if not beat.is_flash(@time) { return false }

  is_called = earlier.any(each => each.step is :call(call) and call.statement == self)
  @matches(beat.before) == is_called
}

// Whether the beat makes a second lie, parts the liar from the thief, or ends a story with no lie.
fn clashes_with_one_lie(earlier: [Beat], beat: Beat) -> Bool {
  match beat.step {
    :call(call) => earlier.any(each => match each.step {
      :call(other) => other != call
      :pick_up(guest, _) => guest != call.statement.witness
      else => false
    })
    :pick_up(guest, _) =>
      earlier.any(each => each.step is :call(call) and call.statement.witness != guest)
    :flash => beat.is_last() and not earlier.any(each => each.step is :call(_))
    :go(_, _) | :leave(_, _) => false
  }
}

// Whether the clue rules out this beat, coming after the earlier ones. A trace could be left at
// any time, so it only clashes with the last beat, if nothing has explained it by then.
pub fn Clue.clashes(self, earlier: [Beat], beat: Beat) -> Bool {
  match self {
    :sighting(sighting) => sighting.clashes(earlier, beat)
    :dog(kennel, friend) => beat.step is :go(guest, room) and room == kennel and guest != friend
    :cobweb(door) => beat.step is :go(guest, room) and door.joins(beat.before.room_of(guest), room)
    :one_hand => beat.step is :pick_up(guest, _)
      and earlier.any(each => each.step is :pick_up(other, _) and other != guest)
    :found(thing, room) => beat.is_last() and beat.before.spot_of(thing) != :lying(room)
    :missing(thing) => beat.is_last() and beat.before.spot_of(thing) is not :pocket(_)
    :token(_, _) | :rug(_, _) => beat.is_last() and not earlier.any(each => @is_left_by(each))
    :one_lie => clashes_with_one_lie(earlier, beat)
  }
}

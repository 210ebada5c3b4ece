// What can physically happen in the house during the blackout, whatever the evidence says.
import ./clues { Call }
import ./fairness { is_possible, is_why, leads_to }
import ./house { Guest, House, Room, Thing }

// The lights fail at time 0 and come back at `lights_on`. Each time between is a flash of
// lightning.
pub const lights_on = 5

pub type Time = Int where 0 <= it <= lights_on
pub type Spot = cabinet | lying(Room) | pocket(Guest)

// `flash` ends a spell of darkness, so the last one is the lights coming back.
pub type Step = go(Guest, Room) | pick_up(Guest, Thing) | leave(Guest, Thing) | flash | call(Call)

pub data Scene {
  time: Time = 0,
  rooms: [Room; 4],               // By guest.
  moved: [Bool; 4] = [false; 4],  // Who has been through a door since the last flash.
  key: Spot,
  jewel: Spot = :cabinet,
}

pub type Impossibility =
  | lights_are_on
  | already_there(Guest, Room)
  | no_door(Guest, Room)
  | too_far(Guest)
  | out_of_reach(Guest, Thing)
  | locked(Guest)
  | not_carried(Guest, Thing)

// The guest whom the step is about. For a call, it's the one who made the statement.
pub fn Step.actor(self) -> Guest? {
  match self {
    :go(guest, _) | :pick_up(guest, _) | :leave(guest, _) => guest
    :call(call) => call.statement.witness
    :flash => none
  }
}

pub fn Scene.room_of(self, guest: Guest) -> Room { @rooms[Int(guest)] }

pub fn Scene.has_moved(self, guest: Guest) -> Bool { @moved[Int(guest)] }

pub fn Scene.guests_in(self, room: Room) -> List<Guest> {
  Guest.all.filter(guest => @room_of(guest) == room)
}

pub fn Scene.spot_of(self, thing: Thing) -> Spot {
  match thing {
    :key => @key
    :jewel => @jewel
  }
}

// Says why the step can't happen next, or returns none if it can.
pub fn Scene.impossibility(self, house: House, step: Step) -> Impossibility? {
  claim (result is none) == is_possible(house, self, step)
  claim if result is some(reason) { is_why(reason, house, self, step) }

  if @time == lights_on { return :lights_are_on }

  match step {
    :go(guest, room) if @room_of(guest) == room => :already_there(guest, room)
    :go(guest, room) if not house.has_door(@room_of(guest), room) => :no_door(guest, room)
    :go(guest, _) if @has_moved(guest) => :too_far(guest)
    :pick_up(guest, thing) => match @spot_of(thing) {
      :lying(room) if room == @room_of(guest) => none
      :cabinet if house.cabinet == @room_of(guest) => if @key == :pocket(guest) {
        none
      } else {
        :locked(guest)
      }
      else => :out_of_reach(guest, thing)
    }
    :leave(guest, thing) if @spot_of(thing) != :pocket(guest) => :not_carried(guest, thing)
    :go(_, _) | :leave(_, _) | :flash | :call(_) => none
  }
}

fn Scene.put(edit self, thing: Thing, spot: Spot) {
  match thing {
    :key => @key = spot
    :jewel => @jewel = spot
  }
}

// Acts out a step, which the caller has found to be possible.
pub fn Scene.after(self, step: Step) -> Scene {
  require @time < lights_on
  claim leads_to(self, step, result)

  var next = self
  match step {
    :go(guest, room) => {
      next.rooms[Int(guest)] = room
      next.moved[Int(guest)] = true
    }
    :pick_up(guest, thing) => next.put(thing, :pocket(guest))
    :leave(guest, thing) => next.put(thing, :lying(@room_of(guest)))
    :flash => {
      next.time += 1
      next.moved = [false; 4]
    }
    :call(_) => {}
  }

  next
}

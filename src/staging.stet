// Puts the player's steps into words, on the table and in the house.
import ./casting { Casting, Role }
import ./evidence { ordinals }
import ./house { Guest }
import ./page { capitalized }
import ./scene { Step, Time, lights_on }

pub fn role_name(role: Role) -> Text {
  match role {
    :guest(guest) => guest.title
    :room(room) => "the {room.title}"
    :thing(thing) => "the {thing}"
  }
}

// The roles that need an item on the table for the step to be shown.
pub fn roles_in(step: Step) -> List<Role> {
  match step {
    :go(guest, room) => [:guest(guest), :room(room)]
    :pick_up(guest, thing) | :leave(guest, thing) => [:guest(guest), :thing(thing)]
    :call(call) => [:guest(call.statement.witness)]
    :flash => []
  }
}

table gait(guest: Guest) -> Str {
  :colonel => "blunders"
  :duchess => "glides"
  :vicar   => "tiptoes"
  :actress => "slinks"
}

// What happens in the house. `time` is the time before the step.
pub fn in_the_house(step: Step, time: Time) -> Text {
  capitalized(match step {
    :go(guest, room) => "{guest.title} {gait(guest)} into the {room.title}."
    :pick_up(guest, thing) => "{guest.title} takes the {thing}."
    :leave(guest, thing) => "{guest.title} leaves the {thing}."
    :call(call) => "clue {call.number} is {call.statement.witness.title}'s lie."
    :flash if time + 1 == lights_on => "the lights come on."
    :flash => "lightning! The {ordinals[time]} flash."
  })
}

// How the player could say the step.
pub fn as_spoken(step: Step) -> Text {
  match step {
    :go(guest, room) => "{guest.title} goes to the {room.title}"
    :pick_up(guest, thing) => "{guest.title} takes the {thing}"
    :leave(guest, thing) => "{guest.title} drops the {thing}"
    :call(call) => "clue {call.number} is a lie"
    :flash => "flash"
  }
}

// What the player's hands do, for a step whose roles are all cast.
pub fn on_the_table(step: Step, time: Time, casting: Casting) -> Text {
  props = roles_in(step)
    .map(role => casting.title(casting.item_for(role) else panic("a role isn't cast")))
  match step {
    :go(_, _) => "You slide the {props[0]} over to the {props[1]}."
    :pick_up(_, _) => "You balance the {props[1]} on the {props[0]}."
    :leave(_, _) => "You tip the {props[1]} off the {props[0]}."
    :call(_) => "You rap the {props[0]} with your knife."
    :flash if time + 1 == lights_on => "You light the candles."
    :flash => "You strike a match."
  }
}

// The spell of darkness that begins at the time.
pub fn spell(time: Time) -> Text {
  if time == lights_on { return "with the lights on" }
  if time + 1 == lights_on {
    return "in the last spell of darkness, before the lights come on"
  }

  "in the dark before the {ordinals[time]} flash"
}

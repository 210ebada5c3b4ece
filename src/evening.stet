// Makes up a house, and what really happened in it.
import random { Rng }
import ./house { Door, Guest, House, Room }
import ./scene { Scene, Step, lights_on }
import ./telling { Case, Telling }

// The positions in a plan that share a wall. Any one can be bricked up, and no room is cut off.
const walls = [(0, 1), (1, 2), (3, 4), (4, 5), (0, 3), (1, 4), (2, 5)]

pub fn pick<T: Copy>(edit rng: Rng, items: [T]) -> T {
  require not items.is_empty()

  items[rng.below(items.size)]
}

fn build_house(edit rng: Rng) -> House {
  var plan = [Room.library, :study, :hall, :conservatory, :gallery, :kitchen]
  rng.shuffle(edit plan)

  var doors = walls.map(((one, other)) => Door { one: plan[one], other: plan[other] })
  if rng.chance(0.6) { _ = doors.remove(rng.below(doors.size)) }

  House { plan, doors, cabinet: pick(edit rng, plan) }
}

// The rooms that a guest is in at each time, from the lights failing to their coming back.
fn wander(edit rng: Rng, house: House, start: Room, restlessness: F64) -> List<Room> {
  var rooms: List<Room> = [start]
  for time in 0..lights_on {
    here = rooms[time]
    rooms.push(if rng.chance(restlessness) { pick(edit rng, house.next_to(here)) } else { here })
  }

  rooms
}

// What the thief does along a walk, and at what times, or none if the walk doesn't allow a theft.
fn plot(
  edit rng: Rng,
  thief: Guest,
  walk: [Room],
  key_room: Room,
  cabinet: Room,
) -> List<(Int, Step)>? {
  has_key = try walk.find(key_room)
  has_jewel = has_key + try walk[has_key..].find(cabinet)
  var deeds: List<(Int, Step)> = [
    (has_key, :pick_up(thief, :key)),
    (has_jewel, :pick_up(thief, :jewel)),
    (rng.between(has_jewel, lights_on), :leave(thief, :key)),
  ]

  hides = rng.between(has_jewel, lights_on)
  if walk[hides] != cabinet and rng.chance(0.7) { deeds.push((hides, :leave(thief, :jewel))) }

  deeds
}

// A whole evening with a theft in it, as a finished telling of a case that has no clues yet.
pub fn invent(edit rng: Rng) -> Telling {
  loop {
    house = build_house(edit rng)
    key_room = pick(edit rng, Room.all.filter(room => room != house.cabinet))
    elsewhere = Room.all.filter(room => room != house.cabinet and room != key_room)
    var opening = Scene { rooms: [key_room; 4], key: :lying(key_room) }
    for edit room in opening.rooms { room = pick(edit rng, elsewhere) }

    thief = pick(edit rng, Guest.all)
    walks = Guest.all.map(guest => {
      wander(edit rng, house, opening.room_of(guest), if guest == thief { 0.9 } else { 0.6 })
    })

    deeds = plot(edit rng, thief, walks[Int(thief)], key_room, house.cabinet) else continue

    var steps = List<Step>()
    for time in 1..=lights_on {
      for guest in Guest.all {
        walk = walks[Int(guest)]
        if walk[time] != walk[time - 1] { steps.push(:go(guest, walk[time])) }
      }

      for (when, deed) in deeds {
        if when == time { steps.push(deed) }
      }

      steps.push(:flash)
    }

    return Telling.of(Case { house, opening, clues: [] }, steps) else panic("a walk used no door")
  }
}

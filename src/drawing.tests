// Reads a printed plan of the house, as readback.tests does the words.
import ./casting { Casting, Role }
import ./house { Guest, House, Room, Thing }
import ./readback { room_called, thing_called }
import ./scene { Spot }

// Something that a plan tells the player.
pub type Mark =
  | way(from: Room, to: Room)
  | cabinet(Room)
  | guest(Guest, Room)
  | thing(Thing, Spot)
  | prop(Role, Text)

// All that a plan ought to tell. `rooms` are by guest, and `spots` by thing.
pub fn marks_for(house: House, rooms: [Room; 4], spots: [Spot; 2], casting: Casting) -> Set<Mark> {
  var marks: List<Mark> = [:cabinet(house.cabinet)]
  for door in house.doors {
    marks += [:way(door.one, door.other), :way(door.other, door.one)]
  }

  for guest in Guest.all { marks.push(:guest(guest, rooms[Int(guest)])) }
  for thing in Thing.all { marks.push(:thing(thing, spots[Int(thing)])) }
  for item in casting.items() {
    if casting.role_of(item) is some(role) { marks.push(:prop(role, casting.title(item))) }
  }

  Set.of(marks)
}

table guest_labeled(label: Str) -> Guest? {
  "Colonel"   => :colonel
  "Duchess"   => :duchess
  "Vicar"     => :vicar
  "Miss Vane" => :actress
  else        => none
}

// Reads what's written in one room, below its name.
fn marks_in(room: Room, rows: [Text]) -> List<Mark> {
  var marks = List<Mark>(), holder: Guest? = none
  for at, row in rows {
    if row.is_empty() { continue }

    (label, prop) = row.cut('(')
    name = label.trim()
    role: Role = if name.is_empty() {
      :room(room)
    } else if name is "* cabinet, empty" | "* cabinet, with the" {
      expect name.ends_with("empty") == (rows.get(at + 1) else "").is_empty()
      marks.push(:cabinet(room))
      continue
    } else if guest_labeled(name) is some(guest) {
      holder = guest
      marks.push(:guest(guest, room))
      :guest(guest)
    } else {
      (thing, spot): (Thing, Spot) = if name.strip_prefix("has ") is some(held) {
        (thing_called(held), :pocket(holder else panic("nobody has it")))
      } else if name.strip_prefix("* ") is some(lying) {
        (thing_called(lying), :lying(room))
      } else {
        expect rows[at - 1] == "* cabinet, with the"
        (thing_called(name), :cabinet)
      }

      marks.push(:thing(thing, spot))
      :thing(thing)
    }

    if prop is some(title) { marks.push(:prop(role, title.trim_suffix(")"))) }
  }

  marks
}

const pitch = 26  // From one wall to the next.

fn cell(line: Str, column: Int) -> Str { line[column * pitch + 1..(column + 1) * pitch] }

// Reads the last plan in the lines. A gap in a wall is a door.
pub fn marks_on(lines: [Text]) -> Set<Mark> {
  walls = List.filled_by(lines.size, at => at).filter(at => lines[at].starts_with("+"))
  [top, middle, bottom] = walls.last_items(3) else panic("no plan")
  expect not lines[top].has(' ') and not lines[bottom].has(' ')

  var marks = List<Mark>(), rooms = List<Room>()
  for band in [lines[top + 1..middle], lines[middle + 1..bottom]] {
    expect band.all(line => line.starts_with("|") and line.ends_with("|"))
    for column in 0..3 {
      rows = band.map(line => "{cell(line, column).trim()}")
      room = room_called(rows[0].lower_ascii())
      marks += marks_in(room, rows[1..])

      var neighbors = List<Room>()
      if band.any(line => line[column * pitch] == ' ') { neighbors.push(rooms[rooms.size - 1]) }
      if rooms.size >= 3 and cell(lines[middle], column).has(' ') { neighbors.push(rooms[column]) }
      for other in neighbors { marks += [:way(room, other), :way(other, room)] }
      rooms.push(room)
    }
  }

  expect Set.of(rooms).size == 6 and Set.of(marks).size == marks.size
  Set.of(marks)
}

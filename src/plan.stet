// Draws the house, with whoever and whatever is in each room, and the items that stand for them.
import ./casting { Casting, Role }
import ./house { Guest, House, Room, Thing }
import ./scene { Scene, Spot }

const room_width = 25
const min_room_height = 3

table short_name(guest: Guest) -> Str {
  :colonel => "Colonel"
  :duchess => "Duchess"
  :vicar   => "Vicar"
  :actress => "Miss Vane"
}

fn label(casting: Casting, role: Role, name: Str) -> Text {
  if casting.item_for(role) is some(item) { "{name} ({casting.title(item)})" } else { name }
}

fn things_at(casting: Casting, scene: Scene, spot: Spot, prefix: Str) -> List<Text> {
  Thing.all
    .filter(thing => scene.spot_of(thing) == spot)
    .map(thing => prefix + label(casting, :thing(thing), thing.name))
}

fn contents(house: House, casting: Casting, scene: Scene, room: Room) -> List<Text> {
  var lines: List<Text> = [room.title.upper_ascii()]
  if casting.item_for(:room(room)) is some(item) { lines.push("({casting.title(item)})") }

  for guest in scene.guests_in(room) {
    lines.push(label(casting, :guest(guest), short_name(guest)))
    lines += things_at(casting, scene, :pocket(guest), "has ")
  }

  lines += things_at(casting, scene, :lying(room), "* ")
  if room == house.cabinet {
    lines.push(if scene.jewel == :cabinet { "* cabinet, with the" } else { "* cabinet, empty" })
    lines += things_at(casting, scene, :cabinet, "  ")
  }

  lines
}

fn wall(has_door: Bool) -> Text {
  if has_door { "-".repeat(9) + " ".repeat(7) + "-".repeat(9) } else { "-".repeat(room_width) }
}

fn walls(doors: [Bool]) -> Text { "+{doors.map(wall).join("+")}+" }

fn row_of_rooms(house: House, casting: Casting, scene: Scene, rooms: [Room]) -> List<Text> {
  cells = rooms.map(room => contents(house, casting, scene, room))
  var height = min_room_height
  for cell in cells { height = max(height, cell.size) }

  List.filled_by(height, row => {
    is_doorway = 0 < row < height - 1
    var line = ""
    for at, cell in cells {
      is_open = is_doorway and at > 0 and house.has_door(rooms[at - 1], rooms[at])
      line += if is_open { "  " } else { "| " }
      line += (cell.get(row) else "").pad_end(room_width - 1)
    }

    line + "|"
  })
}

pub fn draw(house: House, casting: Casting, scene: Scene) -> List<Text> {
  outside = walls([false, false, false])
  between = walls(List.filled_by(3, at => house.has_door(house.plan[at], house.plan[at + 3])))

  var lines: List<Text> = [outside]
  lines += row_of_rooms(house, casting, scene, house.plan[..3])
  lines.push(between)
  lines += row_of_rooms(house, casting, scene, house.plan[3..])
  lines + [outside]
}

// The people, places and things that every case is made of.

pub type Figure = man | woman

pub table Guest | title: Str      | figure: Figure {
  colonel       | "Colonel Blunt" | :man
  duchess       | "the Duchess"   | :woman
  vicar         | "the Vicar"     | :man
  actress       | "Miss Vane"     | :woman
}

pub table Room | title: Str {
  library      | "library"
  study        | "study"
  hall         | "hall"
  conservatory | "conservatory"
  gallery      | "gallery"
  kitchen      | "kitchen"
}

pub type Thing = key | jewel

// A door can be used in both directions.
pub data Door { one: Room, other: Room }

pub fn Door.joins(self, from: Room, to: Room) -> Bool {
  (@one == from and @other == to) or (@one == to and @other == from)
}

pub data House {
  plan: [Room; 6],  // Two rows of three rooms, with the top row first.
  doors: List<Door>,
  cabinet: Room,  // The room with the locked cabinet that held the jewel.
}

pub fn House.has_door(self, from: Room, to: Room) -> Bool {
  @doors.any(door => door.joins(from, to))
}

pub fn House.next_to(self, room: Room) -> List<Room> {
  Room.all.filter(other => @has_door(room, other))
}

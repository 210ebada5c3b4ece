import random
import ./casting { Item }
import ./drawing
import ./evening
import ./samples { full_table, manor, opening }

test "the plan shows the doors, and who has what" {
  var casting = Casting()
  casting.cast(:usual(:salt), :guest(:colonel))
  casting.cast(:usual(:gravy), :room(:library))
  casting.cast(:usual(:olive), :thing(:jewel))
  now = opening().after(:go(:colonel, :library)).after(:pick_up(:colonel, :key))

  expect draw(manor(), casting, now).join("\n") == """
    +-------------------------+-------------------------+-------------------------+
    | LIBRARY                 | HALL                    | STUDY                   |
    | (gravy boat)                                        * cabinet, with the     |
    | Colonel (salt)                                        jewel (olive)         |
    | has key                 |                         |                         |
    +---------       ---------+---------       ---------+---------       ---------+
    | KITCHEN                 | GALLERY                 | CONSERVATORY            |
    | Duchess                   Miss Vane               | Vicar                   |
    |                         |                         |                         |
    +-------------------------+-------------------------+-------------------------+
    """
}

test "the walls line up, whatever is cast and wherever it is" (
  choices: List<(Item, Role)>,
  now: Scene,
) {
  var casting = full_table()
  for (item, role) in choices { casting.cast(item, role) }
  casting.lay_table()
  expect draw(manor(), casting, now).all(line => line.size == 79)
}

test "the longest label fits its room" {
  var casting = full_table()
  casting.cast(each(casting.items()), each(Role.thing(:jewel), :guest(:actress)))
  now = Scene { ..opening(), jewel: :pocket(:duchess) }
  expect draw(manor(), casting, now).all(line => line.size == 79)
}

test "a plan reads back as its doors, and where everyone and everything is" (
  seed: Int,
  choices: List<(Item, Role)>,
  now: Scene,
) {
  var rng = random.new(seed), casting = full_table()
  for (item, role) in choices { casting.cast(item, role) }
  house = evening.invent(edit rng).case.house

  // No step puts the key in the cabinet.
  key: Spot = if now.key == :cabinet { :lying(house.cabinet) } else { now.key }
  expect drawing.marks_on(draw(house, casting, Scene { ..now, key }))
    == drawing.marks_for(house, now.rooms, [key, now.jewel], casting)
}

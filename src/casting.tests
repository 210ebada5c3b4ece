import ./samples { full_table }

test "an item that's cast again gives up its old role" {
  var casting = Casting()
  casting.cast(:usual(:salt), :guest(:colonel))
  casting.cast(:usual(:salt), :room(:library))
  expect casting.role_of(:usual(:salt)) == :room(:library)
  expect casting.item_for(:guest(:colonel)) is none

  casting.cast(:usual(:gravy), :room(:library))
  expect casting.role_of(:usual(:salt)) is none
}

test "laying the table fills every role, and keeps the player's choices" (
  choices: List<(Item, Role)>,
) {
  var casting = full_table()
  for (item, role) in choices { casting.cast(item, role) }

  var laid = copy casting
  laid.lay_table()
  for role in all_roles() {
    expect laid.items().count(item => laid.role_of(item) == role) == 1
    if casting.item_for(role) is some(item) {
      expect laid.role_of(item) == role
    } else {
      expect laid.item_for(role) is some(:usual(_))
    }
  }
}

test "fetched items come after the napkin ring, in order, and take roles like any other" {
  var casting = Casting()
  casting.lay_table()
  casting.fetch("wine glass")
  casting.fetch("candlestick")
  expect casting.items()[13..].map(item => "{casting.title(item)}")
    == ["napkin ring", "wine glass", "candlestick"]

  casting.cast(:fetched(1), :guest(:colonel))
  expect casting.item_for(:guest(:colonel)) == :fetched(1)
  expect casting.role_of(:usual(:salt)) is none and casting.role_of(:fetched(0)) is none
}

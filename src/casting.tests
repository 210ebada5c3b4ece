test "an item that's cast again gives up its old role" {
  var casting = Casting()
  casting.cast(:salt, :guest(:colonel))
  casting.cast(:salt, :room(:library))
  expect casting.role_of(:salt) == :room(:library)
  expect casting.item_for(:guest(:colonel)) is none

  casting.cast(:gravy, :room(:library))
  expect casting.role_of(:salt) is none
}

test "laying the table fills every role, and keeps the player's choices" (
  choices: List<(Item, Role)>,
) {
  var casting = Casting()
  for (item, role) in choices { casting.cast(item, role) }

  var laid = copy casting
  laid.lay_table()
  for role in all_roles() {
    expect Item.all.count(item => laid.role_of(item) == role) == 1
    if casting.item_for(role) is some(item) { expect laid.role_of(item) == role }
  }
}

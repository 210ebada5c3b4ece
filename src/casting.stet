// Which item on the dinner table stands for what.
import ./house { Guest, Room, Thing }

pub type Role = guest(Guest) | room(Room) | thing(Thing)

// An item can play any role. `suits` is only what the butler would choose it for.
pub table Item | title: Str     | suits: Role? {
  salt         | "salt"         | :guest(:colonel)
  pepper       | "pepper pot"   | :guest(:duchess)
  vinegar      | "vinegar"      | :guest(:vicar)
  mustard      | "mustard"      | :guest(:actress)
  gravy        | "gravy boat"   | :room(:library)
  butter       | "butter dish"  | :room(:study)
  tureen       | "soup tureen"  | :room(:hall)
  fruit        | "fruit bowl"   | :room(:conservatory)
  cheese       | "cheese board" | :room(:gallery)
  bread        | "bread basket" | :room(:kitchen)
  teaspoon     | "teaspoon"     | :thing(:key)
  olive        | "olive"        | :thing(:jewel)
  sugar        | "sugar lump"   | none
  napkin       | "napkin ring"  | none
}

pub fn all_roles() -> List<Role> {
  Guest.all.map(guest => Role.guest(guest))
    + Room.all.map(room => Role.room(room))
    + Thing.all.map(thing => Role.thing(thing))
}

// Each item has one slot, so it can't stand for two things.
pub type Casting { roles: [Role?; 14] = [none; 14] }
  // Nor can two items stand for the same thing.
  claim every one: Item {
    every other: Item {
      if one != other and @roles[Int(one)] is not none { @roles[Int(one)] != @roles[Int(other)] }
    }
  }

pub fn Casting.new() -> Casting { Casting {} }

pub fn Casting.role_of(self, item: Item) -> Role? { @roles[Int(item)] }

pub fn Casting.item_for(self, role: Role) -> Item? {
  claim every item: Item { (result == item) == (@role_of(item) == role) }

  Item.all.first_where(item => @role_of(item) == role)
}

// The item gives up the role that it had, and so does the item that had this one.
pub fn Casting.cast(edit self, item: Item, role: Role) {
  claim @role_of(item) == role
  claim every other: Item {
    if other != item {
      @role_of(other)
        == if (old self).role_of(other) == role { none } else { (old self).role_of(other) }
    }
  }

  if @item_for(role) is some(understudy) { @roles[Int(understudy)] = none }
  @roles[Int(item)] = role
}

// An item that stands for nothing yet, for a role that has no item. There are more items than
// roles.
pub fn Casting.suggestion(self, role: Role) -> Item {
  free = Item.all.filter(item => @role_of(item) is none)
  free.first_where(item => item.suits == role) else free.last() else panic("no item is free")
}

// Gives an item to each role that has none.
pub fn Casting.lay_table(edit self) {
  for role in all_roles() {
    if @item_for(role) is none { @cast(@suggestion(role), role) }
  }
}

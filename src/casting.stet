// Which item on the dinner table stands for what.
import ./house { Guest, Room, Thing }

pub type Role = guest(Guest) | room(Room) | thing(Thing)

// What's on the table from the start. `suits` is only what the butler would choose it for.
pub table Tableware | title: Str     | suits: Role? {
  salt              | "salt"         | :guest(:colonel)
  pepper            | "pepper pot"   | :guest(:duchess)
  vinegar           | "vinegar"      | :guest(:vicar)
  mustard           | "mustard"      | :guest(:actress)
  gravy             | "gravy boat"   | :room(:library)
  butter            | "butter dish"  | :room(:study)
  tureen            | "soup tureen"  | :room(:hall)
  fruit             | "fruit bowl"   | :room(:conservatory)
  cheese            | "cheese board" | :room(:gallery)
  bread             | "bread basket" | :room(:kitchen)
  teaspoon          | "teaspoon"     | :thing(:key)
  olive             | "olive"        | :thing(:jewel)
  sugar             | "sugar lump"   | none
  napkin            | "napkin ring"  | none
}

pub const max_fetched = 6

// How many items were fetched before this one.
pub type Slot = Int where 0 <= it < max_fetched

// What a fetched item is called. The longest just fits in a room of the plan.
pub type Title = Text where 1 <= it.size <= 12

// An item can play any role.
pub type Item = usual(Tableware) | fetched(Slot)

fn Item.index(self) -> Size {
  match self {
    :usual(piece) => Int(piece)
    :fetched(slot) => Tableware.all.size + slot
  }
}

pub fn all_roles() -> List<Role> {
  Guest.all.map(guest => Role.guest(guest))
    + Room.all.map(room => Role.room(room))
    + Thing.all.map(thing => Role.thing(thing))
}

const max_items = Tableware.all.size + max_fetched

// Each item has one place in `roles`, so it can't stand for two things.
pub type Casting {
  roles: [Role?; max_items] = [none; max_items],
  pub readonly fetched: List<Title> = [],
}
  // Nor can two items stand for the same thing.
  claim every one: Item {
    every other: Item {
      if one != other and @roles[one.index()] is not none {
        @roles[one.index()] != @roles[other.index()]
      }
    }
  }

  // What's yet to be fetched stands for nothing, so it arrives without a role.
  claim @fetched.size <= max_fetched
  claim every slot: Slot {
    if slot >= @fetched.size { @roles[Item.fetched(slot).index()] is none }
  }

pub fn Casting.new() -> Casting { Casting {} }

// Everything on the table, with what was fetched last.
pub fn Casting.items(self) -> List<Item> {
  claim every item: Item {
    if item is :fetched(slot) and slot >= @fetched.size {
      not result.has(item)
    } else {
      result.get(item.index()) == item
    }
  }

  Tableware.all.map(piece => Item.usual(piece))
    + List.filled_by(@fetched.size, slot => Item.fetched(slot))
}

pub fn Casting.title(self, item: Item) -> Str {
  match item {
    :usual(piece) => piece.title
    :fetched(slot) => @fetched[slot]
  }
}

pub fn Casting.is_full(self) -> Bool { @fetched.size >= max_fetched }

pub fn Casting.fetch(edit self, take title: Title) {
  require not @is_full()
  claim @fetched == (old @fetched) + [title]
  claim every item: Item { @role_of(item) == (old self).role_of(item) }
  claim @role_of(:fetched((old @fetched).size)) is none

  @fetched.push(title)
}

pub fn Casting.role_of(self, item: Item) -> Role? { @roles[item.index()] }

pub fn Casting.item_for(self, role: Role) -> Item? {
  claim every item: Item { (result == item) == (@role_of(item) == role) }

  @items().first_where(item => @role_of(item) == role)
}

// The item gives up the role that it had, and so does the item that had this one.
pub fn Casting.cast(edit self, item: Item, role: Role) {
  require if item is :fetched(slot) { slot < @fetched.size }
  claim @role_of(item) == role and @fetched == old @fetched
  claim every other: Item {
    if other != item {
      @role_of(other)
        == if (old self).role_of(other) == role { none } else { (old self).role_of(other) }
    }
  }

  if @item_for(role) is some(understudy) { @roles[understudy.index()] = none }
  @roles[item.index()] = role
}

// A piece that stands for nothing yet, for a role that has no item. There are more pieces than
// roles.
pub fn Casting.suggestion(self, role: Role) -> Tableware {
  free = Tableware.all.filter(piece => @role_of(:usual(piece)) is none)
  free.first_where(piece => piece.suits == role) else free.last() else panic("no item is free")
}

// Gives an item to each role that has none.
pub fn Casting.lay_table(edit self) {
  // The butler neither gives a fetched item a role, nor takes one from it.
  claim every slot: Slot {
    @role_of(:fetched(slot)) == (old self).role_of(:fetched(slot))
  }

  for role in all_roles() {
    if @item_for(role) is none { @cast(:usual(@suggestion(role)), role) }
  }
}

// Reads where a guest goes. Naming a guest and a room together isn't enough to move anyone.
part of speech

// Whether the room before these words only says which door, as in "the study's door".
fn names_a_door(after_room: [Token]) -> Bool {
  after_room.first_where(token => token.text != "s") is some(next)
    and next.is_one_of("door doors doorway entrance keyhole threshold")
}

// Whether the words after a verb of going lead into the room at `at`, and not past it, near it or
// to its door.
fn leads_into(rest: [Token], at: Size) -> Bool {
  way = rest[..at]
  if has(way, :it) or way.any(token => token.is_one_of("close glance halfway look near nowhere")) {
    return false
  }

  if names_a_door(rest[at + 1..]) and way.last()?.text != "through" { return false }

  last = way.find_last_where(token => not is_aside(token) and not token.is_one_of("his her"))
    else return true

  // An earlier "to" gives a purpose, as in "goes to listen at the library".
  if has(way[..last], :preposition(:to)) { return false }
  if way[..last].last() is some(limit) and limit.is_one_of("almost but except next") {
    return false
  }

  match way[last].word {
    :preposition(:to | :into | :within) => true
    else => way[last].is_one_of("for through toward towards")
  }
}

fn read_going(rest: [Token]) -> Deed? {
  first = try rest.find_where(token => token.word is :name(_))
  last = try rest.find_last_where(token => token.word is :name(_))
  (at, object, place): (Size, Name, Name?) = match mentions(rest)[..] {
    [(some(:from), place), (_, object)] => (last, object, place)
    [(_, object), (some(:from), place)] => (first, object, place)
    [(leading, object)] if leading != :from => (first, object, none)
    else => return none
  }

  if leads_into(rest, at) { Deed { verb: :go, object, place } } else { none }
}

// Reads the "salt to the tureen" that follows "move", from someone who is thinking of the table.
fn read_moving(rest: [Token]) -> Deed? {
  [(none, who), (some(:to | :into), _)] = mentions(rest)[..] else return none
  if rest[0].word != :name(who) { return none }

  Deed { ..try read_going(rest[1..]), who }
}

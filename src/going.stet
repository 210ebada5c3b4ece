// Reads where a guest goes. Naming a guest and a room together isn't enough to move anyone.
part of speech

// Whether the room before these words only says which door, as in "the study's door".
fn names_a_door(after_room: [Token]) -> Bool {
  after_room.first_where(token => not token.matches(:s)) is some(next) and next.matches(:doors)
}

// Where the word is that leads to a room, such as the "into" of "into his study", if there's one.
fn find_lead(way: [Token]) -> Size? {
  way.find_last_where(token => not is_aside(token) and not token.matches(:possessives))
}

// Whether the words after a verb of going lead into the room at `at`, and not past it, near it or
// to its door.
fn leads_into(rest: [Token], at: Size) -> Bool {
  way = rest[..at]
  if has(way, :it) or way.any(token => token.matches(:not_going_in)) { return false }

  if names_a_door(rest[at + 1..]) and not ends_in(way, :through) { return false }

  last = find_lead(way) else return true

  // An earlier "to" gives a purpose, as in "goes to listen at the library".
  if has(way[..last], :preposition(:to)) { return false }
  if way[..last].last() is some(limit) and limit.matches(:not_quite) { return false }

  match way[last].meaning {
    :preposition(:to | :into | :within) => true
    else => way[last].matches(:towards)
  }
}

// Whether a guest who's already in the room at `at` could do this without leaving it.
fn stays_inside(verb: Token, rest: [Token], at: Size) -> Bool {
  if verb.matches(:entering) or names_a_door(rest[at + 1..]) { return false }

  way = rest[..at]
  if find_lead(way) is some(lead) { return way[lead].matches(:inside_a_room) }

  verb.matches(:roaming) or way.any(token => token.matches(:about_a_room))
}

fn read_going(verb: Token, rest: [Token]) -> Deed? {
  first = try rest.find_where(token => token.meaning is :name(_))
  last = try rest.find_last_where(token => token.meaning is :name(_))
  (at, room, place): (Size, Name, Name?) = match names_in(rest)[..] {
    [(some(:from), place), (_, room)] => (last, room, place)
    [(_, room), (some(:from), place)] => (first, room, place)
    [(leading, room)] if leading != :from => (first, room, none)
    else => return none
  }

  if not leads_into(rest, at) { return none }

  Deed { action: if stays_inside(verb, rest, at) { :walk_about(room) } else { :go(room) }, place }
}

// Reads the "salt to the tureen" that follows "move", from someone who is thinking of the table.
fn read_moving(verb: Token, rest: [Token]) -> Deed? {
  [(none, who), (some(:to | :into), _)] = names_in(rest)[..] else return none
  if rest[0].meaning != :name(who) { return none }

  Deed { ..try read_going(verb, rest[1..]), who }
}

// Whether a word ahead of the room could be meant for a guest, as in "move the Duches to".
fn has_stranger(rest: [Token], room: Name) -> Bool {
  at = rest.find_where(token => token.meaning == :name(room)) else panic("the room is named there")
  way = if at > 0 and rest[at - 1].matches(:possessives) { rest[..at - 1] } else { rest[..at] }
  may_be_hidden = has(way, :preposition(:from))
  not way.all(token => {
    token.meaning is :name(_) | :verb(_)
      or token.is_preposition()
      or is_aside(token)
      or token.matches(:before_a_verb)
      or token.matches(:on_the_way)
      or (may_be_hidden and hiding_words.any(place => place.has(token.word)))
  })
}

// Reads what follows "move" or "slide".
fn read_order(verb: Token, rest: [Token]) -> Deed? {
  (who, way): (Name?, [Token]) = if rest.first()?.meaning is some(:name(:pronoun(figure))) {
    (:pronoun(figure), rest[1..])
  } else if read_moving(verb, rest) is some(deed) {
    return deed
  } else {
    (none, rest)
  }

  deed = try read_going(verb, way)
  :go(room) | :walk_about(room) = deed.action else panic("it's a move")
  if has_stranger(way, room) { none } else { Deed { ..deed, who } }
}

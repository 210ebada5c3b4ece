// Reads the hiding places that clues use, such as "the inkwell". Each counts as naming its room.
part of speech

// By room. They have no preposition, so that "from the inkwell" is found as well.
const hiding_words: List<List<Word>> =
  Room.all.map(room => without_fillers(words_in(hiding_place(:jewel, room))[1..]))

// This reads words and not tokens, which lose the inkwell of "in the inkwell he hides it".
fn names_hiding_place(words: [Word], room: Room) -> Bool {
  place = hiding_words[Int(room)]
  if not words.has(place[0]) { return false }

  kept = without_fillers(words)
  for at in 0..kept.size {
    if kept[at..].first_items(place.size) == place { return true }
  }

  false
}

// The words of a move that say where it starts, as in "from behind a book of sermons".
fn starting_point(words: [Word]) -> [Word] {
  for at, word in words {
    if word.matches(:from) or (word.matches(:out) and has_at(words, at + 1, :of)) {
      rest = words[at..]
      return rest[..rest.find_where(each => each.meaning is :name(_)) else rest.size]
    }
  }

  []
}

// The rooms of the hiding places that a clause has its guest use.
fn hiding_places_used(action: Action, words: [Word]) -> List<Room> {
  relevant = match action {
    :go(_) | :walk_about(_) => starting_point(words)
    :pick_up(_) | :keep(_, _) | :leave(_) | :stay => words
    :open_cabinet | :open_other => return []  // A room that's named there isn't checked either.
  }

  Room.all.filter(room => names_hiding_place(relevant, room))
}

// Adds the hiding places that the clause names. A thing can't go both in one and in a pocket.
fn with_hiding_places(take deed: Deed, words: [Word]) -> Deed? {
  deed.hiding_places = hiding_places_used(deed.action, words)
  is_both = deed.action is :keep(_, :into(_, _, _)) and not deed.hiding_places.is_empty()
  if is_both { none } else { deed }
}

// Reads the hiding places that clues use, such as "the inkwell". Each counts as naming its room.
part of speech

// By room. They have no preposition, so that "from the inkwell" is found as well.
const hiding_words: List<List<Text>> =
  Room.all.map(room => without_fillers(words_of(hiding_place(:jewel, room))[1..]))

// This reads words and not tokens, which lose the inkwell of "in the inkwell he hides it".
fn names_hiding_place(words: [Text], room: Room) -> Bool {
  place = hiding_words[Int(room)]
  words.has(place[0]) and " {without_fillers(words).join(" ")} ".contains(" {place.join(" ")} ")
}

// The words of a move that say where it starts, as in "from behind a book of sermons".
fn starting_point(words: [Text]) -> [Text] {
  for at, word in words {
    if word == "from" or (word == "out" and words.get(at + 1) == "of") {
      rest = words[at..]
      return rest[..rest.find_where(each => meaning(each) is :name(_)) else rest.size]
    }
  }

  []
}

// The rooms of the hiding places that a clause has its guest use.
fn hiding_places_used(verb: Verb, words: [Text]) -> List<Room> {
  if verb == :unlock { return [] }  // A room that's named there isn't checked either.

  relevant = if verb == :go { starting_point(words) } else { words }
  Room.all.filter(room => names_hiding_place(relevant, room))
}

// Reads what's put somewhere. "Puts", "leaves" and the like only mean that a guest parts with a
// thing if the rest of the clause agrees, so no word of it goes unread.
part of speech

// Finds the thing that's put somewhere, as in "puts down the key".
fn find_thing_put(verb: Token, rest: [Token]) -> Size? {
  at = try rest.find_where(token => token.meaning is :name(_) | :it)

  // "Her key" is an object, but "her the key" is a gift.
  is_bare = not rest[at].has_article and rest[at].meaning != :it
  is_object = rest[..at].all(token => {
    token.matches(:down)
      or (verb.matches(:leaving) and token.matches(:behind))
      or (is_bare and token.matches(:which_thing))
  })

  if is_object { at } else { none }
}

// The thing that's put somewhere, and the words that follow it.
fn thing_put(verb: Token, rest: [Token], it_means: Name?) -> (Name, [Token])? {
  at = try find_thing_put(verb, rest)
  object = if rest[at].meaning is :name(name) { name } else { try it_means }
  (object, rest[at + 1..])
}

fn read_pocket(ending: [Token], clause: Clause) -> Pocket? {
  at = try ending.find_where(token => not token.matches(:stowing))
  [preposition, whose, _, ..] = ending[at..] else return none
  if not preposition.matches(:inward) or not whose.matches(:possessives) { return none }

  var items = List<Item>()
  for (_, name) in names_in(ending) {
    if name is :role(:room(_)) { return none }
    if name is :item(item) { items.push(item) }
  }

  :into(owner_for(whose), items, clause.text())
}

// "In", "into" and "inside" are as good as each other.
fn plainly(tokens: [Token]) -> List<Word> {
  tokens.map(token => if token.matches(:inward) { Word("in") } else { copy token.word })
}

// What may follow a thing that's left, apart from a room. "Behind a book" is ahead of "behind".
fn resting_places() -> List<List<Word>> {
  phrases = Room.all.map(room => hiding_place(:jewel, room)) + WordList.resting_places.phrases()
  phrases.map(phrase => plainly(tokens_of(words_in(phrase))))
}

const places_to_leave = resting_places()

fn read_leaving(object: Name, ending: [Token]) -> Deed? {
  words = plainly(ending)
  var place: Name? = none, at: Size = 0
  while at < ending.size {
    ahead = words[at..]
    if places_to_leave.first_where(known => ahead.first_items(known.size) == known) is some(known) {
      at += known.size
    } else if place is none and ending[at].matches(:in_a_room) {
      :name(name) = (try ending.get(at + 1)).meaning else return none
      place = name
      at += 2
    } else {
      return none
    }
  }

  Deed { action: :leave(object), place }
}

// Reads what follows a verb of leaving, or "slips", which can only put a thing in a pocket.
fn read_putting(verb: Token, rest: [Token], it_means: Name?, clause: Clause) -> Deed? {
  (object, ending) = try thing_put(verb, rest, it_means)
  if read_pocket(ending, clause) is some(pocket) { return Deed { action: :keep(object, pocket) } }

  if verb.meaning == :verb(:leave) { read_leaving(object, ending) } else { none }
}

// Whether this is the "slips" of "slips it into the lock", and not that of "slips into the hall".
fn slips_something(verb: Token, rest: [Token], it_means: Name?) -> Bool {
  verb.matches(:slipping)
    and thing_put(verb, rest, it_means) is some((_, ending))
    and not ending.is_empty()
}

// A thing can only be put in "his ..." by a man, in "her ..." by a woman, and in neither if it's a
// room. A name or a call that's nobody's is left for the butler to stop when he gets to it.
fn Reading.pocket_problem(self, deed: Deed) -> Unclear? {
  :keep(_, :into(owner, items, clause)) = deed.action else return none
  for subject in deed.subjects() {
    figure: Figure? = match subject {
      some(name) => @figure_of(name)
      none if @last_call is some(number) => @case.call_numbered(number)?.statement.witness.figure
      none => (@earlier_guest else return :subject).figure
    }

    if figure is not none and figure != owner { return :clause(clause) }
  }

  if items.any(item => @casting.role_of(item) is some(:room(_))) { :clause(clause) } else { none }
}

// Reads whether a thing is taken. A verb of taking and a thing's name aren't enough.
part of speech

// Whether the guest takes a thing, going by the words between the guest and the verb.
fn really_takes(between: [Token]) -> Bool {
  if between.any(token => token.matches(:doubts)) { return false }

  to = between.find_where(token => token.meaning == :preposition(:to)) else return true
  between[..to].any(token => token.matches(:ways_to_take)) and between[to + 1..].all(is_aside)
}

// Whether the first thing after a verb of taking is taken, unlike that of "gets rid of the key".
fn takes_something(rest: [Token]) -> Bool {
  at = rest.find_where(token => token.meaning is :name(_) | :it) else return false
  not is_landmark(rest, at) or is_phrase(words_for(rest[..at]), :before_what_is_taken)
}

// Whether the words name a room, a hiding place or a guest, as "his study" does.
fn names_somewhere_else(tokens: [Token], casting: Casting) -> Bool {
  words = words_for(tokens)
  Room.all.any(room => names_hiding_place(words, room)) or tokens.any(token => match token.meaning {
    :name(:role(role)) => role is not :thing(_)
    :name(:item(item)) => casting.role_of(item) is some(:room(_) | :guest(_))
    else => false
  })
}

// Finds "from his pocket" or the like, where one of `leads` comes in place of "from". Returns whose
// it is, and the other words.
fn without_source(tokens: [Token], leads: WordList, casting: Casting) -> (Figure, List<Token>)? {
  for at, whose in tokens {
    if not whose.matches(:possessives) { continue }

    start =
      tokens[..at].find_last_where(token => not token.matches(:where_in_a_pocket)) else continue
    if not tokens[start].matches(leads) { continue }

    after = tokens[at + 1..]
    size = after.find_where(token => token.is_preposition() and not token.matches(:which_pocket))
      else after.size
    if after[..size].all(is_aside) or names_somewhere_else(after[..size], casting) { return none }

    return (owner_for(whose), tokens[..start] + after[size..])
  }

  none
}

// Whether it's "out" with nothing that it's out of, unlike "out of the drawer".
fn is_just_out(tokens: [Token]) -> Bool {
  at = tokens.find_last_where(token => token.meaning == :preposition(:from)) else return false
  next = tokens.get(at + 1)
  tokens[at].matches(:out)
    and not has(tokens[..at], :preposition(:from))
    and not (next is some(token) and (token.matches(:of) or token.meaning is :name(_)))
}

// Reads what follows a verb of taking, less the words for any pocket that the thing comes from.
fn read_thing_taken(rest: [Token], it_means: Name?, pocket: Pocket?) -> Deed? {
  if not takes_something(rest) { return none }

  (thing, place): (Name, Name?) = match names_in(rest)[..] {
    [] if has(rest, :it) => (try it_means, none)
    [(some(_), room)] if has(rest, :it) => (try it_means, room)
    [(none, name)] => (name, none)
    [(none, name), (some(:from | :into | :within), room)] => (name, room)
    else => return none
  }

  Deed { action: if pocket is some(from) { :keep(thing, from) } else { :pick_up(thing) }, place }
}

// Reads a clause of taking, whose verb is at `at`.
fn read_taking(words: [Token], at: Size, it_means: Name?, casting: Casting) -> Deed? {
  var rest = copy words[at + 1..]
  object = try rest.find_where(token => token.meaning is :name(_) | :it)

  // "Takes out the key" is "takes the key out".
  if is_phrase(words_for(rest[..object]), :taking_out) { rest.insert(object, rest.remove(0)) }

  is_pocketed = words[at].matches(:pocketing)
  if without_source(rest, :from_a_pocket, casting) is some((owner, others)) {
    return read_thing_taken(others, it_means, if is_pocketed { :own } else { :out_of(owner) })
  }

  if is_pocketed or is_just_out(rest) { return read_thing_taken(rest, it_means, :own) }

  // This finds "out of his pocket he takes it", and "he reaches into his pocket to take it".
  lead = words[..at].filter(token => token.meaning is not :name(_))
  source = without_source(lead, :reaching_a_pocket, casting)
  read_thing_taken(rest, it_means, source.map(((owner, _)) => Pocket.out_of(owner)))
}

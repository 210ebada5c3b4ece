// Reads a clause that has a verb: first who acts, and then the rest by the kind of verb.
part of speech

fn read_staying(rest: [Token]) -> Deed? {
  match names_in(rest)[..] {
    [] => Deed { action: :stay }
    [(_, place)] => Deed { action: :stay, place }
    else => none
  }
}

// Whether the guest does what the verb says, unlike one who "refuses to" or "almost" does it.
fn really_does(subject: [Token], verb: Verb) -> Bool {
  start = subject.find_where(token => token.meaning is :name(_) | :it).map(at => at + 1) else 0
  between = subject[start..]
  match verb {
    :go | :leave => between.all(token => is_aside(token) or token.matches(:before_a_verb))
    :pick_up => really_takes(between)
    :stay | :unlock => true
  }
}

// Whether the first to be named is the one who acts. "It" isn't, once a thing has been handled.
fn is_actor(subject: [Token], handled: Name?) -> Bool {
  if subject.find_where(token => token.meaning is :name(_)) is some(at) {
    // In "to begin with the Colonel goes", there's nobody else for him to be a landmark to.
    return subject[at].meaning is :name(:pronoun(_))
      or not is_landmark(subject, at)
      or subject[at - 1].meaning == :preposition(:within)
      or subject[..at - 1].all(token => token.matches(:before_a_subject))
  }

  at = subject.find_where(token => token.meaning == :it) else return true
  handled is none or is_landmark(subject, at)
}

// Reads a clause whose verb of going is at `at`. A few of those verbs have another use, which is
// tried first.
fn read_going_clause(words: [Token], at: Size, handled: Name?, clause: Clause) -> Deed? {
  (verb, rest) = (words[at], words[at + 1..])
  if at == 0 and verb.matches(:ordering) { return read_order(verb, rest) }

  // With no subject, the guest can follow the verb, as in "walk the salt to the tureen".
  moving = if at == 0 { read_moving(verb, rest) } else { none }

  // "Slips it into the hall" has no pocket, but it's no move of the guest's either.
  if slips_something(verb, rest, handled) {
    return read_putting(verb, rest, handled, clause) else moving
  }

  moving else read_going(verb, rest)
}

// Reads a clause whose first verb is at `at`.
fn Reading.read_deed(self, words: [Token], at: Size, clause: Clause) -> Deed? {
  :verb(verb) = words[at].meaning else panic("a verb was found there")
  (subject, rest) = (words[..at], words[at + 1..])
  who = match names_in(subject)[..] {
    [(_, name)] => some(name)
    // An unknown word here may be a misspelled name, and nobody else should act in its place.
    [] if not has(subject, :unknown) => @implied_subject()
    else => return none
  }

  // What's unlocked can come ahead of its verb, as in "it opens".
  if verb != :unlock and not is_actor(subject, @handled) { return none }
  if not really_does(subject, verb) { return none }

  deed = try match verb {
    :go => read_going_clause(words, at, @handled, clause)
    :pick_up => read_taking(words, at, @handled, @casting)
    :leave => read_putting(words[at], rest, @handled, clause)
    :stay => read_staying(rest)
    :unlock => read_unlocking(subject, rest)
  }

  // A guest who was found after the verb, as in "move him" or "opened by the Vicar", is the one.
  Deed { ..deed, who: deed.who else who }
}

// Finds the deeds that share a clause with a time or with another deed. Reading skips the words
// that it has no use for, so such a deed would be lost without a word.
part of speech

// Whether a verb that needs no object tells of a guest, going by the words before it. It doesn't in
// "the lights stay off" or "the door that opens".
fn is_guests_verb(before: [Token]) -> Bool {
  subject = before.last_where(token => not token.matches(:after_a_subject)) else return true
  not subject.matches(:not_a_guest) or before.any(token => token.matches(:dating))
}

// Whether a verb of unlocking is a deed, unlike the "open" of "lightning tears open the sky".
fn opens_something(before: [Token], verb: Token, after: [Token]) -> Bool {
  is_cabinet(after)
    or after.first()?.meaning == :it
    or (is_guests_verb(before) and (not verb.matches(:open) or ends_in(before, :but)))
}

// Where the verbs are. One in -ing only counts if it would be a step, as in "before taking it".
fn verbs_in(tokens: [Token]) -> List<(Size, Verb)> {
  var found = List<(Size, Verb)>()
  for at, token in tokens {
    if token.may_be_noun { continue }

    if token.meaning is :verb(verb) {
      found.push((at, verb))
    } else if token.word.verb_in_ing() is some(verb) and verb is :go | :pick_up | :leave {
      if not ends_in(tokens[..at], :not_doing) { found.push((at, verb)) }
    }
  }

  found
}

// The verbs that have all that a deed needs, unlike that of "lightning takes us unawares".
fn deeds_in(tokens: [Token]) -> List<Verb> {
  verbs = verbs_in(tokens)
  last_name = tokens.find_last_where(token => token.meaning is :name(_)) else 0
  var deeds = List<Verb>(), start: Size = 0
  for index, (at, verb) in verbs {
    end = verbs.get(index + 1).map(((next, _)) => next) else tokens.size
    (before, after) = (tokens[start..at], tokens[at + 1..end])
    start = at + 1

    // "To wait" and "to open the cabinet" only say what a guest has in mind, and are never steps.
    is_purpose = before.last()?.meaning == :preposition(:to)
    is_deed = match verb {
      :go => at < last_name or after.first()?.meaning == :it
      :pick_up => takes_something(after)
      :leave => find_thing_put(tokens[at], after) is not none
      :stay => not is_purpose and is_guests_verb(before)
      :unlock => not is_purpose and opens_something(before, tokens[at], after)
    }

    if is_deed { deeds.push(verb) }
  }

  deeds
}

// Whether a verb comes straight before a name or "it". After a first verb that isn't of going, one
// of going also counts before "to" or "into", unlike the "step" of "goes step by step into".
fn has_verb_with_object(first: Verb, rest: [Token]) -> Bool {
  for at in 1..rest.size {
    match (rest[at - 1].meaning, rest[at].meaning) {
      (:verb(_), :name(_) | :it) => return true
      (:verb(:go), :preposition(:to | :into)) if first != :go => return true
      else => {}
    }
  }

  false
}

// Whether the words after a clause's first verb hold another deed. It takes two rules. `deeds_in`
// finds an object that's further off, as in "but picks up the key", but passes over a verb that may
// be a noun or a purpose, and can't tell a second move from the way of the first. An object
// straight after the verb settles those, as in "to open it" or "but enters the hall".
fn has_second_deed(first: Verb, rest: [Token]) -> Bool {
  has_verb_with_object(first, rest) or deeds_in(rest).any(other => other != :go or first != :go)
}

const joints = words_in(WordList.joints.words)

// Whether a part of the clause could stand alone with no verb, as in "but he is in the hall".
fn has_verbless_part(words: [Word]) -> Bool {
  joints.any(joint => {
    words.has(joint) and words.split_where(word => word == joint).any(part => {
      tokens = tokens_of(part)
      not tokens.any(token => token.meaning is :verb(_)) and read_verbless(tokens) is not none
    })
  })
}

// Whether the clause has a time and a deed, or two deeds. A call or a casting counts as one.
fn is_crowded(words: [Word], tokens: [Token]) -> Bool {
  if has_any(words, :clue) and has_any(words, :lie) { return read_call(tokens) is none }
  if is_about_time(words) { return not deeds_in(tokens).is_empty() }

  // Names ahead of the verb are nobody's object, as in "taking care the Colonel goes".
  at = tokens.find_where(token => token.meaning is :verb(_)) else tokens.size
  if not deeds_in(tokens[..at].filter(token => token.meaning is not :name(_))).is_empty() {
    return true
  }

  tokens.get(at)?.meaning is some(:verb(verb))
    and (has_second_deed(verb, tokens[at + 1..]) or has_verbless_part(words))
}

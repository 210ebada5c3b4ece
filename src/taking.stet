// Reads whether a thing is taken. A verb of taking and a thing's name aren't enough.
part of speech

const doubts = "almost can could may might should would"

// A guest who does one of these "to take" a thing takes it, unlike one who "tries to".
const ways_to_take = "bend bends bent kneel kneels knelt manage manages managed pause pauses "
  + "paused reach reaches reached stoop stoops stooped stop stops stopped"

// Whether the guest takes a thing, going by the words between the guest and the verb.
fn really_takes(between: [Token]) -> Bool {
  if between.any(token => token.is_one_of(doubts)) { return false }

  to = between.find_where(token => token.word == :preposition(:to)) else return true
  between[..to].any(token => token.is_one_of(ways_to_take)) and between[to + 1..].all(is_aside)
}

// Whether the first thing after the verb is its object, unlike that of "gets rid of the key".
fn has_object(rest: [Token]) -> Bool {
  at = rest.find_where(token => token.word is :name(_) | :it) else return false
  not is_landmark(rest, at)
    or rest[..at].map(token => token.text[..])[..] is ["hold" | "possession", "of"]
}

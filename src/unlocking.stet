// Reads whether it's the cabinet that's unlocked or opened, and not something near it.
part of speech

// Whether the words after the verb name the cabinet or its door, unlike "the door by the cabinet".
fn is_cabinet(rest: [Token]) -> Bool {
  at = rest.find_where(token => token.meaning == :cabinet) else return false
  for index, token in rest[..at] {
    is_part = token.matches(:of) or (token.matches(:to) and ends_in(rest[..index], :door))
    if token.is_preposition() and not is_part { return false }
  }

  true
}

// Reads "the Colonel opens the cabinet", or "the cabinet is opened by the Colonel".
fn read_unlocking(subject: [Token], rest: [Token]) -> Deed {
  if subject.first()?.meaning != :cabinet {
    return Deed { action: if is_cabinet(rest) { :open_cabinet } else { :open_other } }
  }

  by = rest.find_where(token => token.matches(:by)).map(at => at + 1) else rest.size
  opener = if rest.get(by)?.meaning is some(:name(name)) { some(name) } else { none }
  Deed { who: opener, action: :open_cabinet }
}

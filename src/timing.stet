// Reads the clauses that make time pass: flashes of lightning, and the lights.
part of speech

fn is_about_time(words: [Word]) -> Bool {
  has_any(words, :sources_of_light) or has_any(words, :flashing)
}

// Whether a time begins with "after", "following" or "before", but for words that are skipped, as
// in "just after the flash". "The following flash" is only the next one.
fn dates_a_deed(words: [Word]) -> Bool {
  at = words.find_where(word => word.matches(:after_or_before)) else return false
  lead = words[..at]
  if words[at].matches(:following) and has_any(lead.last_items(1), :the_or_a) { return false }

  not is_about_time(lead) and tokens_of(lead).all(token => token.meaning == :unknown)
}

// Whether the clause tells of one flash of lightning, and of nothing that a guest does.
fn is_one_flash(words: [Word]) -> Bool {
  if is_phrase(words.last_items(3), :in_a_flash) { return false }
  if has_phrase(words, :figures_of_speech) { return false }
  if has_any(words, :not_one_flash) and has_any(without_phrases(words, :idioms), :not_one_flash) {
    return false
  }

  if words.count(word => word.matches(:flashing)) > 1 { return false }
  if words.count(word => word.matches(:lightning)) > 1 { return false }

  // "Flashes" may be a plural, or what a guest does with a torch, unless it's the lightning's verb.
  if words.find_where(word => word.matches(:flashes)) is some(at) {
    return has_any(words[..at], :sources_of_light)
      or words.all(word => word.matches(:flashes) or word.matches(:it_again))
  }

  // This is the end of a sentence such as "He goes to the hall and waits for the flash."
  words[0].meaning is not :verb(:pick_up | :leave | :stay | :unlock)
}

fn is_number(word: Word) -> Bool { word.ordinal() is not none or word.has_digit() }

// Reads the number at `at`, if it says which flash it is and not how many, or how long.
fn flash_number(words: [Word], at: Size) -> Int? {
  ahead = words[at + 1..]
  if words[at].ordinal() is some(number) {
    names_a_flash = has_any(ahead.first_items(1), :ranked) or has_any(ahead.first_items(2), :flash)
    return if names_a_flash { number } else { none }
  }

  if not has_any(words[..at].last_items(1), :numbered) { return none }
  if has_any(words, :flashes) { return none }

  (try words[at].digits()).to_int()
}

// Whether a flash is only spoken of, as in "afraid of the lightning" or "hoping for a flash".
fn only_mentions_flash(words: [Word]) -> Bool {
  noun = words.find_where(word => word.matches(:flash_nouns)) else return false
  lead = words[..noun].find_last_where(word => not word.matches(:which_flash)) else return false
  if not words[noun..].all(word => word.matches(:flash_nouns) or word.matches(:of)) { return false }

  if words[lead].matches(:for) { return not has_any(words[..lead].last_items(1), :time_for) }

  words[lead].matches(:without)
    or (has_any(words[lead..], :the) and not words[lead].matches(:leading_to_a_flash))
}

// Whether it's "after the flash", which may have been told, and not "after the next flash".
fn looks_back(words: [Word]) -> Bool {
  if has_any(words, :fading) and not has_any(words, :new_flash) { return true }

  at = words.find_where(word => word.matches(:after))
    else words.find_where(word => word.matches(:during))
    else return false
  match words[at + 1..] {
    // This is "after that, lightning strikes".
    [that, noun, _, ..] if that.matches(:that_or_this) and noun.matches(:lightning) => false
    [noun] if noun.matches(:flash_nouns) => not words[at].matches(:following)
    [the, noun, ..] if the.matches(:definite) and noun.matches(:flash_nouns) => true
    [the, which, noun, ..] if the.matches(:definite) and noun.matches(:flash) =>
      not which.matches(:not_that_flash)
    else => false
  }
}

// Whether it's "the lights come on", or just "lights", and not "lights a candle".
fn do_lights_come_on(words: [Word]) -> Bool {
  // Without its article it may be a verb, as in "lightning flashes, and the house lights up".
  if has_any(words, :house) and not has_phrase(words, :the_lights) { return false }

  words.all(word => word.matches(:lights_coming_on) or word.matches(:about_the_lights))
    and (has_any(words, :lights_coming_on) or has_any(words.last_items(1), :lights))
}

fn undescribed(clause: [Word]) -> List<Word> {
  clause.filter(word => not word.ends_in_ly() and not word.matches(:kinds_of_flash))
}

// The time that's named at `at`, or after "before" or "by" the start of the spell that leads up to
// it. The "by" of "lit by the first flash" may not say when.
fn until(clause: [Word], at: Size, named: Time) -> Sentence? {
  lead = clause[..at]
  if lead.find_last_where(word => word.matches(:by)) is some(by)
      and not without_fillers(lead[..by]).is_empty() {
    return none
  }

  :until(try Time.of(if has_any(lead, :holding_back) { named - 1 } else { named }))
}

// Reads "flash", "after the flash", "the second flash" or "before flash 3".
fn read_flash(clause: [Word]) -> Sentence? {
  words = undescribed(clause)
  if not is_one_flash(words) or only_mentions_flash(words) { return none }

  if words.find_where(word => is_number(word)) is some(at) {
    if words[at + 1..].any(word => is_number(word)) { return none }

    named = try Time.of(try flash_number(words, at))
    return until(clause, clause.find(words[at]) else panic("it's one of the words"), named)
  }

  if has_any(words, :holding_back) { return none }

  if looks_back(words) { :after_flash } else { :flash }
}

fn read_time(clause: [Word]) -> Sentence? {
  if has_any(clause, :lightning) or has_any(clause, :flashing) { return read_flash(clause) }

  lights = try clause.find_where(word => word.matches(:lights))
  words = undescribed(clause)
  if has_any(words, :lights_going_out) and not has_any(words, :up) {
    return until(clause, lights, 0)
  }

  if do_lights_come_on(words) { until(clause, lights, lights_on) } else { none }
}

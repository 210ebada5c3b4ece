// Reads the clauses that make time pass: flashes of lightning, and the lights.
part of speech

fn is_about_time(words: [Text]) -> Bool {
  has_any(words, :sources_of_light) or has_any(words, :flashing)
}

// Makes "by now" into just "now".
fn with_plain_now(words: [Text]) -> List<Text> {
  var plain = List<Text>()
  for at, word in words {
    if word != "by" or words.get(at + 1) != "now" { plain.push(word) }
  }

  plain
}

// Whether a time begins with "after", "following" or "before", but for words that are skipped, as
// in "just after the flash". "The following flash" is only the next one.
fn dates_a_deed(words: [Text]) -> Bool {
  at = words.find_where(word => word[..] is "after" | "following" | "before") else return false
  lead = words[..at]
  if words[at] == "following" and has_any(lead.last_items(1), :the_or_a) { return false }

  not is_about_time(lead) and tokens_of(lead).all(token => token.meaning == :unknown)
}

// Phrases in which those words do no harm.
const idioms = ["at last", "at once", "once again", "once more"]

// Phrases that only sound like one flash.
const figures_of_speech = [
  "ahead of",
  "as a flash",
  "fast as",
  "last flash",
  "like a flash",
  "like lightning",
  "prior to",
  "quick as",
  "a second lightning",
]

// Whether the clause tells of one flash of lightning, and of nothing that a guest does.
fn is_one_flash(words: [Text]) -> Bool {
  var phrase = " {words.join(" ")} "
  if phrase.ends_with(" in a flash ")
      or figures_of_speech.any(each => phrase.contains(" {each} ")) {
    return false
  }

  for idiom in idioms { phrase = phrase.replace(" {idiom} ", " ") }
  if phrase.words().any(word => WordList.not_one_flash.has(word)) { return false }
  if words.count(word => WordList.flashing.has(word)) > 1 { return false }
  if words.count(word => word == "lightning") > 1 { return false }

  // "Flashes" may be a plural, or what a guest does with a torch, unless it's the lightning's verb.
  if words.find_where(word => word[..] is "flashes" | "flashed") is some(at) {
    return has_any(words[..at], :sources_of_light)
      or words.all(word => word[..] is "it" | "flashes" | "flashed" | "again")
  }

  // This is the end of a sentence such as "He goes to the hall and waits for the flash."
  meaning(words[0]) is not :verb(:pick_up | :leave | :stay | :unlock)
}

fn is_number(word: Str) -> Bool {
  ordinals.has(word) or word.bytes.any(byte => byte.is_digit())
}

// Reads the number at `at`, if it says which flash it is and not how many, or how long.
fn flash_number(words: [Text], at: Size) -> Int? {
  ahead = words[at + 1..]
  if ordinals.find(words[at]) is some(index) {
    names_a_flash = has_any(ahead.first_items(1), :ranked) or has_any(ahead.first_items(2), :flash)
    return if names_a_flash { index + 1 } else { none }
  }

  if not has_any(words[..at].last_items(1), :numbered) { return none }
  if has_any(words, :flashes) { return none }

  words[at].to_int()
}

// Whether a flash is only spoken of, as in "afraid of the lightning" or "hoping for a flash".
fn only_mentions_flash(words: [Text]) -> Bool {
  noun = words.find_where(word => word[..] is "flash" | "lightning") else return false
  lead = words[..noun].find_last_where(word => not WordList.which_flash.has(word)) else return false
  if words[noun..].any(word => word[..] is not "flash" | "of" | "lightning") { return false }

  if words[lead] == "for" { return not has_any(words[..lead].last_items(1), :time_for) }

  words[lead] == "without"
    or (has_any(words[lead..], :the) and not WordList.leading_to_a_flash.has(words[lead]))
}

// Whether it's "after the flash", which may have been told, and not "after the next flash".
fn looks_back(words: [Text]) -> Bool {
  if has_any(words, :fading) and not has_any(words, :new_flash) { return true }

  at = words.find_where(word => word == "after")
    else words.find_where(word => word[..] is "at" | "during" | "following" | "in" | "since")
    else return false
  match words[at + 1..].map(word => word[..])[..] {
    ["that" | "this", "lightning", _, ..] => false  // This is "after that, lightning strikes".
    ["flash" | "lightning"] => words[at] != "following"
    ["the" | "that" | "this", "flash" | "lightning", ..] => true
    ["the" | "that" | "this", which, "flash", ..] =>
      which is not "next" | "following" | "the" | "a" | "another"
    else => false
  }
}

// Whether it's "the lights come on", or just "lights", and not "lights a candle".
fn do_lights_come_on(words: [Text]) -> Bool {
  // Without its article it may be a verb, as in "lightning flashes, and the house lights up".
  if has_any(words, :house) and not words.join(" ").contains("the lights") { return false }

  words.all(word => WordList.lights_coming_on.has(word) or WordList.about_the_lights.has(word))
    and (has_any(words, :lights_coming_on) or words.last() == "lights")
}

fn undescribed(clause: [Text]) -> List<Text> {
  clause.filter(word => not word.ends_with("ly") and not WordList.kinds_of_flash.has(word))
}

// The time that's named at `at`, or after "before" or "by" the start of the spell that leads up to
// it. The "by" of "lit by the first flash" may not say when.
fn until(clause: [Text], at: Size, named: Time) -> Sentence? {
  lead = clause[..at]
  if lead.find_last_where(word => word == "by") is some(by)
      and not without_fillers(lead[..by]).is_empty() {
    return none
  }

  :until(try Time.of(if has_any(lead, :holding_back) { named - 1 } else { named }))
}

// Reads "flash", "after the flash", "the second flash" or "before flash 3".
fn read_flash(clause: [Text]) -> Sentence? {
  words = undescribed(clause)
  if not is_one_flash(words) or only_mentions_flash(words) { return none }

  if words.find_where(word => is_number(word)) is some(at) {
    if words[at + 1..].any(word => is_number(word)) { return none }

    named = try Time.of(try flash_number(words, at))
    return until(clause, clause.find(words[at]) else panic("it's one of the words"), named)
  }

  if has_any(words, :holding_back) { return none }

  if looks_back(words) { :after_flash } else { :flash }
}

fn read_time(clause: [Text]) -> Sentence? {
  if has_any(clause, :lightning) or has_any(clause, :flashing) { return read_flash(clause) }

  lights = try clause.find_where(word => word == "lights")
  words = undescribed(clause)
  if has_any(words, :lights_going_out) and not has_any(words, :up) {
    return until(clause, lights, 0)
  }

  if do_lights_come_on(words) { until(clause, lights, lights_on) } else { none }
}

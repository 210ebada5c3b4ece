// Reads a line of narration, such as "The salt creeps into the gravy boat and takes the olive."
part putting

import ./casting { Item, Role }
import ./evidence { hiding_place, ordinals }
import ./house { Figure, Room }
import ./scene { Time, lights_on }
import ./vocabulary { Name, Preposition, Token, Verb, Word, meaning, tokens_of, words_of }

pub data Deed {
  who: Name? = none,  // If it's none, whoever acted last.
  verb: Verb,
  object: Name? = none,    // The room that's entered, or the thing that's handled.
  place: Name? = none,     // Where the player says that the guest is beforehand.
  pocket: Pocket? = none,  // Where a thing that's picked up goes. The guest may have it already.
}

pub type Sentence = cast(Item, Role) | deed(Deed) | flash | until(Time)

pub data Unclear { clause: Text }

data Clause { words: List<Text> = [], follows_and: Bool = false }

fn clauses_of(words: [Text]) -> List<Clause> {
  var clauses = List<Clause>(), clause = Clause {}
  for word in words {
    if word[..] is "," | "and" | "then" | "while" {
      clauses.push(clause)
      clause = Clause { follows_and: word == "and" }
    } else {
      clause.words.push(word)
    }
  }

  (clauses + [clause]).filter(each => each.words.any(word => meaning(word) != :filler))
}

fn has_any(words: [Text], choices: Str) -> Bool { words.any(word => choices.words().has(word)) }

fn has(tokens: [Token], word: Word) -> Bool { tokens.any(token => token.word == word) }

// Reads "flash", "the second flash", "before flash 3" or "the lights come on".
fn read_time(words: [Text]) -> Sentence? {
  is_before = has_any(words, "before by")
  var number = words.filter_map(word => word.to_int()).first()
  if ordinals.find_where(ordinal => has_any(words, ordinal)) is some(at) { number = at + 1 }
  if has_any(words, "lights") {
    number = if has_any(words, "out off fail failed") { 0 } else { lights_on }
  }

  named = number else return if is_before { none } else { :flash }
  :until(try Time.of(if is_before { named - 1 } else { named }))
}

// The names in some words, each with the preposition that led to it.
fn mentions(words: [Token]) -> List<(Preposition?, Name)> {
  var found = List<(Preposition?, Name)>(), leading: Preposition? = none
  for token in words {
    if token.word is :preposition(preposition) { leading = preposition }
    if token.word is :name(name) {
      found.push((leading, name))
      leading = none
    }
  }

  found
}

fn read_predicate(verb: Verb, words: [Token], it_means: Name?) -> Deed? {
  match (verb, mentions(words)[..]) {
    (:unlock, _) => Deed { verb }
    (:stay, []) => Deed { verb }
    (:stay, [(_, place)]) => Deed { verb, place }
    (:go, [(some(:from), place), (_, object)]) => Deed { verb, object, place }
    (:go, [(_, object), (some(:from), place)]) => Deed { verb, object, place }
    (:go, [(leading, object)]) if leading != :from => Deed { verb, object }
    (:go | :stay, _) => none
    (_, []) if has(words, :it) => Deed { verb, object: try it_means }
    (_, [(some(_), place)]) if has(words, :it) => Deed { verb, object: try it_means, place }
    (_, [(none, object)]) => Deed { verb, object }
    (_, [(none, object), (some(:from | :into | :within), place)]) => Deed { verb, object, place }
    else => none
  }
}

// Reads "salt is the colonel", "salt to the tureen" or "salt is in the tureen".
fn read_verbless(words: [Token]) -> Sentence? {
  match mentions(words)[..] {
    [(none, who), (some(:to | :into), object)] => :deed(Deed { who, verb: :go, object })
    [(none, who), (some(:within), place)] => :deed(Deed { who, verb: :stay, place })
    [(none, :item(item)), (none, :role(role))] if has(words, :equals) => :cast(item, role)
    [(none, :role(role)), (none, :item(item))] if has(words, :equals) => :cast(item, role)
    else => none
  }
}

// Words that add nothing to a step, and can't take it back.
const asides =
  "again all alone both each first herself himself just later soon straight together too"

const auxiliaries = "did do does had has have must will"

// Whether the guest does what the verb says, unlike one who "refuses to" or "almost" does it.
fn really_does(subject: [Token]) -> Bool {
  start = subject.find_where(token => token.word is :name(_) | :it).map(at => at + 1) else 0
  subject[start..].all(token => token.is_one_of(asides) or token.is_one_of(auxiliaries))
}

// A deed with no subject shares that of the line's previous one. "It" is the thing last handled.
fn read_sentence(words: [Token], previous: Deed?, handled: Name?, clause: Str) -> Sentence? {
  at = words.find_where(token => token.word is :verb(_)) else return read_verbless(words)
  :verb(verb) = words[at].word else panic("a verb was found there")
  (subject, rest) = (words[..at], words[at + 1..])
  who = match mentions(subject)[..] {
    [(_, name)] => some(name)
    // An unknown word here may be a misspelled name, and nobody else should act in its place.
    [] if not has(subject, :unknown) => previous?.who
    else => return none
  }

  is_putting = verb == :leave or slips_something(words[at], rest, handled)
  if is_putting and not really_does(subject) { return none }
  if is_putting and read_putting(words[at], rest, handled, clause) is some(deed) {
    return :deed(Deed { ..deed, who })
  }

  // This is the "move the salt to the tureen" of someone who is thinking of the table.
  if verb == :go and at == 0 and read_verbless(rest) is some(:deed(deed)) { return :deed(deed) }

  if is_putting { return none }

  :deed(Deed { ..try read_predicate(verb, rest, handled), who })
}

// Reads the whole line, or fails with the first clause that it can't follow.
pub fn read(words: [Text]) -> List<Sentence> {
  var sentences = List<Sentence>(), previous: Deed? = none, handled: Name? = none
  var company = List<Name>()  // The salt, in "the salt and the pepper go to the tureen".
  for clause in clauses_of(words) {
    unclear = Unclear { clause: clause.words.join(" ") }
    tokens = tokens_of(clause.words)
    if has(tokens, :negation) { fail unclear }

    // In "puts the key and the ruby in the study", the ending was meant for the key as well.
    if clause.follows_and
        and previous?.verb == :leave
        and tokens.map(token => token.word)[..] is [:name(_), :preposition(:within), :name(_)] {
      fail unclear
    }

    var sentence: Sentence? = none
    if has_any(clause.words, "flash flashes flashed lightning lights") {
      if mentions(tokens).is_empty() { sentence = read_time(clause.words) }
    } else if tokens[..] is [Token { word: :name(name), .. }] {
      if clause.follows_and and previous is some(deed) and deed.verb is :pick_up | :leave {
        sentence = :deed(Deed { ..deed, object: name })
      } else {
        company.push(name)
        continue
      }
    } else {
      sentence = read_sentence(tokens, previous, handled, unclear.clause)
    }

    if sentence is some(:deed(deed)) {
      for who in company { sentences.push(:deed(Deed { ..deed, who })) }
      company.clear()
      previous = deed
      if deed.verb is :pick_up | :leave { handled = deed.object }
    }

    if not company.is_empty() { fail unclear }
    sentences.push(sentence else fail unclear)
  }

  if sentences.is_empty() or not company.is_empty() { fail Unclear { clause: words.join(" ") } }

  sentences
}

// Splits a line into clauses, and makes every change to their words before any is read.
part of speech

data Clause {
  said: List<Text> = [],
  words: List<Word> = [],  // The same, as `plain_words` makes them.
  follows_and: Bool = false,
  ends_sentence: Bool = false,
  is_question: Bool = false,
}

fn Clause.is_empty(self) -> Bool { @words.all(word => word.meaning == :filler) }

fn Clause.text(self) -> Text {
  @said.join(" ") + if @is_question { "?" } else { "" }
}

fn Clause.unclear(self) -> Unclear { :clause(@text()) }

// Makes "by now" into just "now".
fn with_plain_now(take words: List<Word>) -> List<Word> {
  if not has_any(words, :now) { return words }

  var plain = List<Word>()
  for word in take words {
    if word.matches(:now) and has_at(plain, plain.size - 1, :by) { _ = plain.pop() }
    plain.push(word)
  }

  plain
}

// Makes "move him" into "move he", and "move her" into "move she".
fn with_pronoun(take words: List<Word>) -> List<Word> {
  verb = words.find_where(word => word.meaning != :filler) else return words
  at = words[verb + 1..].find_where(word => word.meaning != :filler) else return words
  if words[verb].matches(:ordering) {
    edit object = words[verb + 1 + at]
    if object.matches(:him) {
      object = Word("he")
    } else if object.matches(:her) {
      object = Word("she")
    }
  }

  words
}

// Fetched names come first, while their words are as they were said. "By now" goes next, so that
// the "move" of "by now move him" opens its clause.
fn plain_words(said: [Text], casting: Casting) -> List<Word> {
  if said.is_empty() { return [] }

  with_pronoun(with_plain_now(with_tags(said, casting)))
}

fn clauses_of(words: [Text], casting: Casting) -> List<Clause> {
  var clauses = List<Clause>(), clause = Clause {}
  for word in words + ["."] {
    stop = stop_for(word) else {
      clause.said.push(word)
      continue
    }

    clause.words = plain_words(clause.said, casting)
    is_empty = clause.is_empty()
    follows_and = stop == :addition or (clause.follows_and and is_empty)
    if not is_empty or (stop == :question_mark and not clause.words.is_empty()) {
      clauses.push(clause)
    }

    clause = Clause { follows_and }

    // A mark that comes straight after another, as in "!?", belongs to the same clause.
    if clauses.is_empty() { continue }
    edit last = clauses[clauses.size - 1]
    if stop == :full_stop { last.ends_sentence = true }
    if stop == :question_mark { last.is_question = true }
  }

  clauses
}

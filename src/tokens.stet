// Picks out the words of a clause that matter, and has the helpers that the other parts share.
part of speech

// A word of a clause, with what it means there.
data Token { word: Word, meaning: Meaning, has_article: Bool, may_be_noun: Bool }

fn Token.matches(self, list: WordList) -> Bool { @word.matches(list) }

fn Token.is_preposition(self) -> Bool { @meaning is :preposition(_) or @matches(:relations) }

// Whether a preposition leads to the word at `at`, as in "the man behind the Duchess".
fn is_landmark(tokens: [Token], at: Size) -> Bool {
  tokens[..at].last() is some(before) and before.is_preposition()
}

fn is_aside(token: Token) -> Bool { token.matches(:asides) }

fn has(tokens: [Token], wanted: Meaning) -> Bool { tokens.any(token => token.meaning == wanted) }

fn has_any(words: [Word], list: WordList) -> Bool { words.any(word => word.matches(list)) }

// Whether there's a word at `at`, and it's in the list.
fn has_at(words: [Word], at: Int, list: WordList) -> Bool {
  words.get(at) is some(word) and word.matches(list)
}

fn ends_in(tokens: [Token], list: WordList) -> Bool {
  tokens.last() is some(last) and last.matches(list)
}

fn words_for(tokens: [Token]) -> List<Word> { tokens.map(token => copy token.word) }

// The names in some words, each with the preposition that led to it.
fn names_in(tokens: [Token]) -> List<(Preposition?, Name)> {
  var found = List<(Preposition?, Name)>(), leading: Preposition? = none
  for token in tokens {
    if token.meaning is :preposition(preposition) { leading = preposition }
    if token.meaning is :name(name) {
      found.push((leading, name))
      leading = none
    }
  }

  found
}

// Whom a "his" or a "her" suits.
fn owner_for(whose: Token) -> Figure {
  if whose.matches(:his) { :man } else { :woman }
}

fn without_fillers(words: [Word]) -> List<Word> { words.filter(word => word.meaning != :filler) }

// After "the" or "his" a verb is a noun, as in "his pocket". So is a word that would be skipped, if
// it can't be describing one, as in "her brolly".
fn meaning_after_determiner(word: Word, is_last: Bool) -> Meaning {
  match word.meaning {
    :verb(_) => :unknown
    :filler if is_last or not word.ends_in_ly() => :unknown
    meaning => meaning
  }
}

const longest_phrase = 6  // In words, ahead of its noun.

// Whether the verb at `at` may only be part of a phrase, as in "on tiptoe", "his coat pocket", "a
// creeping dread" or "the newly opened cabinet".
fn may_be_noun(words: [Word], at: Size) -> Bool {
  if not words[at].matches(:doubtful_verbs) and words[at].verb_in_ing() is none { return false }

  // An object shows that it's a verb. "Wait" takes none, as in "after a long wait the sky flashes".
  if has_at(words, at + 1, :before_an_object) and not words[at].matches(:wait) { return false }

  for word in reverse words[..at].last_items(longest_phrase) {
    if word.matches(:phrase_openers) { return true }
    if word.matches(:joints) or word.matches(:flash_nouns) { return false }
    if word.meaning is not :unknown | :filler { return false }
  }

  false
}

// Whether a word that's mostly skipped matters here, as in "all but the Duchess" or "next to".
fn qualifies(word: Word, ahead: [Word]) -> Bool {
  next = ahead.first() else return false
  (word.matches(:but) and not next.ends_in_ly()) or (word.matches(:next) and next.matches(:to))
}

// Drops the words that describe a name that comes next. `article` is where its "the" was, if it has
// one. Only one of them may be a stranger, or "the room with key" would be a kind of key.
fn drop_description(edit tokens: List<Token>, article: Size?) {
  if article is some(start)
      and tokens[start..].all(token => token.meaning == :unknown)
      and tokens[start..].count(token => not token.matches(:adjectives)) <= 1 {
    tokens.truncate(start)
  }

  // The "dark" of "in the dark the Colonel" comes before his article, and doesn't describe him.
  while tokens.size > (article else 0)
      and tokens.last() is some(last)
      and last.matches(:adjectives) {
    _ = tokens.pop()
  }
}

// Whether the word at `at` is the "pot" of "pepper pot", or the like.
fn is_end_of_name(words: [Word], at: Size) -> Bool {
  at > 0 and words[at].trails_a_name() and words[at - 1].meaning is :name(:item(_) | :role(_))
}

// Whether the word at `at` is half of "no doubt", which denies nothing, though either word would.
fn is_in_no_doubt(words: [Word], at: Size) -> Bool {
  (words[at].matches(:no) and has_at(words, at + 1, :doubt))
    or (words[at].matches(:doubt) and has_at(words, at - 1, :no))
}

// What the word at `at` means beside its neighbours. `is_first` if all before it was skipped.
fn meaning_in_clause(words: [Word], at: Size, is_first: Bool) -> Meaning {
  word = words[at]
  if has_at(words, at - 1, :articles) or has_at(words, at - 1, :possessives) {
    meaning_after_determiner(word, is_last: at + 1 == words.size)
  } else if is_end_of_name(words, at) {
    :filler
  } else if is_in_no_doubt(words, at) {
    if word.matches(:doubt) { :unknown } else { :filler }  // The two count as one unknown word.
  } else if not is_first and qualifies(word, words[at + 1..]) {
    :unknown
  } else {
    word.meaning
  }
}

// The words of a clause that matter. "The wretched Colonel Blunt" is one token.
fn tokens_of(words: [Word]) -> List<Token> {
  var tokens = List<Token>(), article: Size? = none
  for at, word in words {
    if word.matches(:articles) {
      article = tokens.size
      continue
    }

    meaning = meaning_in_clause(words, at, is_first: tokens.is_empty())
    var has_article = false
    if meaning is :name(_) {
      drop_description(edit tokens, article)
      has_article = article.take() == tokens.size        // Otherwise it was an earlier word's.
      if tokens.last()?.meaning == meaning { continue }  // This is the "Blunt" of "Colonel Blunt".
    }

    if meaning != :filler {
      tokens.push(Token { word, meaning, has_article, may_be_noun: may_be_noun(words, at) })
    }
  }

  tokens
}

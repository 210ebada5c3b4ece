// Picks out the words of a clause that matter, and has the helpers that the other parts share.
part of speech

// A word of a clause, with what it means there.
data Token { text: Text, meaning: Meaning, has_article: Bool, may_be_noun: Bool }

fn Token.matches(self, list: WordList) -> Bool { list.has(@text) }

fn Token.is_preposition(self) -> Bool { @meaning is :preposition(_) or @matches(:relations) }

// Whether a preposition leads to the word at `at`, as in "the man behind the Duchess".
fn is_landmark(tokens: [Token], at: Size) -> Bool {
  tokens[..at].last() is some(before) and before.is_preposition()
}

fn is_aside(token: Token) -> Bool { token.matches(:asides) }

fn has(tokens: [Token], wanted: Meaning) -> Bool { tokens.any(token => token.meaning == wanted) }

fn has_any(words: [Text], list: WordList) -> Bool { words.any(word => list.has(word)) }

// The names in some words, each with the preposition that led to it.
fn names_in(tokens: [Token]) -> List<(Preposition?, Name)> {
  var found = List<(Preposition?, Name)>(), leading: Preposition? = none
  for token in tokens {
    if token.meaning is :preposition(preposition) { leading = preposition }
    if token.meaning is :name(name) {
      found.push((leading, name))
      leading = none
    }
  }

  found
}

// Whom a "his" or a "her" suits.
fn owner_for(whose: Token) -> Figure {
  if whose.text == "his" { :man } else { :woman }
}

fn without_fillers(words: [Text]) -> List<Text> { words.filter(word => meaning(word) != :filler) }

// After "the" or "his" a verb is a noun, as in "his pocket". So is a word that would be skipped, if
// it can't be describing one, as in "her brolly".
fn meaning_after_determiner(text: Str, is_last: Bool) -> Meaning {
  match meaning(text) {
    :verb(_) => :unknown
    :filler if is_last or not text.ends_with("ly") => :unknown
    word => word
  }
}

const longest_phrase = 6  // In words, ahead of its noun.

// Whether the verb at `at` may only be part of a phrase, as in "on tiptoe", "his coat pocket", "a
// creeping dread" or "the newly opened cabinet".
fn may_be_noun(words: [Text], at: Size) -> Bool {
  if not WordList.doubtful_verbs.has(words[at]) and verb_in_ing(words[at]) is none { return false }

  // An object shows that it's a verb. "Wait" takes none, as in "after a long wait the sky flashes".
  is_before_object = words.get(at + 1) is some(next) and next[..] is "the" | "it" | "his" | "her"
  if is_before_object and words[at] != "wait" { return false }

  for word in reverse words[..at].last_items(longest_phrase) {
    if WordList.phrase_openers.has(word) { return true }
    if WordList.joints.has(word) or word[..] is "flash" | "lightning" { return false }
    if meaning(word) is not :unknown | :filler { return false }
  }

  false
}

// Whether a word that's mostly skipped matters here, as in "all but the Duchess" or "next to".
fn qualifies(text: Str, ahead: [Text]) -> Bool {
  next = ahead.first() else return false
  (text == "but" and not next.ends_with("ly")) or (text == "next" and next == "to")
}

// Drops the words that describe a name that comes next. `article` is where its "the" was, if it has
// one. Only one of them may be a stranger, or "the room with key" would be a kind of key.
fn drop_description(edit tokens: List<Token>, article: Size?) {
  if article is some(start)
      and tokens[start..].all(token => token.meaning == :unknown)
      and tokens[start..].count(token => not token.matches(:adjectives)) <= 1 {
    tokens.truncate(start)
  }

  // The "dark" of "in the dark the Colonel" comes before his article, and doesn't describe him.
  while tokens.size > (article else 0)
      and tokens.last() is some(last)
      and last.matches(:adjectives) {
    _ = tokens.pop()
  }
}

// Whether the word at `at` is the "pot" of "pepper pot", or the like.
fn is_end_of_name(words: [Text], at: Size) -> Bool {
  at > 0 and trails_a_name(words[at]) and meaning(words[at - 1]) is :name(:item(_) | :role(_))
}

// Whether the word at `at` is half of "no doubt", which denies nothing, though either word would.
fn is_in_no_doubt(words: [Text], at: Size) -> Bool {
  (words[at] == "no" and words.get(at + 1) == "doubt")
    or (words[at] == "doubt" and words.get(at - 1) == "no")
}

// What the word at `at` means beside its neighbours. `is_first` if all before it was skipped.
fn meaning_in_clause(words: [Text], at: Size, is_first: Bool) -> Meaning {
  word = words[at]
  if at > 0 and words[at - 1][..] is "the" | "a" | "an" | "his" | "her" {
    meaning_after_determiner(word, is_last: at + 1 == words.size)
  } else if is_end_of_name(words, at) {
    :filler
  } else if is_in_no_doubt(words, at) {
    if word == "doubt" { :unknown } else { :filler }  // The two count as one unknown word.
  } else if not is_first and qualifies(word, words[at + 1..]) {
    :unknown
  } else {
    meaning(word)
  }
}

// The words of a clause that matter. "The wretched Colonel Blunt" is one token.
fn tokens_of(words: [Text]) -> List<Token> {
  var tokens = List<Token>(), article: Size? = none
  for at, text in words {
    if text[..] is "the" | "a" | "an" {
      article = tokens.size
      continue
    }

    meant = meaning_in_clause(words, at, is_first: tokens.is_empty())
    var has_article = false
    if meant is :name(_) {
      drop_description(edit tokens, article)
      has_article = article.take() == tokens.size      // Otherwise it was an earlier word's.
      if tokens.last()?.meaning == meant { continue }  // This is the "Blunt" of "Colonel Blunt".
    }

    if meant != :filler {
      tokens.push(Token { text, meaning: meant, has_article, may_be_noun: may_be_noun(words, at) })
    }
  }

  tokens
}

// Which names a fetched item can have. A fetched name is read ahead of everything else, so it
// mustn't take away words that the player needs for something else.
part of speech

// Whether the game has no use for the word.
fn is_spare(word: Word) -> Bool {
  not word.is_read() and not hiding_words.any(place => place.has(word))
}

// Whether it's a word of an item's name, which can be half of another's too, as in "soup spoon".
fn is_tableware(word: Word) -> Bool {
  word.meaning is :name(:item(_)) or word.matches(:name_endings)
}

// Whether the words can name a fetched item, and leave every sentence without them as it was.
pub fn can_be_name(name: [Text]) -> Bool {
  words = name.map(text => Word(text))

  // "The salt cellar" and "the green olive" mean something already.
  if tokens_of(words_in("the") + words)[..] is [Token { meaning: :name(_), .. }] { return false }

  match words[..] {
    [word] => is_spare(word)
    [first, last] => (is_spare(first) or is_tableware(first) or first.matches(:adjectives))
      and (is_spare(last) or is_tableware(last) or last.matches(:stand))
    else => false
  }
}

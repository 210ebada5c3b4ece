// Which names a fetched item can have. A fetched name is read ahead of everything else, so it
// mustn't take away words that the player needs for something else.
part of speech

// Words that the game looks for, though they're in none of its lists.
const unlisted = "ahead and fast floor him hold possession prior quick then there while"

// Whether the game has no use for the word.
fn is_spare(word: Str) -> Bool {
  meaning(word) == :unknown
    and not WordList.all.any(list => list.has(word))
    and not unlisted.words().has(word)
    and not hiding_words.any(place => place.has(word))
}

// Whether it's a word of an item's name, which can be half of another's too, as in "soup spoon".
fn is_tableware(word: Str) -> Bool { meaning(word) is :name(:item(_)) or finishes_a_name(word) }

// Whether the words can name a fetched item, and leave every sentence without them as it was.
pub fn can_be_name(words: [Text]) -> Bool {
  // "The salt cellar" and "the green olive" mean something already.
  if tokens_of(["the"] + words)[..] is [Token { meaning: :name(_), .. }] { return false }

  match words {
    [word] => is_spare(word)
    [first, last] => (is_spare(first) or is_tableware(first) or WordList.adjectives.has(first))
      and (is_spare(last) or is_tableware(last) or last == "stand")
    else => false
  }
}

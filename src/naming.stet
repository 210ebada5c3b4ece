// Which names a fetched item can have. A fetched name is read ahead of everything else, so it
// mustn't take away words that the player needs for something else.
part of speech

// Words that the game looks for, though they're in none of its named lists.
const unlisted = "ahead and away begin close clue deep door doors doorway entrance faded fades "
  + "fail failed fast floor glance halfway her him his hold keyhole lie lightning look nowhere "
  + "number possession prior quick spell spells start then there threshold through time toward "
  + "towards which while"

// A sentence that began with one of these could be taken for a command.
const commands = "back fetch retell strike undo"

const word_lists: List<Text> = [
  about_the_lights,
  adjectives,
  asides,
  before_a_verb,
  casting_phrases,
  casting_words,
  commands,
  dating,
  doubts,
  flashing,
  joints,
  kinds_of_flash,
  leading_to_a_flash,
  lights_coming_on,
  not_one_flash,
  phrase_openers,
  relations,
  unlisted,
  ways_to_take,
  which_flash,
]

// Whether the game has no use for the word.
fn is_spare(word: Str) -> Bool {
  meaning(word) == :unknown
    and not finishes_a_name(word)
    and not word_lists.any(list => list.words().has(word))
    and not hiding_words.any(place => place.has(word))
}

// Whether it's a word of an item's name, which can be half of another's too, as in "soup spoon".
fn is_tableware(word: Str) -> Bool { meaning(word) is :name(:item(_)) or finishes_a_name(word) }

// Whether the words can name a fetched item, and leave every sentence without them as it was.
pub fn can_be_name(words: [Text]) -> Bool {
  // "The salt cellar" and "the green olive" mean something already.
  if tokens_of(["the"] + words)[..] is [Token { meaning: :name(_), .. }] { return false }

  match words {
    [word] => is_spare(word)
    [first, last] => (is_spare(first) or is_tableware(first) or adjectives.words().has(first))
      and (is_spare(last) or is_tableware(last) or last == "stand")
    else => false
  }
}

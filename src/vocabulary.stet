// The words that the player's speech is made of.
import ./casting { Casting, Item, Role, Tableware, max_fetched }
import ./house { Figure, Guest, Room }
import ./word_lists { WordList }

pub type Name = item(Item) | role(Role) | pronoun(Figure)
pub type Verb = go | pick_up | leave | stay | unlock
pub type Preposition = to | into | within | from

pub type Meaning =
  | name(Name)
  | verb(Verb)
  | preposition(Preposition)
  | equals
  | it
  | cabinet
  | negation
  | filler
  | unknown

// Splits a line into lower-case words. Punctuation becomes a word of its own: "," if it ends a
// clause, "." if it ends a sentence, or "?". No other character is kept, so the words are safe to
// print.
pub fn words_of(line: [u8]) -> List<Text> {
  var spaced = ""
  for byte in line {
    match byte {
      'a'..='z' | 'A'..='Z' | '0'..='9' => spaced.push(byte.lower_ascii())
      ',' | ':' => spaced += " , "
      '.' | '!' | ';' => spaced += " . "
      '?' => spaced += " ? "
      '=' => spaced += " is "
      else => spaced += " "
    }
  }

  spaced.words().map(word => "{word}")
}

// A whole line, as it's matched to a command or quoted: with only commas, less one at the end.
pub fn lightly_punctuated(words: [Text]) -> List<Text> {
  var plain: List<Text> =
    words.filter(word => word != "?").map(word => if word == "." { "," } else { copy word })
  if plain.last() == "," { _ = plain.pop() }
  plain
}

table alias(word: Str) -> Name? {
  "he"              => :pronoun(:man)
  "she"             => :pronoun(:woman)
  "boat"            => :item(:usual(:gravy))
  "soup"            => :item(:usual(:tureen))
  "spoon"           => :item(:usual(:teaspoon))
  "basket"          => :item(:usual(:bread))
  "pepperpot"       => :item(:usual(:pepper))
  "cheeseboard"     => :item(:usual(:cheese))
  "blunt"           => :role(:guest(:colonel))
  "miss" or "vane"  => :role(:guest(:actress))
  "key"             => :role(:thing(:key))
  "jewel" or "ruby" => :role(:thing(:jewel))
  else              => none
}

// What fetched items are called as a clause is read, by slot. No line has such a word in it.
const tags: List<Text> = List.filled_by(max_fetched, slot => "#{slot}")

fn tag_for(name: Str, casting: Casting) -> Text? {
  tags[try casting.fetched.find_where(title => title == name)]
}

// Puts a tag in place of each fetched item's whole name, so that no word of it is read by itself,
// as the "butter" of "butter knife" would be. It works from the end, since a name comes after what
// describes it: "the red wine glass" is the wine glass, even if there's a red wine.
pub fn with_tags(words: [Text], casting: Casting) -> List<Text> {
  var tagged = List<Text>(), rest = words
  while rest.last() is some(word) {
    if rest.last_items(2) is [first, _] and tag_for("{first} {word}", casting) is some(tag) {
      tagged.push(tag)
      rest = rest[..rest.size - 2]
    } else {
      tagged.push(tag_for(word, casting) else word)
      rest = rest[..rest.size - 1]
    }
  }

  tagged.reverse()
  tagged
}

fn name_for(word: Str) -> Name? {
  if Tableware.from_name(word) is some(piece) { return :item(:usual(piece)) }
  if tags.find(word) is some(slot) { return :item(:fetched(slot)) }
  if Guest.from_name(word) is some(guest) { return :role(:guest(guest)) }
  if Room.from_name(word) is some(room) { return :role(:room(room)) }

  alias(word)
}

const verbs: List<(Verb, WordList)> = [
  (:go, :going),
  (:go, :entering),
  (:go, :roaming),
  (:go, :slipping),
  (:pick_up, :taking),
  (:pick_up, :pocketing),
  (:leave, :putting),
  (:leave, :leaving),
  (:stay, :staying),
  (:unlock, :unlocking),
]

// Whether the word only finishes an item's name.
pub fn finishes_a_name(word: Str) -> Bool { WordList.name_endings.has(word) }

// Any other word in -ly is taken for an adverb.
const nouns_in_ly = "belly butterfly doily holly jelly lily lolly"

// Whether the word is skipped after a name, though by itself it may be meant for one.
pub fn trails_a_name(word: Str) -> Bool { finishes_a_name(word) or nouns_in_ly.words().has(word) }

pub fn meaning(word: Str) -> Meaning {
  if name_for(word) is some(name) { return :name(name) }

  for (verb, forms) in verbs {
    if forms.has(word) { return :verb(verb) }
  }

  match word {
    "to" => :preposition(:to)
    "into" => :preposition(:into)
    "in" | "inside" | "at" => :preposition(:within)
    "from" | "out" => :preposition(:from)
    "is" | "was" | "as" | "be" | "plays" | "represents" | "stands" => :equals
    "it" => :it
    "cabinet" => :cabinet
    // The "t" is what's left of "doesn't".
    "not" | "never" | "t" | "no" | "none" | "nobody" | "cannot" => :negation
    "arent" | "cant" | "couldnt" | "didnt" | "doesnt" | "dont" | "hadnt" | "hasnt" => :negation
    "havent" | "isnt" | "mustnt" | "shouldnt" | "wasnt" | "werent" | "wont" | "wouldnt" => :negation
    // After these, too, the rest of the clause isn't said to happen.
    "neither" | "nor" | "if" | "unless" | "whether" => :negation
    "refuses" | "refused" | "pretends" | "pretended" => :negation
    "nearly" | "hardly" | "scarcely" | "barely" | "doubt" => :negation
    "the" | "a" | "an" | "next" | "now" | "meanwhile" | "also" | "so" | "but" => :filler
    else => if word.ends_with("ly") and not trails_a_name(word) { :filler } else { :unknown }
  }
}

// The verb that a word such as "taking" or "dropping" is made from.
pub fn verb_in_ing(word: Str) -> Verb? {
  stem = try word.strip_suffix("ing")
  is_doubled = stem.bytes.last_items(2) is [one, other] and one == other
  for form in ["{stem}", "{stem}e", if is_doubled { "{stem[..stem.size - 1]}" } else { "" }] {
    if meaning(form) is :verb(verb) { return verb }
  }

  none
}

expect words_of("Salt=Colonel; \u{1b}[0m é!") == ["salt", "is", "colonel", ".", "0m", "."]

test "every item, guest and room answers to the name that's printed for it" {
  for piece in Tableware.all {
    expect piece.title.words().filter_map(name_for).first() == :item(:usual(piece))
  }

  for room in Room.all { expect name_for(room.title) == :role(:room(room)) }
  for guest in Guest.all {
    expect words_of(guest.title).filter_map(word => name_for(word)).first() == :role(:guest(guest))
  }
}

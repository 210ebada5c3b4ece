// The words that the player's speech is made of. Every word that the game reads is spelled here or
// in word_lists.stet.
import ./casting { Casting, Item, Role, Tableware, max_fetched }
import ./evidence { ordinals }
import ./house { Figure, Guest, Room }
import ./word_lists { WordList }

pub type Name = item(Item) | role(Role) | pronoun(Figure)
pub type Verb = go | pick_up | leave | stay | unlock
pub type Preposition = to | into | within | from

pub type Meaning =
  | name(Name)
  | verb(Verb)
  | preposition(Preposition)
  | equals
  | it
  | cabinet
  | negation
  | filler
  | unknown

// Splits a line into lower-case words. Punctuation becomes a word of its own: "," if it ends a
// clause, "." if it ends a sentence, or "?". No other character is kept, so the words are safe to
// print.
pub fn words_of(line: [u8]) -> List<Text> {
  var spaced = ""
  for byte in line {
    match byte {
      'a'..='z' | 'A'..='Z' | '0'..='9' => spaced.push(byte.lower_ascii())
      ',' | ':' => spaced += " , "
      '.' | '!' | ';' => spaced += " . "
      '?' => spaced += " ? "
      '=' => spaced += " is "
      else => spaced += " "
    }
  }

  spaced.words().map(word => "{word}")
}

// A whole line, as it's matched to a command or quoted: with only commas, less one at the end.
pub fn lightly_punctuated(words: [Text]) -> List<Text> {
  var plain: List<Text> =
    words.filter(word => word != "?").map(word => if word == "." { "," } else { copy word })
  if plain.last() == "," { _ = plain.pop() }
  plain
}

// What ends a clause.
pub type Stop = pause | addition | full_stop | question_mark

pub table stop_for(word: Str) -> Stop? {
  "," or "then" or "while" => :pause
  "and"                    => :addition
  "."                      => :full_stop
  "?"                      => :question_mark
  else                     => none
}

table alias(word: Str) -> Name? {
  "he"              => :pronoun(:man)
  "she"             => :pronoun(:woman)
  "boat"            => :item(:usual(:gravy))
  "soup"            => :item(:usual(:tureen))
  "spoon"           => :item(:usual(:teaspoon))
  "basket"          => :item(:usual(:bread))
  "pepperpot"       => :item(:usual(:pepper))
  "cheeseboard"     => :item(:usual(:cheese))
  "blunt"           => :role(:guest(:colonel))
  "miss" or "vane"  => :role(:guest(:actress))
  "key"             => :role(:thing(:key))
  "jewel" or "ruby" => :role(:thing(:jewel))
  else              => none
}

// What fetched items are called as a clause is read, by slot. No line has such a word in it.
const tags: List<Text> = List.filled_by(max_fetched, slot => "#{slot}")

fn tag_for(name: Str, casting: Casting) -> Text? {
  tags[try casting.fetched.find_where(title => title == name)]
}

// Puts a tag in place of each fetched item's whole name, so that no word of it is read by itself,
// as the "butter" of "butter knife" would be. It works from the end, since a name comes after what
// describes it: "the red wine glass" is the wine glass, even if there's a red wine.
pub fn with_tags(words: [Text], casting: Casting) -> List<Word> {
  var tagged = List<Word>(), rest = words
  while rest.last() is some(word) {
    if rest.last_items(2) is [first, _] and tag_for("{first} {word}", casting) is some(tag) {
      tagged.push(Word(tag))
      rest = rest[..rest.size - 2]
    } else {
      tagged.push(Word(tag_for(word, casting) else word))
      rest = rest[..rest.size - 1]
    }
  }

  tagged.reverse()
  tagged
}

fn name_for(word: Str) -> Name? {
  if Tableware.from_name(word) is some(piece) { return :item(:usual(piece)) }
  if tags.find(word) is some(slot) { return :item(:fetched(slot)) }
  if Guest.from_name(word) is some(guest) { return :role(:guest(guest)) }
  if Room.from_name(word) is some(room) { return :role(:room(room)) }

  alias(word)
}

const verbs: List<(Verb, WordList)> = [
  (:go, :going),
  (:go, :entering),
  (:go, :roaming),
  (:go, :slipping),
  (:pick_up, :taking),
  (:pick_up, :pocketing),
  (:leave, :putting),
  (:leave, :leaving),
  (:stay, :staying),
  (:unlock, :unlocking),
]

const verb_forms: Map<Text, Verb> =
  Map.of_pairs(verbs.flat_map(((verb, forms)) => words_of(forms.words).map(form => (form, verb))))

// Any other word in -ly is taken for an adverb.
const nouns_in_ly = "belly butterfly doily holly jelly lily lolly"

fn meaning_of(word: Str) -> Meaning {
  if name_for(word) is some(name) { return :name(name) }
  if verb_forms.get(word) is some(verb) { return :verb(verb) }

  match word {
    "to" => :preposition(:to)
    "into" => :preposition(:into)
    "in" | "inside" | "at" => :preposition(:within)
    "from" | "out" => :preposition(:from)
    "is" | "was" | "as" | "be" | "plays" | "represents" | "stands" => :equals
    "it" => :it
    "cabinet" => :cabinet
    // The "t" is what's left of "doesn't".
    "not" | "never" | "t" | "no" | "none" | "nobody" | "cannot" => :negation
    "arent" | "cant" | "couldnt" | "didnt" | "doesnt" | "dont" | "hadnt" | "hasnt" => :negation
    "havent" | "isnt" | "mustnt" | "shouldnt" | "wasnt" | "werent" | "wont" | "wouldnt" => :negation
    // After these, too, the rest of the clause isn't said to happen.
    "neither" | "nor" | "if" | "unless" | "whether" => :negation
    "refuses" | "refused" | "pretends" | "pretended" => :negation
    "nearly" | "hardly" | "scarcely" | "barely" | "doubt" => :negation
    "the" | "a" | "an" | "next" | "now" | "meanwhile" | "also" | "so" | "but" => :filler
    else => if word.ends_with("ly") and not nouns_in_ly.words().has(word) {
      :filler
    } else {
      :unknown
    }
  }
}

// A word of a clause, with what it means by itself. Its spelling is private, so that a rule looks
// for it by a WordList, which `is_read` knows of. Don't get round that by comparing it with a new
// Word, or a fetched item could take that word as its name.
pub type Word { text: Text, pub readonly meaning: Meaning }

pub fn Word.new(take text: Text) -> Word { Word { meaning: meaning_of(text), text } }

const words_by_list: List<List<Text>> = WordList.all.map(list => words_of(list.words))

pub fn Word.matches(self, list: WordList) -> Bool { words_by_list[Int(list)].has(@text) }

const listed_words = Set.of(words_by_list.flat_map(words => copy words))

// Whether the game has a use for the word.
pub fn Word.is_read(self) -> Bool {
  @meaning != :unknown
    or stop_for(@text) is not none
    or @ordinal() is not none
    or listed_words.has(@text)
}

pub fn Word.ends_in_ly(self) -> Bool { @text.ends_with("ly") }

// Whether the word is skipped after a name, though by itself it may be meant for one.
pub fn Word.trails_a_name(self) -> Bool {
  @matches(:name_endings) or nouns_in_ly.words().has(@text)
}

// 1 for "first", and so on for each flash.
pub fn Word.ordinal(self) -> Int? { ordinals.find(@text).map(index => index + 1) }

pub fn Word.has_digit(self) -> Bool { @text.bytes.any(byte => byte.is_digit()) }

// The word, if it's all digits. They may be too many for an Int.
pub fn Word.digits(self) -> Str? {
  if @text.bytes.all(byte => byte.is_digit()) { @text[..] } else { none }
}

// The verb that a word such as "taking" or "dropping" is made from.
pub fn Word.verb_in_ing(self) -> Verb? {
  stem = try @text.strip_suffix("ing")
  is_doubled = stem.bytes.last_items(2) is [one, other] and one == other
  for form in ["{stem}", "{stem}e", if is_doubled { "{stem[..stem.size - 1]}" } else { "" }] {
    if meaning_of(form) is :verb(verb) { return verb }
  }

  none
}

// The words of one of the game's own phrases, such as a hiding place.
pub fn words_in(phrase: Str) -> List<Word> { words_of(phrase).map(word => Word(word)) }

fn spaced(words: [Word]) -> Text { " {words.map(word => word.text[..]).join(" ")} " }

pub fn is_phrase(words: [Word], list: WordList) -> Bool {
  text = spaced(words)
  list.phrases().any(phrase => text.trim() == phrase)
}

pub fn has_phrase(words: [Word], list: WordList) -> Bool {
  text = spaced(words)
  list.phrases().any(phrase => text.contains(" {phrase} "))
}

pub fn without_phrases(words: [Word], list: WordList) -> List<Word> {
  var text = spaced(words)
  for phrase in list.phrases() { text = text.replace(" {phrase} ", " ") }
  text.words().map(word => Word(word))
}

expect words_of("Salt=Colonel; \u{1b}[0m é!") == ["salt", "is", "colonel", ".", "0m", "."]

test "every item, guest and room answers to the name that's printed for it" {
  for piece in Tableware.all {
    expect piece.title.words().filter_map(name_for).first() == :item(:usual(piece))
  }

  for room in Room.all { expect name_for(room.title) == :role(:room(room)) }
  for guest in Guest.all {
    expect words_of(guest.title).filter_map(word => name_for(word)).first() == :role(:guest(guest))
  }
}

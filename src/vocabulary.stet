// The words that the player's speech is made of.
import ./casting { Casting, Item, Role, Tableware, max_fetched }
import ./house { Figure, Guest, Room }

pub type Name = item(Item) | role(Role) | pronoun(Figure)
pub type Verb = go | pick_up | leave | stay | unlock
pub type Preposition = to | into | within | from

pub type Meaning =
  | name(Name)
  | verb(Verb)
  | preposition(Preposition)
  | equals
  | it
  | cabinet
  | negation
  | filler
  | unknown

// Splits a line into lower-case words. Punctuation becomes a word of its own: "," if it ends a
// clause, "." if it ends a sentence, or "?". No other character is kept, so the words are safe to
// print.
pub fn words_of(line: [u8]) -> List<Text> {
  var spaced = ""
  for byte in line {
    match byte {
      'a'..='z' | 'A'..='Z' | '0'..='9' => spaced.push(byte.lower_ascii())
      ',' | ':' => spaced += " , "
      '.' | '!' | ';' => spaced += " . "
      '?' => spaced += " ? "
      '=' => spaced += " is "
      else => spaced += " "
    }
  }

  spaced.words().map(word => "{word}")
}

// A whole line, as it's matched to a command or quoted: with only commas, less one at the end.
pub fn lightly_punctuated(words: [Text]) -> List<Text> {
  var plain: List<Text> =
    words.filter(word => word != "?").map(word => if word == "." { "," } else { copy word })
  if plain.last() == "," { _ = plain.pop() }
  plain
}

table alias(word: Str) -> Name? {
  "he"              => :pronoun(:man)
  "she"             => :pronoun(:woman)
  "boat"            => :item(:usual(:gravy))
  "soup"            => :item(:usual(:tureen))
  "spoon"           => :item(:usual(:teaspoon))
  "basket"          => :item(:usual(:bread))
  "pepperpot"       => :item(:usual(:pepper))
  "cheeseboard"     => :item(:usual(:cheese))
  "blunt"           => :role(:guest(:colonel))
  "miss" or "vane"  => :role(:guest(:actress))
  "key"             => :role(:thing(:key))
  "jewel" or "ruby" => :role(:thing(:jewel))
  else              => none
}

// What fetched items are called as a clause is read, by slot. No line has such a word in it.
const tags: List<Text> = List.filled_by(max_fetched, slot => "#{slot}")

fn tag_for(name: Str, casting: Casting) -> Text? {
  tags[try casting.fetched.find_where(title => title == name)]
}

// Puts a tag in place of each fetched item's whole name, so that no word of it is read by itself,
// as the "butter" of "butter knife" would be. It works from the end, since a name comes after what
// describes it: "the red wine glass" is the wine glass, even if there's a red wine.
pub fn with_tags(words: [Text], casting: Casting) -> List<Text> {
  var tagged = List<Text>(), rest = words
  while rest.last() is some(word) {
    if rest.last_items(2) is [first, _] and tag_for("{first} {word}", casting) is some(tag) {
      tagged.push(tag)
      rest = rest[..rest.size - 2]
    } else {
      tagged.push(tag_for(word, casting) else word)
      rest = rest[..rest.size - 1]
    }
  }

  tagged.reverse()
  tagged
}

fn name_for(word: Str) -> Name? {
  if Tableware.from_name(word) is some(piece) { return :item(:usual(piece)) }
  if tags.find(word) is some(slot) { return :item(:fetched(slot)) }
  if Guest.from_name(word) is some(guest) { return :role(:guest(guest)) }
  if Room.from_name(word) is some(room) { return :role(:room(room)) }

  alias(word)
}

const verbs: List<(Verb, Text)> = [
  (:go, "go goes went move moves moved walk walks walked creep creeps crept slip slips slipped"),
  (:go, "sneak sneaks sneaked enter enters entered run runs ran return returns returned"),
  (:go, "slide slides slid grope gropes groped hurry hurries hurried tiptoe tiptoes tiptoed"),
  (:go, "blunder blunders blundered glide glides glided slink slinks slunk slinked"),
  (:go, "head heads headed come comes came cross crosses crossed dash dashes dashed"),
  (:go, "rush rushes rushed dart darts darted stroll strolls strolled step steps stepped"),
  (:go, "wander wanders wandered"),
  (
    :pick_up,
    "take takes took pick picks picked grab grabs grabbed steal steals stole get gets got",
  ),
  (:pick_up, "pocket pockets pocketed snatch snatches snatched"),
  (:leave, "leave leaves left drop drops dropped hide hides hid put puts stash stashes stashed"),
  (:stay, "stay stays stayed wait waits waited remain remains remained"),
  (:unlock, "unlock unlocks unlocked open opens opened"),
]

// Whether the word only finishes an item's name.
pub fn finishes_a_name(word: Str) -> Bool {
  word is "pot" | "cellar" | "dish" | "bowl" | "board" | "lump" | "ring"
}

// Any other word in -ly is taken for an adverb.
const nouns_in_ly = "belly butterfly doily holly jelly lily lolly"

// Whether the word is skipped after a name, though by itself it may be meant for one.
fn trails_a_name(word: Str) -> Bool { finishes_a_name(word) or nouns_in_ly.words().has(word) }

pub fn meaning(word: Str) -> Meaning {
  if name_for(word) is some(name) { return :name(name) }

  for (verb, forms) in verbs {
    if forms.words().has(word) { return :verb(verb) }
  }

  match word {
    "to" => :preposition(:to)
    "into" => :preposition(:into)
    "in" | "inside" | "at" => :preposition(:within)
    "from" | "out" => :preposition(:from)
    "is" | "was" | "as" | "be" | "plays" | "represents" | "stands" => :equals
    "it" => :it
    "cabinet" => :cabinet
    // The "t" is what's left of "doesn't".
    "not" | "never" | "t" | "no" | "none" | "nobody" | "cannot" => :negation
    "arent" | "cant" | "couldnt" | "didnt" | "doesnt" | "dont" | "hadnt" | "hasnt" => :negation
    "havent" | "isnt" | "mustnt" | "shouldnt" | "wasnt" | "werent" | "wont" | "wouldnt" => :negation
    // After these, too, the rest of the clause isn't said to happen.
    "neither" | "nor" | "if" | "unless" | "whether" => :negation
    "refuses" | "refused" | "pretends" | "pretended" => :negation
    "nearly" | "hardly" | "scarcely" | "barely" | "doubt" => :negation
    "the" | "a" | "an" | "next" | "now" | "meanwhile" | "also" | "so" | "but" => :filler
    else => if word.ends_with("ly") and not trails_a_name(word) { :filler } else { :unknown }
  }
}

// The verb that a word such as "taking" or "dropping" is made from.
pub fn verb_in_ing(word: Str) -> Verb? {
  stem = try word.strip_suffix("ing")
  is_doubled = stem.bytes.last_items(2) is [one, other] and one == other
  for form in ["{stem}", "{stem}e", if is_doubled { "{stem[..stem.size - 1]}" } else { "" }] {
    if meaning(form) is :verb(verb) { return verb }
  }

  none
}

// A word of a clause, with what it means there.
pub data Token { text: Text, meaning: Meaning, has_article: Bool, may_be_noun: Bool }

pub fn Token.is_one_of(self, choices: Str) -> Bool { choices.words().has(@text) }

// Prepositions that aren't read. They make what follows a landmark, and not the one who's meant.
pub const relations =
  "about above against among amongst around behind below beneath beside besides "
    + "between beyond but by except for like near of opposite outside past than under underneath "
    + "unlike with without"

pub fn Token.is_preposition(self) -> Bool { @meaning is :preposition(_) or @is_one_of(relations) }

// Whether a preposition leads to the word at `at`, as in "the man behind the Duchess".
pub fn is_landmark(tokens: [Token], at: Size) -> Bool {
  tokens[..at].last() is some(before) and before.is_preposition()
}

pub const adjectives =
  "big brass dark great harbottle heavy iron little old precious red small stolen"

// After "the" or "his" a verb is a noun, as in "his pocket". So is a word that would be skipped, if
// it can't be describing one, as in "her brolly".
fn meaning_after_determiner(text: Str, is_last: Bool) -> Meaning {
  match meaning(text) {
    :verb(_) => :unknown
    :filler if is_last or not text.ends_with("ly") => :unknown
    word => word
  }
}

// Verbs that are often nouns, or describe one.
const doubtful_verbs =
  "cross dash head hurry open opened pocket pockets run rush step tiptoe unlocked wait walk"

pub const phrase_openers = "a an from her his its of on that the this with"

// Words that can begin another part of a clause.
pub const joints = "after as before but since so until when"

const longest_phrase = 6  // In words, ahead of its noun.

// Whether the verb at `at` may only be part of a phrase, as in "on tiptoe", "his coat pocket", "a
// creeping dread" or "the newly opened cabinet".
fn may_be_noun(words: [Text], at: Size) -> Bool {
  if not doubtful_verbs.words().has(words[at]) and verb_in_ing(words[at]) is none { return false }

  // An object shows that it's a verb. "Wait" takes none, as in "after a long wait the sky flashes".
  is_before_object = words.get(at + 1) is some(next) and next[..] is "the" | "it" | "his" | "her"
  if is_before_object and words[at] != "wait" { return false }

  for word in reverse words[..at].last_items(longest_phrase) {
    if phrase_openers.words().has(word) { return true }
    if joints.words().has(word) or word[..] is "flash" | "lightning" { return false }
    if meaning(word) is not :unknown | :filler { return false }
  }

  false
}

// Whether a word that's mostly skipped matters here, as in "all but the Duchess" or "next to".
fn qualifies(text: Str, ahead: [Text]) -> Bool {
  next = ahead.first() else return false
  (text == "but" and not next.ends_with("ly")) or (text == "next" and next == "to")
}

// Drops the words that describe a name that comes next. `article` is where its "the" was, if it has
// one. Only one of them may be a stranger, or "the room with key" would be a kind of key.
fn drop_description(edit tokens: List<Token>, article: Size?) {
  if article is some(start)
      and tokens[start..].all(token => token.meaning == :unknown)
      and tokens[start..].count(token => not token.is_one_of(adjectives)) <= 1 {
    tokens.truncate(start)
  }

  // The "dark" of "in the dark the Colonel" comes before his article, and doesn't describe him.
  while tokens.size > (article else 0)
      and tokens.last() is some(last)
      and last.is_one_of(adjectives) {
    _ = tokens.pop()
  }
}

// The words of a clause that matter. "The wretched Colonel Blunt" is one token.
pub fn tokens_of(words: [Text]) -> List<Token> {
  var tokens = List<Token>(), article: Size? = none
  for at, text in words {
    if text[..] is "the" | "a" | "an" {
      article = tokens.size
      continue
    }

    word = if at > 0 and words[at - 1][..] is "the" | "a" | "an" | "his" | "her" {
      meaning_after_determiner(text, is_last: at + 1 == words.size)
    } else if at > 0
        and trails_a_name(text)
        and meaning(words[at - 1]) is :name(:item(_) | :role(_)) {
      Meaning.filler
    } else if text == "no" and words.get(at + 1) == "doubt" {
      Meaning.filler
    } else if text == "doubt" and at > 0 and words[at - 1] == "no" {
      Meaning.unknown
    } else if not tokens.is_empty() and qualifies(text, words[at + 1..]) {
      Meaning.unknown
    } else {
      meaning(text)
    }

    var has_article = false
    if word is :name(_) {
      drop_description(edit tokens, article)
      has_article = article.take() == tokens.size  // Otherwise it was an earlier word's.
      if tokens.last()?.meaning == word { continue }
    }

    if word != :filler {
      tokens.push(Token { text, meaning: word, has_article, may_be_noun: may_be_noun(words, at) })
    }
  }

  tokens
}

expect words_of("Salt=Colonel; \u{1b}[0m é!") == ["salt", "is", "colonel", ".", "0m", "."]

test "every item, guest and room answers to the name that's printed for it" {
  for piece in Tableware.all {
    expect piece.title.words().filter_map(name_for).first() == :item(:usual(piece))
  }

  for room in Room.all { expect name_for(room.title) == :role(:room(room)) }
  for guest in Guest.all {
    expect words_of(guest.title).filter_map(word => name_for(word)).first() == :role(:guest(guest))
  }
}

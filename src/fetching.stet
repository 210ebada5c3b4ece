// The butler fetches what's really on the player's table.
part of game

const punctuation = ascii_set(" \t\r,;:.!?")

// Reads "fetch the wine glass", and returns the name if the speech can be told with it. This reads
// the line and not its words, where "café" would have lost a letter.
fn name_to_fetch(line: [u8]) -> Title? {
  text = (try line.utf8()).trim_chars(punctuation).lower_ascii()
  if not text.bytes.all(byte => byte.is_letter() or byte.is_space()) { return none }

  words = text.words().map(word => "{word}")
  has_article = words.get(1) is some(word) and word[..] is "the" | "a" | "an"
  name = words[if has_article { 2 } else { 1 }..]
  if speech.can_be_name(name) { Title.of(name.join(" ")) } else { none }
}

fn Game.fetch(edit self, edit page: Page, name: Title?) {
  // Neither the story nor what any item stands for changes.
  claim self == Game { ..old self, casting: @casting }
  claim every item: Item { @casting.role_of(item) == (old @casting).role_of(item) }

  spec had = old @casting.fetched
  claim if had.size < 6 and name is some(title) and not had.has(title) {
    succeeds and @casting.fetched == had + [title]
  } else {
    fails and self == old self
  }

  if @casting.is_full() { fail Halt.butler("There's no more room on the table.") }

  if name is some(title) and not @casting.fetched.has(title) {
    @casting.fetch(title)
    page.say("The butler fetches the {title}.")
  } else {
    fail Halt.butler("I couldn't lay my hands on that. Another name, perhaps?")
  }
}

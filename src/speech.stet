// Reads a line of narration, such as "The salt creeps into the gravy boat and takes the olive."
//
// clauses.stet splits the line up. `Reading.gist_of` then finds what each clause says, with the
// help of the other parts, and `Reading.add_clause` notes what later clauses may refer to.
part clauses, crowding, deeds, going, hiding, naming, putting, taking, timing, tokens, unlocking

import ./casting { Casting, Item, Role }
import ./evidence { hiding_place }
import ./house { Figure, Guest, Room }
import ./scene { Time, lights_on }
import ./telling { Case }
import ./vocabulary {
  Meaning, Name, Preposition, Verb, Word, has_phrase, is_phrase, lightly_punctuated, stop_for,
  with_tags, without_phrases, words_in, words_of,
}
import ./word_lists { WordList }

// A pocket, or anywhere else on a guest's person, as a clause speaks of it.
pub type Pocket =
  | own                    // "Pockets the key", or "takes it out".
  | out_of(owner: Figure)  // "Takes it from his pocket", which for a woman is a plain taking.
  // "Puts it in his pocket". The clause isn't followed if that's another's, or an item that it
  // names stands for a room.
  | into(owner: Figure, items: List<Item>, clause: Text)

pub fn Pocket.is_own(self, figure: Figure) -> Bool {
  match self {
    :own | :into(_, _, _) => true
    :out_of(owner) => owner == figure
  }
}

pub type Action =
  | go(room: Name)
  | walk_about(room: Name)  // Going there, unless the guest is there already.
  | pick_up(thing: Name)
  | keep(thing: Name, pocket: Pocket)  // Picking it up, unless it's in their own pocket already.
  | leave(thing: Name)
  | stay
  | open_cabinet
  | open_other  // Opening or unlocking anything else.

// The thing that's handled.
fn Action.thing(self) -> Name? {
  if self is :pick_up(thing) | :keep(thing, _) | :leave(thing) { thing } else { none }
}

// The same handling of another thing.
fn Action.with_thing(self, thing: Name) -> Action? {
  match self {
    :pick_up(_) => :pick_up(thing)
    :keep(_, pocket) => :keep(thing, pocket)
    :leave(_) => :leave(thing)
    :go(_) | :walk_about(_) | :stay | :open_cabinet | :open_other => none
  }
}

pub data Deed {
  company: List<Name> = [],  // Those who share the verb, and are named before `who`.
  who: Name? = none,         // If it's none, whoever acted last.
  action: Action,
  place: Name? = none,             // Where the player says that the guest is beforehand.
  hiding_places: List<Room> = [],  // The rooms of those that the guest uses.
}

// Everyone who does the deed, in the order that they do it.
pub fn Deed.subjects(self) -> List<Name?> { @company.map(name => some(name)) + [@who] }

pub type Sentence =
  | cast(Item, Role)
  | deed(Deed)
  | flash
  | after_flash  // A flash, unless that's what was last told.
  | until(Time)
  | call(number: Text)  // Its digits, which may be too many for an Int.

pub type Unclear =
  | clause(Text)
  | subject  // A pocket has to suit whoever acted last, and nobody has.

// Whether the words between two names say that one is the other, and not "is behind" it.
fn equates(words: [Token]) -> Bool {
  [_, between, _] = words.split_where(token => token.meaning is :name(_))[..] else return false

  // An "as" may follow any verb, as in "the salt watches as the Duchess sleeps".
  start = between.find_where(token => token.meaning == :equals and not token.matches(:as)) else 0
  link = between[start..]
  is_linked = link.any(token => token.matches(:casting_phrases))
  has(link, :equals) and link.all(token => {
    token.meaning == :equals
      or token.matches(:casting_words)
      or token.matches(:casting_phrases)
      or (is_linked and token.matches(:casting_links))
  })
}

// Reads "salt is the colonel", "salt to the tureen" or "salt is in the tureen".
fn read_verbless(words: [Token]) -> Sentence? {
  // Any other word may be a verb that isn't known, such as "looks".
  is_bare = words.all(token => token.meaning is :name(_) | :preposition(_) or is_aside(token))
  match names_in(words)[..] {
    [(none, who), (some(:to | :into), object)] if is_bare =>
      :deed(Deed { who, action: :go(object) })
    [(none, who), (some(:within), place)] if is_bare or has(words, :equals) =>
      :deed(Deed { who, action: :stay, place })
    [(none, :item(item)), (none, :role(role))] if equates(words) => :cast(item, role)
    [(none, :role(role)), (none, :item(item))] if equates(words) => :cast(item, role)
    else => none
  }
}

// Reads "clue 10 is a lie", and returns the number.
fn read_call(tokens: [Token]) -> Text? {
  // A "doubt" that gets this far is that of "no doubt".
  words = tokens.filter(token => not token.matches(:doubt))
  [clue, number, verb, lie] = words[..] else return none
  if not (clue.matches(:clue) and verb.matches(:is_or_was) and lie.matches(:lie)) { return none }

  "{try number.word.digits()}"
}

// A line that's partly read, with what its later clauses can refer to.
data Reading {
  case: read Case,
  earlier_guest: Guest?,  // Whom the story was last about, before this line.
  casting: Casting,       // As it will be when the clause is acted out.
  sentences: List<Sentence> = [],
  last_deed: Deed? = none,
  last_guest: Name? = none,
  last_call: Text? = none,
  handled: Name? = none,
  company: List<Name> = [],  // The salt, in "the salt and the pepper go to the tureen".
  lacks_and: Bool = false,  // Whether the company's last name was only put next to the others.
  has_deed: Bool = false,  // Whether there's been a deed or a call since the last full stop.
  wrong_pocket: Unclear? = none,  // The first that doesn't suit.
}

// A subject can be cut off from its verb, as in "the salt then goes to the tureen".
fn Reading.implied_subject(self) -> Name? { @company.last() else @last_guest }

// Whether a name is a man's or a woman's, or none if it isn't a guest's.
fn Reading.figure_of(self, name: Name) -> Figure? {
  match name {
    :pronoun(figure) => figure
    :role(:guest(guest)) => guest.figure
    :role(_) => none
    :item(item) => if @casting.role_of(item) is some(:guest(guest)) { guest.figure } else { none }
  }
}

// Whether the name that opens the clause is the ruby of "takes the key and the ruby".
fn Reading.is_another_thing(self, clause: Clause, name: Name) -> Bool {
  clause.follows_and
    and @company.is_empty()
    and @last_deed?.action.thing() is not none
    and @last_guest != name
    and @figure_of(name) is none
}

fn Reading.add_to_company(edit self, clause: Clause, name: Name) {
  @lacks_and = not @company.is_empty() and not clause.follows_and
  @company.push(name)
}

// Adds the deed, with the guests who share its verb.
fn Reading.add_deed(edit self, clause: Clause, deed: Deed) {
  if deed.who is some(who) {
    // In "puts the key and the ruby in the study", the ending was meant for the key as well.
    if @is_another_thing(clause, who) { fail clause.unclear() }
    if @company.last() != who { @add_to_company(clause, who) }
  }

  // Guests only share a verb by "and". In "Duchess, the Colonel goes", she's just spoken to.
  if @lacks_and { fail clause.unclear() }

  shared = Deed { ..deed, company: @company.filter(who => deed.who != who) }
  if @wrong_pocket is none { @wrong_pocket = @pocket_problem(shared) }
  @sentences.push(:deed(shared))
  @company.clear()
  @has_deed = true
  @last_deed = deed
  @last_guest = deed.who
  if deed.action.thing() is some(thing) { @handled = thing }
}

fn Reading.add_name(edit self, clause: Clause, name: Name) {
  if @is_another_thing(clause, name)
      and @last_deed is some(deed)
      and deed.action.with_thing(name) is some(action) {
    @add_deed(clause, Deed { ..deed, action })
  } else {
    @add_to_company(clause, name)
  }
}

// Adds a time, a casting or a call. Guests can't share one.
fn Reading.add_other(edit self, clause: Clause, sentence: Sentence) {
  if not @company.is_empty() { fail clause.unclear() }

  if sentence is :cast(item, role) {
    @casting.cast(item, role)
    if role is :guest(_) { @last_guest = :role(role) }
  }

  if sentence is :call(number) {
    @last_call = number
    @last_guest = none  // The game will take that for the guest whose statement it is.
    @last_deed = none
    @has_deed = true
  }

  @sentences.push(sentence)
}

// Whether a clause has something in it that mustn't be skipped, whatever else it says.
fn must_refuse(words: [Word], tokens: [Token]) -> Bool {
  has(tokens, :negation) or has_any(words, :spells) or is_crowded(words, tokens)
}

fn Reading.read_when(self, clause: Clause, tokens: [Token]) -> Sentence? {
  // Clauses happen in order, so in "she goes in, after the flash" she'd go too soon.
  is_too_late = @has_deed and clause.ends_sentence and dates_a_deed(clause.words)
  if is_too_late or not names_in(tokens).is_empty() { none } else { read_time(clause.words) }
}

// A name by itself is left for the clauses around it to explain.
type Gist = name(Name) | sentence(Sentence)

// What the clause says, or none if it isn't followed.
fn Reading.gist_of(self, clause: Clause) -> Gist? {
  if clause.is_question { return none }

  // Refusing comes first, since each way of reading below skips words that it has no use for.
  tokens = tokens_of(clause.words)
  if must_refuse(clause.words, tokens) { return none }

  // A time comes next, since it can have a verb that's no deed, as in "the lights come on".
  if is_about_time(clause.words) { return :sentence(try @read_when(clause, tokens)) }

  // No clause fits more than one of the rest.
  if tokens[..] is [Token { meaning: :name(name), .. }] { return :name(name) }
  if read_call(tokens) is some(number) { return :sentence(:call(number)) }

  sentence = match tokens.find_where(token => token.meaning is :verb(_)) {
    some(at) => Sentence.deed(try @read_deed(tokens, at, clause))
    none => try read_verbless(tokens)
  }

  :deed(deed) = sentence else return :sentence(sentence)
  :sentence(:deed(try with_hiding_places(deed, clause.words)))
}

fn Reading.add_clause(edit self, clause: Clause) {
  match @gist_of(clause) {
    none => fail clause.unclear()
    some(:name(name)) => @add_name(clause, name)
    some(:sentence(:deed(deed))) => @add_deed(clause, deed)
    some(:sentence(other)) => @add_other(clause, other)
  }

  if clause.ends_sentence { @has_deed = false }
}

// Reads the whole line, or fails with the first clause that it can't follow.
pub fn read(words: [Text], casting: Casting, case: Case, earlier_guest: Guest?) -> List<Sentence> {
  var reading = Reading { case, earlier_guest, casting }
  for clause in clauses_of(words, casting) { reading.add_clause(clause) }

  if reading.sentences.is_empty() or not reading.company.is_empty() {
    fail Unclear.clause(lightly_punctuated(words).join(" "))
  }

  // This comes last, so that a clause that makes no sense at all is the one that's quoted.
  if reading.wrong_pocket is some(unclear) { fail unclear }

  reading.sentences
}

// Reads what the guests say when they interrupt, and checks it against the model of the story.
// Each remark has to be true of the story, and has to bear on what's objected to.
import ./clues { Clue, Sighting }
import ./house { Door, Figure, Guest, Room, Thing }
import ./model { Model }
import ./reader { blanks, figure_called, guest_called, room_called, thing_called }
import ./scene { Spot, Step }
import ./telling { Case }

// What a sentence says about the player's story.
type Remark =
  | is_in(Guest, Room)
  | is_with_me(Guest)
  | no_figure(Figure, Room)
  | is_at(Thing, Spot)
  | in_cabinet(Thing, Room)
  | never_entered(Room)
  | others_hands
  | dog
  | cobweb
  | rug

fn remarks_on_story(speaker: Guest, words: Str) -> List<Remark> {
  if blanks(words, "the _ still in its cabinet in the _") is some([thing, room]) {
    [:in_cabinet(thing_called(thing), room_called(room))]
  } else if blanks(words, "the _ lying in the _") is some([thing, room]) {
    [:is_at(thing_called(thing), :lying(room_called(room)))]
  } else if blanks(words, "the _ in my pocket") is some([thing]) {
    [:is_at(thing_called(thing), :pocket(speaker))]
  } else if blanks(words, "the _ in _'s pocket") is some([thing, guest]) {
    [:is_at(thing_called(thing), :pocket(guest_called(guest)))]
  } else if blanks(words, "no _ in the _") is some([figure, room]) {
    [:no_figure(figure_called(figure), room_called(room))]
  } else if blanks(words, "_ in there with me") is some([names]) {
    guests_called(speaker, names).map(guest => Remark.is_with_me(guest))
  } else if blanks(words, "_ in the _") is some([names, room]) {
    guests_called(speaker, names).map(guest => Remark.is_in(guest, room_called(room)))
  } else {
    panic("no such remark: You have {words}")
  }
}

fn guests_called(speaker: Guest, names: Str) -> List<Guest> {
  names.replace(" and ", ",").split(',').map(name => {
    if name == "me" { speaker } else { guest_called(name.trim()) }
  })
}

table set_phrase(sentence: Str) -> Remark? {
  "You've already had someone else's hands on the key" => :others_hands
  "That animal would have barked the house down at me" => :dog
  "I'd have come out wearing that cobweb" => :cobweb
  "You haven't explained the rug"         => :rug
  else                                    => none
}

fn remarks_in(speaker: Guest, sentence: Str) -> List<Remark> {
  if set_phrase(sentence) is some(remark) {
    [remark]
  } else if blanks(sentence, "You have _") is some([words]) {
    remarks_on_story(speaker, words)
  } else if blanks(sentence, "You never once have me set foot in the _") is some([room]) {
    [:never_entered(room_called(room))]
  } else {
    panic("no such remark: {sentence}")
  }
}

// Reads a paragraph such as `The Vicar coughs. "Forgive me. You have me in the hall." Clue 7. ...`.
// Returns the speaker, the remarks that follow the outcry, and the grounds that are given.
fn protest_in(paragraph: Str) -> (Guest, List<Remark>, Text) {
  [manner, speech, grounds] = blanks(paragraph, `_. "_." _`) else panic("no protest: {paragraph}")
  speaker = guest_called(manner.words().list()[..2].join(" "))
  outcry_end = speech.find_in(ascii_set(".!?")) else panic("only an outcry")
  sentences = speech[outcry_end + 1..].split('.').list()
  (speaker, sentences.flat_map(sentence => remarks_in(speaker, sentence.trim())), grounds)
}

// A story that nobody has objected to, and the step that the player tries next.
pub data Attempt { case: Case, story: List<Step>, step: Step }

fn Attempt.state(self) -> Model {
  model.after_all(@case, @story) else panic("an unsound story")
}

// Whether the step would be allowed if these were the only clues.
fn Attempt.is_allowed_by(self, take clues: List<Clue>) -> Bool {
  model.after_all(Case { house: @case.house, opening: @case.opening, clues }, @story + [@step])
    is not none
}

fn Attempt.bears_out(self, speaker: Guest, remark: Remark) -> Bool {
  Model { rooms, spots, .. } = @state()
  match remark {
    :is_in(guest, room) => rooms[Int(guest)] == room
    :is_with_me(guest) => guest != speaker and rooms[Int(guest)] == rooms[Int(speaker)]
    :no_figure(figure, room) =>
      Guest.all.all(guest => guest.figure != figure or rooms[Int(guest)] != room)
    :is_at(thing, spot) => spots[Int(thing)] == spot
    :in_cabinet(thing, room) => spots[Int(thing)] == :cabinet and room == @case.house.cabinet
    :never_entered(room) => not @story.has(:go(speaker, room))
    :others_hands => @story.any(step => step is :pick_up(guest, :key) and guest != speaker)
    :dog | :cobweb => @step is :go(guest, _) and guest == speaker
    :rug => true
  }
}

// Where the remark has the thing, if it's about that thing.
fn Remark.spot_of(self, wanted: Thing) -> Spot? {
  match self {
    :is_at(thing, spot) if thing == wanted => spot
    :in_cabinet(thing, _) if thing == wanted => :cabinet
    else => none
  }
}

// Whether the witness's remark and their statement can't both be so.
fn Remark.contradicts(self, said: Sighting) -> Bool {
  if self is :is_in(guest, room) and guest == said.witness and room != said.room { return true }

  match said.view {
    :alone => self is :is_with_me(_)
    :company(other) => self is :is_in(guest, room) and guest == other and room != said.room
    :empty(seen) => self is :is_in(_, room) and room == seen
    :figure(figure, room) => self == :no_figure(figure, room)
    :key_in(room) => @spot_of(:key) is some(spot) and spot != :lying(room)
    :no_key_in(room) => @spot_of(:key) == :lying(room)
    :cabinet_full => @spot_of(:jewel) is some(:lying(_) | :pocket(_))
    :cabinet_empty => @spot_of(:jewel) == :cabinet
  }
}

// Whether the remark shows why the story can't be squared with the clue.
fn Attempt.is_at_odds(self, speaker: Guest, remark: Remark, clue: Clue) -> Bool {
  match clue {
    :sighting(said) => speaker == said.witness and remark.contradicts(said)
    :dog(_, _) => remark == :dog
    :cobweb(_) => remark == :cobweb
    :one_hand => remark == :others_hands and @step is :pick_up(guest, _) and guest == speaker
    :found(thing, room) => remark.spot_of(thing) is some(spot) and spot != :lying(room)
    :missing(thing) => remark.spot_of(thing) is some(:cabinet | :lying(_))
    :token(guest, room) => speaker == guest and remark == :never_entered(room)
    :rug(_, _) => remark == :rug
  }
}

// The paragraphs in which somebody interrupts.
pub fn protests_on(lines: [Text]) -> List<Text> {
  lines
    .split_where(line => line.is_empty())
    .map(paragraph => reader.unwrapped(paragraph))
    .filter(words => words.contains(`" Clue `) or words.contains(`" (`))
}

// Expects a protest for each clue that the step clashes with, and no other.
pub fn Attempt.expect_fair(self, lines: [Text]) {
  var cited = List<Clue>()
  for paragraph in protests_on(lines) {
    (speaker, remarks, grounds) = protest_in(paragraph)
    [number, words] = blanks(grounds, "Clue _. _") else panic("no clue is cited: {paragraph}")
    clue = reader.clue_in(words)
    expect @case.clues[(number.to_int() else panic("no number")) - 1] == clue
    cited.push(clue)

    for remark in remarks {
      expect (paragraph, @bears_out(speaker, remark)) == (paragraph, true)
      expect (paragraph, @is_at_odds(speaker, remark, clue)) == (paragraph, true)
    }
  }

  expect cited == @case.clues.filter(clue => not @is_allowed_by([clue]))
}

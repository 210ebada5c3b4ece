// Reads what the guests say when they interrupt, and checks it against the model of the story.
// Each remark has to be true of the story, and has to bear on what's objected to.
import ./clues { Clue, Sighting }
import ./house { Door, Figure, Guest, Room, Thing }
import ./model { Model }
import ./readback { blanks, figure_called, guest_called, room_called, thing_called }
import ./scene { Spot, Step }
import ./telling { Case }

// What a sentence says about the player's story.
type Remark =
  | is_in(Guest, Room)
  | is_with_me(Guest)
  | no_figure(Figure, Room)
  | is_at(Thing, Spot)
  | in_cabinet(Thing, Room)
  | never_entered(Room)
  | others_hands
  | dog
  | cobweb
  | rug
  | cant_enter(Room)
  | no_door(from: Room, to: Room)
  | has_gone_to(Room)
  | one_door_a_spell
  | cant_pick_up
  | cant_open
  | cant_leave
  | lights_are_on
  | just_as_i_said
  | already_called(Int)
  | liar_isnt_thief
  | no_call

fn remarks_on_story(speaker: Guest, words: Str) -> List<Remark> {
  if blanks(words, "the _ still in its cabinet in the _") is some([thing, room]) {
    [:in_cabinet(thing_called(thing), room_called(room))]
  } else if blanks(words, "the _ lying in the _") is some([thing, room]) {
    [:is_at(thing_called(thing), :lying(room_called(room)))]
  } else if blanks(words, "the _ in my pocket") is some([thing]) {
    [:is_at(thing_called(thing), :pocket(speaker))]
  } else if blanks(words, "the _ in _'s pocket") is some([thing, guest]) {
    [:is_at(thing_called(thing), :pocket(guest_called(guest)))]
  } else if blanks(words, "no _ in the _") is some([figure, room]) {
    [:no_figure(figure_called(figure), room_called(room))]
  } else if blanks(words, "_ in there with me") is some([names]) {
    guests_called(speaker, names).map(guest => Remark.is_with_me(guest))
  } else if blanks(words, "_ in the _") is some([names, room]) {
    guests_called(speaker, names).map(guest => Remark.is_in(guest, room_called(room)))
  } else {
    panic("no such remark: You have {words}")
  }
}

fn guests_called(speaker: Guest, names: Str) -> List<Guest> {
  names.replace(" and ", ",").split(',').map(name => {
    if name == "me" { speaker } else { guest_called(name.trim()) }
  })
}

table set_phrase(sentence: Str) -> Remark? {
  "You've already had someone else's hands on the key" => :others_hands
  "That animal would have barked the house down at me" => :dog
  "I'd have come out wearing that cobweb" => :cobweb
  "You haven't explained the rug"         => :rug
  "Nobody could manage two doors in one spell of darkness" => :one_door_a_spell
  "I can't pick that up"                  => :cant_pick_up
  "I can't open a locked cabinet"         => :cant_open
  "I can't leave what I haven't got"      => :cant_leave
  "The lights were on by then, and we were all watching" => :lights_are_on
  "You have it all just as I said"        => :just_as_i_said
  "You can't have one of us lie and another steal" => :liar_isnt_thief
  "You haven't said which of us lied"     => :no_call
  else                                    => none
}

fn remarks_in(speaker: Guest, sentence: Str) -> List<Remark> {
  if set_phrase(sentence) is some(remark) {
    [remark]
  } else if blanks(sentence, "You have _") is some([words]) {
    remarks_on_story(speaker, words)
  } else if blanks(sentence, "You never once have me set foot in the _") is some([room]) {
    [:never_entered(room_called(room))]
  } else if blanks(sentence, "I can't go into the _ when I'm in it already") is some([room]) {
    [:cant_enter(room_called(room))]
  } else if blanks(sentence, "There's no door from the _ to the _, and I don't walk through walls")
      is some([from, to]) {
    [:no_door(room_called(from), room_called(to))]
  } else if blanks(sentence, "You've already had me grope as far as the _") is some([room]) {
    [:has_gone_to(room_called(room))]
  } else if blanks(sentence, "You've already called clue _ a lie") is some([number]) {
    [:already_called(number.to_int() else panic("no number"))]
  } else {
    panic("no such remark: {sentence}")
  }
}

// Reads a paragraph such as `The Vicar coughs. "Forgive me. You have me in the hall." Clue 7. ...`.
// Returns the speaker, the remarks that follow the outcry, and the grounds that are given.
fn protest_in(paragraph: Str) -> (Guest, List<Remark>, Text) {
  [manner, speech, grounds] = blanks(paragraph, `_. "_." _`) else panic("no protest: {paragraph}")
  speaker = guest_called(manner.words().list()[..2].join(" "))
  outcry_end = speech.find_in(ascii_set(".!?")) else panic("only an outcry")
  sentences = speech[outcry_end + 1..].split('.').list()
  (speaker, sentences.flat_map(sentence => remarks_in(speaker, sentence.trim())), grounds)
}

// A story that nobody has objected to, and the step that the player tries next.
pub data Attempt { case: Case, story: List<Step>, step: Step }

fn Attempt.state(self) -> Model {
  model.after_all(@case, @story) else panic("an unsound story")
}

// Whether the step would be allowed if these were the only clues.
fn Attempt.is_allowed_by(self, take clues: List<Clue>) -> Bool {
  model.after_all(Case { house: @case.house, opening: @case.opening, clues }, @story + [@step])
    is not none
}

fn Attempt.has_door(self, from: Room, to: Room) -> Bool {
  [Door { one: from, other: to }, Door { one: to, other: from }].any(
    way => @case.house.doors.has(way)
  )
}

fn Attempt.bears_out(self, speaker: Guest, remark: Remark) -> Bool {
  Model { rooms, at_last_flash, spots, flashes, .. } = @state()
  here = rooms[Int(speaker)]
  match remark {
    :is_in(guest, room) => rooms[Int(guest)] == room
    :is_with_me(guest) => guest != speaker and rooms[Int(guest)] == here
    :no_figure(figure, room) =>
      Guest.all.all(guest => guest.figure != figure or rooms[Int(guest)] != room)
    :is_at(thing, spot) => spots[Int(thing)] == spot
    :in_cabinet(thing, room) => spots[Int(thing)] == :cabinet and room == @case.house.cabinet
    :never_entered(room) => not @story.has(:go(speaker, room))
    :others_hands => @story.any(step => step is :pick_up(guest, :key) and guest != speaker)
    :dog | :cobweb => @step is :go(guest, _) and guest == speaker
    :cant_enter(room) => room == here
    :no_door(from, to) => from == here and to != here and not @has_door(from, to)
    :has_gone_to(room) => room == here and here != at_last_flash[Int(speaker)]
    :cant_open => spots[Int(Thing.jewel)] == :cabinet and here == @case.house.cabinet
    :lights_are_on => flashes == 5
    :already_called(number) => @story.any(step => step is :call(call) and call.number == number)
    :no_call => not @story.any(step => step is :call(_))
    :liar_isnt_thief => (@story + [@step]).any(one => {
      one is :call(call)
        and (@story + [@step]).any(
          other => other is :pick_up(guest, _) and guest != call.statement.witness
        )
    })
    :just_as_i_said => true  // This depends on the clue, so `is_at_odds` checks it.
    // These tell nothing of the story, beyond the objection itself.
    :rug | :one_door_a_spell | :cant_pick_up | :cant_leave => true
  }
}

// Where the remark has the thing, if it's about that thing.
fn Remark.spot_of(self, wanted: Thing) -> Spot? {
  match self {
    :is_at(thing, spot) if thing == wanted => spot
    :in_cabinet(thing, _) if thing == wanted => :cabinet
    else => none
  }
}

// Whether the witness's remark and their statement can't both be so.
fn Remark.contradicts(self, said: Sighting) -> Bool {
  if self is :is_in(guest, room) and guest == said.witness and room != said.room { return true }

  match said.view {
    :alone => self is :is_with_me(_)
    :company(other) => self is :is_in(guest, room) and guest == other and room != said.room
    :empty(seen) => self is :is_in(_, room) and room == seen
    :figure(figure, room) => self == :no_figure(figure, room)
    :key_in(room) => @spot_of(:key) is some(spot) and spot != :lying(room)
    :no_key_in(room) => @spot_of(:key) == :lying(room)
    :cabinet_full => @spot_of(:jewel) is some(:lying(_) | :pocket(_))
    :cabinet_empty => @spot_of(:jewel) == :cabinet
  }
}

// Whether the statement is called a lie, though the story has it true when its moment comes.
fn Attempt.is_called_in_vain(self, said: Sighting) -> Bool {
  steps = @story + [@step]
  uncalled = steps.filter(step => step is not :call(_))
  steps.any(step => step is :call(call) and call.statement == said)
    and steps.count(step => step == :flash) >= said.time
    and model.after_all(Case { ..@case, clues: [:sighting(said)] }, uncalled) is not none
}

// Whether the remark shows why the story can't be squared with the clue.
fn Attempt.is_at_odds(self, speaker: Guest, remark: Remark, clue: Clue) -> Bool {
  match clue {
    :sighting(said) if remark == :just_as_i_said =>
      speaker == said.witness and @is_called_in_vain(said)
    :sighting(said) => speaker == said.witness and remark.contradicts(said)
    :dog(_, _) => remark == :dog
    :cobweb(_) => remark == :cobweb
    :one_hand => remark == :others_hands and @step is :pick_up(guest, _) and guest == speaker
    :found(thing, room) => remark.spot_of(thing) is some(spot) and spot != :lying(room)
    :missing(thing) => remark.spot_of(thing) is some(:cabinet | :lying(_))
    :token(guest, room) => speaker == guest and remark == :never_entered(room)
    :rug(_, _) => remark == :rug
    :one_lie => match @step {
      :call(call) => speaker == call.statement.witness
        and if @state().called is none {
          remark == :liar_isnt_thief
        } else {
          remark is :already_called(_)
        }
      :pick_up(guest, _) => speaker == guest and remark == :liar_isnt_thief
      else => remark == :no_call
    }
  }
}

// Whether the remarks, if they're true, show that the speaker couldn't take this very step.
fn Attempt.is_ruled_out(self, speaker: Guest, remarks: [Remark]) -> Bool {
  if remarks == [:lights_are_on] { return true }

  match (@step, remarks) {
    (:go(guest, to), [:cant_enter(room)]) | (:go(guest, to), [:no_door(_, room)]) =>
      guest == speaker and room == to
    (:go(guest, to), [:has_gone_to(here), :one_door_a_spell]) =>
      guest == speaker and @has_door(here, to)
    (:pick_up(guest, thing), [:cant_pick_up, :is_in(placed, here), where_it_is]) => guest == speaker
      and placed == guest
      and where_it_is.spot_of(thing) is some(spot)
      and spot != :lying(here)
      and where_it_is != :in_cabinet(thing, here)
    (:pick_up(guest, :jewel), [:cant_open, :is_at(:key, spot)]) =>
      guest == speaker and spot != :pocket(guest)
    (:leave(guest, thing), [:cant_leave, where_it_is]) =>
      guest == speaker and where_it_is.spot_of(thing) is some(spot) and spot != :pocket(guest)
    else => false
  }
}

// The paragraphs in which somebody interrupts.
pub fn protests_on(lines: [Text]) -> List<Text> {
  lines
    .split_where(line => line.is_empty())
    .map(paragraph => readback.unwrapped(paragraph))
    .filter(words => words.contains(`" Clue `) or words.contains(`" (`))
}

fn Attempt.expect_true(self, paragraph: Str) {
  (speaker, remarks, _) = protest_in(paragraph)
  expect (paragraph, remarks.filter(remark => not @bears_out(speaker, remark))) == (paragraph, [])
}

// Expects the protest to quote a clue under its own number, and to show why it clashes.
fn Attempt.clue_cited_in(self, paragraph: Str) -> Clue {
  (speaker, remarks, grounds) = protest_in(paragraph)
  [number, words] = blanks(grounds, "Clue _. _") else panic("no clue is cited: {paragraph}")
  clue = readback.clue_in(words)
  expect @case.clues[(number.to_int() else panic("no number")) - 1] == clue
  expect (paragraph, remarks.all(remark => @is_at_odds(speaker, remark, clue))) == (paragraph, true)
  clue
}

// Expects one protest if the step is impossible. Otherwise it expects one for each clue that the
// step clashes with, and so none if there's nothing wrong.
pub fn Attempt.expect_fair(self, lines: [Text]) {
  protests = protests_on(lines)
  for paragraph in protests { @expect_true(paragraph) }

  if @is_allowed_by([]) {
    expect protests.map(paragraph => @clue_cited_in(paragraph))
      == @case.clues.filter(clue => not @is_allowed_by([clue]))
  } else {
    [paragraph] = protests else panic("{protests.size} protests at an impossible step")
    (speaker, remarks, grounds) = protest_in(paragraph)
    expect grounds == "(That's physically impossible.)"
    expect (paragraph, @is_ruled_out(speaker, remarks)) == (paragraph, true)
  }
}

// Chooses the evidence for an evening: a few true clues that leave one possible thief.
part lying

import random { Rng }
import ./clues { Clue, Sighting, View }
import ./evening { pick }
import ./house { Figure, Guest, Room, Thing }
import ./scene { Scene, Step, Time, lights_on }
import ./solver
import ./telling { Case, Telling }

// Everyone says as much as everyone else, so that the thief doesn't stand out by keeping quiet.
const statements_each = 2
const trace_count = 2

// The truth is an account that solves the case. The game is only given the case.
pub data Mystery { case: Case, truth: Telling }

// The judge hears the truth against all of the clues, so no case is dealt that can't be won.
fn Mystery.of(take case: Case, steps: [Step]) -> Mystery {
  claim result.case == case and result.truth.case == case and result.truth.culprit() is not none

  truth = Telling.of(copy case, steps) else panic("the truth drew an objection")
  if truth.culprit() is none { panic("the truth has no thief") }

  Mystery { case, truth }
}

fn bears_out(account: Telling, clue: Clue) -> Bool {
  for at, beat in account.beats {
    if clue.clashes(account.beats[..at], beat) { return false }
  }

  true
}

// What the search of the house turns up, and every case begins with.
fn findings(truth: Telling) -> List<Clue> {
  var clues = List<Clue>()
  for thing in [Thing.jewel, :key] {
    clues.push(
      if truth.scene.spot_of(thing) is :lying(room) { :found(thing, room) } else { :missing(thing) }
    )
  }

  clues + [:one_hand]
}

// Traces that might be found, true or not. There's none in the cabinet's room or the key's that
// names a guest, since that would give the game away.
fn conceivable_traces(case: Case) -> List<Clue> {
  var clues = List<Clue>()
  for door in case.house.doors {
    clues += [:cobweb(door), :rug(door.one, door.other), :rug(door.other, door.one)]
  }

  for room in Room.all {
    if room == case.house.cabinet or case.opening.key == :lying(room) { continue }

    for guest in Guest.all {
      if case.opening.room_of(guest) != room { clues.push(:token(guest, room)) }
      if case.opening.guests_in(room).all(each => each == guest) { clues.push(:dog(room, guest)) }
    }
  }

  clues
}

// What a witness might report from a room, true or not. A flash shows that room and the next ones.
fn conceivable_views(case: Case, witness: Guest, here: Room) -> List<View> {
  var views = Guest.all.filter(guest => guest != witness).map(guest => View.company(guest))
  views.push(:alone)
  for room in case.house.next_to(here) {
    views += [:empty(room), :figure(:man, room), :figure(:woman, room)]
  }

  for room in case.house.next_to(here) + [here] {
    views.push(:key_in(room))
    if case.opening.key == :lying(room) { views.push(:no_key_in(room)) }
    if room == case.house.cabinet { views += [:cabinet_full, :cabinet_empty] }
  }

  views
}

// Every true clue that could be offered. The thief says nothing about a spell of darkness in which
// they picked something up.
fn true_clues(truth: Telling) -> List<Clue> {
  var clues = conceivable_traces(truth.case), busy: Guest? = none
  for beat in truth.beats {
    if beat.step is :pick_up(guest, _) { busy = guest }
    if beat.step != :flash { continue }

    for witness in Guest.all {
      if busy == witness { continue }

      room = beat.before.room_of(witness)
      for view in conceivable_views(truth.case, witness, room) {
        clues.push(:sighting(Sighting { witness, time: beat.before.time + 1, room, view }))
      }
    }

    busy = none
  }

  clues.filter(clue => bears_out(truth, clue))
}

type Kind =
  | finding
  | dog
  | cobweb
  | token
  | rug
  | alone
  | company
  | empty
  | figure
  | key
  | cabinet
  | lie

fn kind_of(clue: Clue) -> Kind {
  match clue {
    :one_hand | :found(_, _) | :missing(_) => :finding
    :dog(_, _) => :dog
    :cobweb(_) => :cobweb
    :token(_, _) => :token
    :rug(_, _) => :rug
    :one_lie => :lie
    :sighting(sighting) => match sighting.view {
      :alone => :alone
      :company(_) => :company
      :empty(_) => :empty
      :figure(_, _) => :figure
      :key_in(_) | :no_key_in(_) => :key
      :cabinet_full | :cabinet_empty => :cabinet
    }
  }
}

fn witness_of(clue: Clue) -> Guest? {
  if clue is :sighting(sighting) { sighting.witness } else { none }
}

// Whether the evidence has room for the clue, and nothing too much like it.
fn has_room_for(chosen: [Clue], clue: Clue) -> Bool {
  alike = chosen.count(each => kind_of(each) == kind_of(clue))
  :sighting(new) = clue else {
    traces = chosen.count(each => kind_of(each) is :dog | :cobweb | :token | :rug)
    return alike == 0 and traces < trace_count
  }

  alike < 2
    and chosen.count(each => witness_of(each) == new.witness) < statements_each
    and not chosen.any(
      each => each is :sighting(said) and said.time == new.time and said.room == new.room
    )
}

// Adds one of the clues on offer, or returns false if none fits. Each kind is as likely as another,
// however many clues it has.
fn add_one(edit rng: Rng, edit chosen: List<Clue>, offered: [Clue]) -> Bool {
  kinds = offered.filter(clue => has_room_for(chosen, clue)).group_by(kind_of).values()
  if kinds.is_empty() { return false }

  kind = pick(edit rng, kinds)
  chosen.push(pick(edit rng, kind))
  true
}

// A case is dull if the innocent can all be cleared by their own statements. So at least two of
// them have to be cleared by comparing what different people saw.
fn is_puzzling(case: Case, innocents: [Guest]) -> Bool {
  doubted = innocents.count(guest => {
    clues = case.clues.filter(clue => kind_of(clue) == :finding or witness_of(clue) == guest)
    solver.ending_with(Telling(Case { ..case, clues }), guest) is not none
  })

  doubted >= 2
}

// The order mustn't show which clues were needed, or which is a lie.
fn put_in_order(edit clues: List<Clue>) {
  clues.sort_by(clue => match clue {
    :sighting(sighting) => (Int(sighting.time), Int(sighting.witness))
    else => (0, Int(kind_of(clue)))
  })
}

// Adds a clue against each account that blames an innocent guest, until there's no such account.
// Returns none if the evening doesn't make a good case.
fn gather_evidence(edit rng: Rng, truth: Telling) -> Case? {
  offered = true_clues(truth)
  innocents = Guest.all.filter(guest => truth.culprit() != guest)
  var case = Case { ..truth.case, clues: findings(truth) }
  for guest in innocents {
    while solver.ending_with(Telling(copy case), guest) is some(steps) {
      frame_up = Telling.of(copy case, steps) else panic("the solver's account drew an objection")
      against = offered.filter(clue => not bears_out(frame_up, clue))
      if not add_one(edit rng, edit case.clues, against) { return none }
    }
  }

  while add_one(edit rng, edit case.clues, offered) {}

  is_full = case.clues.count(clue => clue is :sighting(_)) == statements_each * Guest.all.size
  if not is_full or not is_puzzling(case, innocents) { return none }

  put_in_order(edit case.clues)
  case
}

fn deal(edit rng: Rng) -> Mystery {
  loop {
    events = evening.invent(edit rng)
    if gather_evidence(edit rng, events) is some(case) { return Mystery.of(case, events.steps()) }
  }
}

// The same number always gives the same mystery.
pub fn generate(number: Int) -> Mystery {
  claim result.truth.case == result.case and result.truth.culprit() is not none

  var rng = random.new(number)
  deal(edit rng)
}

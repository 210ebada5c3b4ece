// A slow, plain model of the rules, written from the words that the player reads. It calls none of
// the judge's or the solver's functions.
import ./clues { Call, Clue, Sighting, View }
import ./house { Door, Guest, Room, Thing }
import ./scene { Spot, Step }
import ./telling { Case }

pub data Model {
  flashes: Int = 0,
  rooms: [Room; 4],
  at_last_flash: [Room; 4],
  spots: [Spot; 2],
  has_handled: [Bool; 4] = [false; 4],
  thief: Guest? = none,
  called: Sighting? = none,
  traces: u32 = 0,  // A bit for each clue that a move has explained.
}

pub fn start(case: Case) -> Model {
  rooms = case.opening.rooms
  Model { rooms, at_last_flash: rooms, spots: [case.opening.key, :cabinet] }
}

pub fn every_step() -> List<Step> {
  var steps: List<Step> = [:flash]
  for guest in Guest.all {
    for room in Room.all { steps.push(:go(guest, room)) }
    for thing in Thing.all { steps += [:pick_up(guest, thing), :leave(guest, thing)] }
  }

  steps
}

pub fn every_call(case: Case) -> List<Step> {
  var calls = List<Step>()
  for at, clue in case.clues {
    if clue is :sighting(statement) and case.clues.has(:one_lie) {
      calls.push(:call(Call { number: at + 1, statement }))
    }
  }

  calls
}

// Every clue that there are words for, whether or not a case would use it.
pub fn every_clue() -> List<Clue> {
  var clues: List<Clue> = [:one_hand, :one_lie, :missing(:key), :missing(:jewel)]
  var views: List<View> = [:alone, :cabinet_full, :cabinet_empty]
  for guest in Guest.all { views.push(:company(guest)) }
  for room in Room.all {
    views += [:empty(room), :figure(:man, room), :figure(:woman, room)]
    views += [:key_in(room), :no_key_in(room)]
    clues += [:found(:key, room), :found(:jewel, room)]
    for guest in Guest.all { clues += [:dog(room, guest), :token(guest, room)] }
    for other in Room.all {
      clues += [:cobweb(Door { one: room, other }), :rug(room, other)]
    }
  }

  for time in 1..=5 {
    for witness in Guest.all {
      for room in Room.all {
        for view in views {
          clues.push(:sighting(Sighting { witness, time, room, view }))
        }
      }
    }
  }

  clues
}

fn Model.saw(self, said: Sighting) -> Bool {
  @rooms[Int(said.witness)] == said.room and match said.view {
    :alone => @rooms.count(room => room == said.room) == 1
    :company(guest) => @rooms[Int(guest)] == said.room
    :empty(room) => not @rooms.has(room)
    :figure(:man, room) => @rooms[Int(Guest.colonel)] == room or @rooms[Int(Guest.vicar)] == room
    :figure(:woman, room) =>
      @rooms[Int(Guest.duchess)] == room or @rooms[Int(Guest.actress)] == room
    :key_in(room) => @spots[0] == :lying(room)
    :no_key_in(room) => @spots[0] != :lying(room)
    :cabinet_full => @thief is none
    :cabinet_empty => @thief is not none
  }
}

fn Model.go(edit self, case: Case, guest: Guest, to: Room) -> Bool {
  from = @rooms[Int(guest)]
  ways = [Door { one: from, other: to }, Door { one: to, other: from }]
  if from != @at_last_flash[Int(guest)] or not ways.any(way => case.house.doors.has(way)) {
    return false
  }

  for at, clue in case.clues {
    if clue is :cobweb(door) and ways.has(door) { return false }
    if clue is :dog(room, friend) and room == to and friend != guest { return false }
    if clue == :token(guest, to) or clue == :rug(from, to) { @traces |= 1 << at }
  }

  @rooms[Int(guest)] = to
  true
}

fn Model.has_another_handled(self, guest: Guest) -> Bool {
  Guest.all.any(other => other != guest and @has_handled[Int(other)])
}

fn Model.pick_up(edit self, case: Case, guest: Guest, thing: Thing) -> Bool {
  here = @rooms[Int(guest)]
  if case.clues.has(:one_hand) and @has_another_handled(guest) { return false }
  if case.clues.has(:one_lie) and (@called?.witness else guest) != guest { return false }

  if @spots[Int(thing)] == :cabinet {
    if here != case.house.cabinet or @spots[0] != :pocket(guest) { return false }
    @thief = guest
  } else if @spots[Int(thing)] != :lying(here) {
    return false
  }

  @has_handled[Int(guest)] = true
  @spots[Int(thing)] = :pocket(guest)
  true
}

fn Model.call(edit self, case: Case, said: Sighting) -> Bool {
  if case.clues.has(:sighting(said)) and said.time <= @flashes { return false }
  if case.clues.has(:one_lie) {
    if (@called else said) != said or @has_another_handled(said.witness) { return false }
  }

  @called = said
  true
}

fn Model.flash(edit self, case: Case) -> Bool {
  @flashes += 1
  @at_last_flash = @rooms
  for at, clue in case.clues {
    holds = match clue {
      :sighting(said) => said.time != @flashes
        or if @called == said { not @saw(said) } else { @saw(said) }
      :one_lie => @flashes < 5 or @called is not none
      :found(thing, room) => @flashes < 5 or @spots[Int(thing)] == :lying(room)
      :missing(thing) => @flashes < 5 or @spots[Int(thing)] is :pocket(_)
      :token(_, _) | :rug(_, _) => @flashes < 5 or ((@traces >> at) & 1) == 1
      :one_hand | :cobweb(_) | :dog(_, _) => true
    }

    if not holds { return false }
  }

  true
}

// The state after the step, or none if somebody should object to it.
pub fn Model.after(self, case: Case, step: Step) -> Model? {
  if @flashes == 5 { return none }

  var next = self
  is_allowed = match step {
    :go(guest, room) => next.go(case, guest, room)
    :pick_up(guest, thing) => next.pick_up(case, guest, thing)
    :leave(guest, thing) => {
      next.spots[Int(thing)] = :lying(@rooms[Int(guest)])
      @spots[Int(thing)] == :pocket(guest)
    }
    :flash => next.flash(case)
    :call(call) => next.call(case, call.statement)
  }

  if is_allowed { next } else { none }
}

// The state after all of the steps, or none if somebody should object to one.
pub fn after_all(case: Case, steps: [Step]) -> Model? {
  var state = start(case)
  for step in steps { state = try state.after(case, step) }
  state
}

// The thief of every account that goes on from here, found by trying every step in every state.
pub fn Model.thieves(self, case: Case) -> Set<Guest> {
  steps = every_step() + every_call(case)
  var seen = Set.of([self]), waiting: List<Model> = [self], thieves = Set<Guest>()
  while waiting.pop() is some(state) {
    if state.flashes == 5 { thieves.add(state.thief else panic("no theft")) }
    for step in steps {
      if state.after(case, step) is some(next) and seen.add(next) { waiting.push(next) }
    }
  }

  thieves
}

// Finds ways to finish a telling, for choosing cases and for hints. It never judges the player.
//
// Guests don't get in each other's way, and only the thief handles anything. So each guest's
// evening is searched on its own, and the evenings are then combined to cover the clues that only
// say that somebody did something.
import ./clues { Beat, Clue, Sighting }
import ./house { Guest, Thing }
import ./scene { Scene, Step, lights_on }
import ./telling { Telling }

// Bit n stands for the nth of the clues that somebody still has to explain.
type ClueBits = u64

// Steps up to the lights coming on, and the clues that they explain.
data Route { steps: List<Step>, explained: ClueBits }

// The guest whose evening is being searched.
data Part { guest: Guest, is_thief: Bool }

data Position { scene: Scene, explained: ClueBits }

fn still_needs_somebody(clue: Clue, telling: Telling) -> Bool {
  match clue {
    :sighting(sighting) => sighting.view is :figure(_, _) and sighting.time > telling.scene.time
    :token(_, _) | :rug(_, _) => not telling.beats.any(beat => clue.is_left_by(beat))
    :dog(_, _) | :cobweb(_) | :one_hand | :found(_, _) | :missing(_) | :one_lie => false
  }
}

fn Part.explains(self, clue: Clue, beat: Beat) -> Bool {
  if clue is :sighting(sighting) and sighting.view is :figure(figure, room) {
    beat.is_flash(sighting.time) and @guest.figure == figure and beat.before.room_of(@guest) == room
  } else {
    clue.is_left_by(beat)
  }
}

// Whether this guest spoils the sighting, wherever the others are.
fn Part.spoils(self, sighting: Sighting, scene: Scene) -> Bool {
  here = scene.room_of(@guest)
  if @guest == sighting.witness and here != sighting.room { return true }

  match sighting.view {
    :alone => @guest != sighting.witness and here == sighting.room
    :company(other) => @guest == other and here != sighting.room
    :empty(room) => here == room
    :figure(_, _) => false
    :key_in(room) => @is_thief and scene.key != :lying(room)
    :no_key_in(room) => @is_thief and scene.key == :lying(room)
    :cabinet_full => @is_thief and scene.jewel != :cabinet
    :cabinet_empty => @is_thief and scene.jewel == :cabinet
  }
}

fn Part.breaks(self, clue: Clue, beat: Beat) -> Bool {
  match clue {
    :sighting(sighting) => beat.is_flash(sighting.time) and @spoils(sighting, beat.before)
    :dog(_, _) | :cobweb(_) => clue.clashes([], beat)
    :found(_, _) | :missing(_) => @is_thief and clue.clashes([], beat)
    :one_hand | :token(_, _) | :rug(_, _) | :one_lie => false
  }
}

fn Part.repertoire(self, telling: Telling) -> List<Step> {
  var steps = List<Step>()
  if @is_thief {
    for thing in Thing.all { steps += [:pick_up(@guest, thing), :leave(@guest, thing)] }
  }

  for room in telling.case.house.plan { steps.push(:go(@guest, room)) }
  steps + [:flash]
}

// How the search first came to a position: from the one at index `from`, by the step.
data Arrival { from: Size, step: Step }

fn steps_to(arrivals: [Arrival], end: Size) -> List<Step> {
  var steps = List<Step>(), at = end
  while at > 0 {
    // The first position has no arrival, so the arrivals are one behind.
    steps.push(arrivals[at - 1].step)
    at = arrivals[at - 1].from
  }

  steps.reversed()
}

// The guest's shortest route for each set of wanted clues that they could explain.
fn Part.routes(self, telling: Telling, wanted: [Clue]) -> List<Route> {
  repertoire = @repertoire(telling)
  var positions: List<Position> = [Position { scene: telling.scene, explained: 0 }]
  var seen = Set.of(positions), arrivals = List<Arrival>(), routes = List<Route>()
  var at: Size = 0
  while at < positions.size {
    Position { scene, explained } = positions[at]
    if scene.time == lights_on and not routes.any(route => route.explained == explained) {
      routes.push(Route { steps: steps_to(arrivals, at), explained })
    }

    for step in repertoire {
      if scene.impossibility(telling.case.house, step) is not none { continue }

      beat = Beat { before: scene, step }
      if telling.case.clues.any(clue => @breaks(clue, beat)) { continue }

      var next = Position { scene: scene.after(step), explained }
      for bit, clue in wanted {
        if @explains(clue, beat) { next.explained |= 1 << bit }
      }

      if seen.add(next) {
        positions.push(next)
        arrivals.push(Arrival { from: at, step })
      }
    }

    at += 1
  }

  routes
}

// Plays two routes side by side. They have the same flashes, and each ends with one.
fn Route.beside(self, other: Route) -> Route {
  var steps = List<Step>(), at = 0
  for step in @steps {
    if step == :flash {
      while other.steps[at] != :flash {
        steps.push(other.steps[at])
        at += 1
      }

      at += 1
    }

    steps.push(step)
  }

  Route { steps, explained: @explained | other.explained }
}

// The shortest pairing of two routes for each set of clues that a pair can explain.
fn pair_up(ones: [Route], others: [Route]) -> List<Route> {
  var best = Map<ClueBits, Route>()
  for one in ones {
    for other in others {
      both = one.beside(other)
      if best.get(both.explained) is some(known) and known.steps.size <= both.steps.size {
        continue
      }

      best[both.explained] = both
    }
  }

  best.values()
}

// The fewest steps that finish the telling with this thief, or none if no steps would.
pub fn ending_with(telling: Telling, thief: Guest) -> List<Step>? {
  require telling.case.clues.has(:one_hand)

  if telling.beats.any(beat => beat.step is :pick_up(guest, _) and guest != thief) { return none }

  wanted = telling.case.clues.filter(clue => still_needs_somebody(clue, telling))
  var routes = Part { guest: thief, is_thief: true }.routes(telling, wanted)
  for guest in Guest.all {
    if guest == thief or routes.is_empty() { continue }
    routes = pair_up(routes, Part { guest, is_thief: false }.routes(telling, wanted))
  }

  everything: ClueBits = (1 << wanted.size) - 1
  routes.first_where(route => route.explained == everything)?.steps
}

// The fewest steps that finish the telling, or none if it has gone wrong already.
pub fn ending(telling: Telling) -> List<Step>? {
  Guest.all.filter_map(thief => ending_with(telling, thief)).min_by(steps => steps.size)
}

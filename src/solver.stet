// Finds ways to finish a telling, for choosing cases and for hints. It never judges the player.
//
// Guests don't get in each other's way, and only the thief handles anything. So each guest's
// evening is searched on its own, and the evenings are then combined to cover the clues that only
// say that somebody did something. A lie is like those, since anybody may be what makes it false.
import ./clues { Beat, Call, Clue, Sighting }
import ./house { Guest, Room, Thing }
import ./scene { Scene, Step, Time, lights_on }
import ./telling { Telling }

// What somebody still has to bring about.
type Goal =
  | explain(Clue)
  | spoil(Sighting)
  // The guest isn't the figure in the room, or it's spoiled anyway.
  | keep_out(Guest, Room, Sighting)

// Bit n stands for the nth goal.
type GoalBits = u64

// Steps up to the lights coming on, and the goals that they meet.
data Route { steps: List<Step>, explained: GoalBits }

// The guest whose evening is being searched.
data Part { guest: Guest, is_thief: Bool }

data Position { scene: Scene, explained: GoalBits }

fn still_needs_somebody(clue: Clue, telling: Telling) -> Bool {
  match clue {
    :sighting(sighting) => sighting.view is :figure(_, _) and sighting.time > telling.scene.time
    :token(_, _) | :rug(_, _) => not telling.beats.any(beat => clue.is_left_by(beat))
    :dog(_, _) | :cobweb(_) | :one_hand | :found(_, _) | :missing(_) | :one_lie => false
  }
}

// No one guest makes a glimpse false by being elsewhere. Both men have to be, or both women.
fn goals_against(lie: Sighting) -> List<Goal> {
  :figure(figure, room) = lie.view else return [:spoil(lie)]
  Guest.all.filter(guest => guest.figure == figure).map(guest => Goal.keep_out(guest, room, lie))
}

fn Part.explains(self, clue: Clue, beat: Beat) -> Bool {
  if clue is :sighting(sighting) and sighting.view is :figure(figure, room) {
    beat.is_flash(sighting.time) and @guest.figure == figure and beat.before.room_of(@guest) == room
  } else {
    clue.is_left_by(beat)
  }
}

// Whether this guest spoils the sighting, wherever the others are.
fn Part.spoils(self, sighting: Sighting, scene: Scene) -> Bool {
  here = scene.room_of(@guest)
  if @guest == sighting.witness and here != sighting.room { return true }

  match sighting.view {
    :alone => @guest != sighting.witness and here == sighting.room
    :company(other) => @guest == other and here != sighting.room
    :empty(room) => here == room
    :figure(_, _) => false
    :key_in(room) => @is_thief and scene.key != :lying(room)
    :no_key_in(room) => @is_thief and scene.key == :lying(room)
    :cabinet_full => @is_thief and scene.jewel != :cabinet
    :cabinet_empty => @is_thief and scene.jewel == :cabinet
  }
}

fn Part.meets(self, goal: Goal, beat: Beat) -> Bool {
  match goal {
    :explain(clue) => @explains(clue, beat)
    :spoil(lie) => beat.is_flash(lie.time) and @spoils(lie, beat.before)
    :keep_out(guest, room, lie) => beat.is_flash(lie.time)
      and (@spoils(lie, beat.before) or (@guest == guest and beat.before.room_of(guest) != room))
  }
}

fn Part.breaks(self, clue: Clue, beat: Beat) -> Bool {
  match clue {
    :sighting(sighting) => beat.is_flash(sighting.time) and @spoils(sighting, beat.before)
    :dog(_, _) | :cobweb(_) => clue.clashes([], beat)
    :found(_, _) | :missing(_) => @is_thief and clue.clashes([], beat)
    :one_hand | :token(_, _) | :rug(_, _) | :one_lie => false
  }
}

fn Part.repertoire(self, telling: Telling) -> List<Step> {
  var steps = List<Step>()
  if @is_thief {
    for thing in Thing.all { steps += [:pick_up(@guest, thing), :leave(@guest, thing)] }
  }

  for room in telling.case.house.plan { steps.push(:go(@guest, room)) }
  steps + [:flash]
}

// How the search first came to a position: from the one at index `from`, by the step.
data Arrival { from: Size, step: Step }

fn steps_to(arrivals: [Arrival], end: Size) -> List<Step> {
  var steps = List<Step>(), at = end
  while at > 0 {
    // The first position has no arrival, so the arrivals are one behind.
    steps.push(arrivals[at - 1].step)
    at = arrivals[at - 1].from
  }

  steps.reversed()
}

// The guest's shortest route for each set of goals that they could meet, breaking no true clue.
fn Part.routes(self, telling: Telling, truths: [Clue], wanted: [Goal]) -> List<Route> {
  repertoire = @repertoire(telling)
  var positions: List<Position> = [Position { scene: telling.scene, explained: 0 }]
  var seen = Set.of(positions), arrivals = List<Arrival>(), routes = List<Route>()
  var at: Size = 0
  while at < positions.size {
    Position { scene, explained } = positions[at]
    if scene.time == lights_on and not routes.any(route => route.explained == explained) {
      routes.push(Route { steps: steps_to(arrivals, at), explained })
    }

    for step in repertoire {
      if scene.impossibility(telling.case.house, step) is not none { continue }

      beat = Beat { before: scene, step }
      if truths.any(clue => @breaks(clue, beat)) { continue }

      var next = Position { scene: scene.after(step), explained }
      for bit, goal in wanted {
        if @meets(goal, beat) { next.explained |= 1 << bit }
      }

      if seen.add(next) {
        positions.push(next)
        arrivals.push(Arrival { from: at, step })
      }
    }

    at += 1
  }

  routes
}

// Plays two routes side by side. They have the same flashes, and each ends with one.
fn Route.beside(self, other: Route) -> Route {
  var steps = List<Step>(), at = 0
  for step in @steps {
    if step == :flash {
      while other.steps[at] != :flash {
        steps.push(other.steps[at])
        at += 1
      }

      at += 1
    }

    steps.push(step)
  }

  Route { steps, explained: @explained | other.explained }
}

// The shortest pairing of two routes for each set of goals that a pair can meet.
fn pair_up(ones: [Route], others: [Route]) -> List<Route> {
  var best = Map<GoalBits, Route>()
  for one in ones {
    for other in others {
      both = one.beside(other)
      if best.get(both.explained) is some(known) and known.steps.size <= both.steps.size {
        continue
      }

      best[both.explained] = both
    }
  }

  best.values()
}

// The fewest steps that make the lie false, if there's one, and explain every other clue.
fn search(telling: Telling, thief: Guest, lie: Sighting?) -> List<Step>? {
  truths = telling.case.clues.filter(clue => clue is not :sighting(said) or lie != said)
  var wanted =
    truths.filter(clue => still_needs_somebody(clue, telling)).map(clue => Goal.explain(clue))
  if lie is some(said) and said.time > telling.scene.time { wanted += goals_against(said) }

  var routes = Part { guest: thief, is_thief: true }.routes(telling, truths, wanted)
  for guest in Guest.all {
    if guest == thief or routes.is_empty() { continue }
    routes = pair_up(routes, Part { guest, is_thief: false }.routes(telling, truths, wanted))
  }

  everything: GoalBits = (1 << wanted.size) - 1
  routes.first_where(route => route.explained == everything)?.steps
}

// Puts the call as late as it can go, in steps that begin at the time `start`.
pub fn with_call(steps: [Step], start: Time, call: Call) -> List<Step> {
  var result = List<Step>(), time: Int = start
  for step in steps {
    if step == :flash {
      time += 1
      if time == call.statement.time { result.push(:call(call)) }
    }

    result.push(step)
  }

  result
}

// The fewest steps that finish the telling with this thief, or none if no steps would.
pub fn ending_with(telling: Telling, thief: Guest) -> List<Step>? {
  require telling.case.clues.has(:one_hand)

  if telling.beats.any(beat => beat.step is :pick_up(guest, _) and guest != thief) { return none }
  if not telling.case.has_liar() { return search(telling, thief, none) }

  if telling.call() is some(call) {
    return if call.statement.witness == thief {
      search(telling, thief, call.statement)
    } else {
      none
    }
  }

  now = telling.scene.time
  telling.case.calls()
    .filter(call => call.statement.witness == thief and call.statement.time > now)
    .filter_map(
      call => search(telling, thief, call.statement).map(steps => with_call(steps, now, call))
    )
    .min_by(steps => steps.size)
}

// The fewest steps that finish the telling, or none if it has gone wrong already.
pub fn ending(telling: Telling) -> List<Step>? {
  Guest.all.filter_map(thief => ending_with(telling, thief)).min_by(steps => steps.size)
}

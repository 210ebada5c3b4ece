import ./samples { manor, opening }

// Acts out the steps, and says why the first impossible one can't happen.
fn first_impossibility(steps: [Step]) -> Impossibility? {
  var now = opening()
  for step in steps {
    if now.impossibility(manor(), step) is some(reason) { return reason }
    now = now.after(step)
  }

  none
}

test "a guest goes through one door between flashes" {
  expect first_impossibility([:go(:colonel, :study), :go(:vicar, :study)]) is none
  expect first_impossibility([:go(:colonel, :study), :flash, :go(:colonel, :hall)]) is none
  expect first_impossibility([:go(:colonel, :study), :go(:colonel, :hall)]) == :too_far(:colonel)
  expect first_impossibility([:go(:vicar, :gallery)]) == :no_door(:vicar, :gallery)
  expect first_impossibility([:go(:colonel, :hall)]) == :already_there(:colonel, :hall)
}

test "a thing is picked up where it lies, and left by whoever has it" {
  expect first_impossibility([:pick_up(:colonel, :key)]) == :out_of_reach(:colonel, :key)
  expect first_impossibility([:leave(:colonel, :key)]) == :not_carried(:colonel, :key)

  fetch: List<Step> = [:go(:colonel, :library), :go(:duchess, :library), :pick_up(:colonel, :key)]
  expect first_impossibility(fetch + [:pick_up(:duchess, :key)]) == :out_of_reach(:duchess, :key)
  expect first_impossibility(fetch + [:leave(:colonel, :key), :pick_up(:duchess, :key)]) is none
}

test "the cabinet opens only for the guest with the key" {
  fetch: List<Step> = [:go(:colonel, :library), :pick_up(:colonel, :key), :flash]
  back: List<Step> = [:go(:colonel, :hall), :flash, :go(:colonel, :study), :go(:vicar, :study)]
  expect first_impossibility(fetch + [:pick_up(:colonel, :jewel)])
    == :out_of_reach(:colonel, :jewel)
  expect first_impossibility(fetch + back + [:pick_up(:vicar, :jewel)]) == :locked(:vicar)
  expect first_impossibility(fetch + back + [:pick_up(:colonel, :jewel)]) is none
}

test "nothing happens once the lights are on" {
  expect first_impossibility(List.filled(5, Step.flash)) is none
  expect first_impossibility(List.filled(6, Step.flash)) == :lights_are_on
}

import ./samples { opening }

fn first_step(step: Step) -> Beat { Beat { before: opening(), step } }

fn last_flash() -> Beat {
  Beat { before: Scene { ..opening(), time: 4 }, step: :flash }
}

// The Colonel is in the hall, and so is the Vicar if he has company.
fn colonel_sees(view: View, has_company: Bool = false) -> Bool {
  var now = opening()
  if has_company { now.rooms[Int(Guest.vicar)] = :hall }
  Sighting { witness: :colonel, time: 1, room: :hall, view }.matches(now)
}

test "a sighting matches only the scene that it describes" {
  expect colonel_sees(:alone) and not colonel_sees(:alone, true)
  expect colonel_sees(:company(:vicar), true) and not colonel_sees(:company(:vicar))
  expect colonel_sees(:empty(:study)) and not colonel_sees(:empty(:gallery))
  expect colonel_sees(:figure(:woman, :gallery)) and not colonel_sees(:figure(:man, :gallery))
  expect colonel_sees(:key_in(:library)) and not colonel_sees(:key_in(:study))
  expect colonel_sees(:no_key_in(:study)) and not colonel_sees(:no_key_in(:library))
  expect colonel_sees(:cabinet_full) and not colonel_sees(:cabinet_empty)
}

test "a witness who is somewhere else objects at their own flash, and at no other" {
  time = each(1..=5)
  clue = Clue.sighting(Sighting { witness: :vicar, time, room: :study, view: :cabinet_full })
  expect clue.clashes([], first_step(:flash)) == (time == 1)
  expect clue.clashes([], last_flash()) == (time == 5)
  expect not clue.clashes([], first_step(:go(:colonel, :study)))
}

test "the dog and the cobweb stop a move at once" {
  to_study = first_step(:go(:colonel, :study))
  expect Clue.dog(:study, :vicar).clashes([], to_study)
  expect not Clue.dog(:study, :colonel).clashes([], to_study)
  expect Clue.cobweb(Door { one: :study, other: :hall }).clashes([], to_study)
  expect not Clue.cobweb(Door { one: :study, other: :conservatory }).clashes([], to_study)
}

test "the thief worked alone" {
  earlier = [first_step(:pick_up(:colonel, :key))]
  expect Clue.one_hand.clashes(earlier, first_step(:pick_up(:vicar, :jewel)))
  expect not Clue.one_hand.clashes(earlier, first_step(:pick_up(:colonel, :jewel)))
}

test "what was found afterwards has to be explained by the time the lights come on" {
  earlier = [first_step(:go(:colonel, :study))]
  explained =
    each(Clue.token(:colonel, :study), Clue.rug(:hall, :study), Clue.found(:key, :library))
  unexplained = each(
    Clue.token(:vicar, :study),
    Clue.rug(:study, :hall),
    Clue.found(:key, :hall),
    Clue.missing(:jewel),
  )

  expect not explained.clashes(earlier, last_flash())
  expect unexplained.clashes(earlier, last_flash())
  expect not unexplained.clashes(earlier, first_step(:flash))
}

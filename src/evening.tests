test "every evening has a theft, in a house whose rooms all connect" (seed: Int) {
  var rng = random.new(seed)
  truth = invent(edit rng)
  expect truth.culprit() is not none
  expect truth.scene.key is :lying(_)

  house = truth.case.house
  var reached: List<Room> = [house.cabinet]
  for _ in 0..5 {
    reached = Set.of(reached + reached.flat_map(room => house.next_to(room))).keys()
  }

  expect reached.size == 6
}

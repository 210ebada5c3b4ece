// Letting time pass, up to a flash or the lights.
part of game

spec fn only_time_passed(before: Scene, after: Scene) -> Bool {
  after.key == before.key and after.jewel == before.jewel and every guest: Guest {
    fairness.room_of(after, guest) == fairness.room_of(before, guest)
  }
}

fn Game.wait_until(edit self, edit page: Page, time: Time) {
  claim (old @telling.beats).is_prefix_of(@telling.beats)
  claim only_time_passed(old @telling.scene, @telling.scene)
  claim if succeeds { @telling.scene.time == time }

  if time < @telling.scene.time {
    fail Halt.butler("That moment has passed, unless you go 'back'.")
  }

  while @telling.scene.time < time { @act(edit page, :flash) }
}

import ./samples { open_case }

test "'after the flash' is the flash that was just told, or else a new one" {
  var game = key_in_hand()
  _ = game.respond("Flash. After the flash, the Vicar goes to the hall.")
  _ = game.respond("The Colonel goes to the kitchen.")
  _ = game.respond("After the flash, the Vicar goes to the study.")
  expect game.telling.steps()[3..]
    == [:flash, :go(:vicar, :hall), :go(:colonel, :kitchen), :flash, :go(:vicar, :study)]
}

test "time passes only as the player says" {
  var game = key_in_hand()
  game.expect_unfollowed("Lightning flashes twice.", "lightning flashes twice")
  game.expect_unfollowed("2 flashes", "2 flashes")
  game.expect_unfollowed(
    "In the third spell the Duchess goes to the library.",
    "in the third spell the duchess goes to the library",
  )

  expect not game.hear("Lightning lights up the house.").contains("step back")
  expect game.telling.steps()[3..] == [:flash]
}

test "speaking of a flash doesn't make another, and one that's far off still counts" {
  var game = key_in_hand()
  game.expect_unfollowed(
    "Afraid of the lightning, the Duchess goes to the library.",
    "afraid of the lightning",
  )

  _ = game.respond("A far-off flash lights the sky.")
  _ = game.respond(
    "During the flash, the Vicar is in the gallery. After flash, he goes to the hall."
  )
  expect game.telling.steps()[3..] == [:flash, :go(:vicar, :hall)]
}

test "a guest doesn't go ahead of a time that ends the sentence" {
  var game = key_in_hand()
  game.expect_unfollowed(
    "The Duchess goes to the library, after the first flash.",
    "after the first flash",
  )
  game.expect_unfollowed(
    "The Duchess goes to the library, before flash 3. The Vicar stays.",
    "before flash 3",
  )

  _ = game.respond("The Duchess stays, and after the first flash, she goes to the library.")
  _ = game.respond("The Colonel goes to the kitchen. After the flash.")
  expect game.telling.steps()[3..]
    == [:flash, :go(:duchess, :library), :go(:colonel, :kitchen), :flash]
}

// What a clause should do to the time.
type Passing = one_flash | that_flash | until(Time) | unfollowed

const ways_to_tell_time: List<(Passing, Text)> = [
  (:one_flash, "flash|lightning|another flash|the next flash|there comes a great flash"),
  (:one_flash, "lightning lights up the house|a flash lights the sky|as lightning flashes"),
  (:one_flash, "at last lightning flashes once more|after the next flash|after a flash"),
  (
    :one_flash,
    "at last there is a flash|after that lightning flashes|in a flash of lightning|it flashes again",
  ),
  (:that_flash, "after the flash|after that flash|after the lightning|just after the bright flash"),
  (:that_flash, "shortly after the flash of lightning|after the lightning lights up the house"),
  (:until(3), "flash 3|flash number 3|the third flash|after the third flash|after flash 3"),
  (:until(3), "the third flash lights up the house|before the fourth flash|by flash 4"),
  (:until(4), "before the lights come on"),
  (:until(5), "lights|the lights come on|at last the lights came back|when the lights go up again"),
  (:until(0), "the lights go out|the lights failed"),
  (:unfollowed, "lightning flashes twice|two flashes|2 flashes|flash flash|flash 2 times|flash x2"),
  (:unfollowed, "three more flashes|a couple of flashes|more flashes|flash two|one flash"),
  (:unfollowed, "the last flash|after the final flash|the fifth flash|the 3rd flash|flash 2 3"),
  (:unfollowed, "the third spell|in the next spell lightning flashes|before the flash"),
  (:unfollowed, "in the first spell the vicar waits|the salt takes the key in spell 2"),
  (:unfollowed, "there is no flash|the lightning stops|waits for the flash|flashes a smile"),
  (:unfollowed, "in a flash|quick as a flash|like lightning|lightning flashes for a second"),
  (:unfollowed, "lights a candle|lights the lamp on the desk|the lights flicker|no lights"),
  (:unfollowed, "lights up the house|the house lights up|at last flash"),
  (:unfollowed, "looks for the lights|if the lights come on|the lights cannot come on"),
  (:one_flash, "a far off flash lights the sky|out of nowhere lightning lights the house"),
  (:one_flash, "a bolt of lightning|without warning lightning flashes|now comes the next flash"),
  (:one_flash, "in the dark lightning flashes|outside the lightning flashes|at last the lightning"),
  (:one_flash, "at this lightning flashes|now for the flash"),
  (:until(3), "we reach the third flash|it's the third flash|time for the third flash"),
  (:that_flash, "during the flash|in that flash|at the flash|following the lightning|after flash"),
  (:that_flash, "after the bright lightning|after the great big flash|as the flash fades"),
  (:until(3), "at the third flash|go on to the third flash|until the third flash|on to flash 3"),
  (:unfollowed, "afraid of the lightning|waiting for the flash|dreads the next flash"),
  (:unfollowed, "runs like the lightning|hoping for a flash|without any lightning"),
  (:unfollowed, "prior to the third flash|ahead of flash 3|expecting the third flash of lightning"),
  (:unfollowed, "before flash 6|the seventh flash|a dozen lightning flashes"),
]

test "every way of telling time passes just the time that it says" {
  (flashes, has_just_flashed) = (each(0..=4), each(false, true))
  var start = Game(Case { ..open_case(), clues: [] })
  _ = start.respond("lay the table")
  for _ in 0..flashes { _ = start.respond("flash") }
  if not has_just_flashed { _ = start.respond("colonel goes to the study") }
  expect start.telling.beats.size == flashes + if has_just_flashed { 0 } else { 1 }

  for (passing, clauses) in ways_to_tell_time {
    for clause in clauses.split('|') {
      var game = copy start
      time: Int = match passing {
        :one_flash => flashes + 1
        :that_flash => if has_just_flashed and flashes > 0 { flashes } else { flashes + 1 }
        :until(named) => max(named, flashes)
        :unfollowed => {
          game.expect_unfollowed("flash, {clause}", clause)
          continue
        }
      }

      expect not game.hear(clause).contains("quite follow")
      expect (clause, Int(game.telling.scene.time)) == (clause, time)
    }
  }
}

// Each is marked with how many flashes it holds the story back by, or none if it isn't followed.
const ahead_of_a_time: List<(Text, Int?)> = [
  ("", 0),
  ("now", 0),
  ("by now", 0),
  ("so by now", 0),
  ("just by now", 0),
  ("by", 1),
  ("but now surely by", 1),
  ("before", 1),
  ("just before", 1),
  ("by now before", 1),
  ("lit by", none),
  ("just by", none),
  ("bright by", none),
  ("by now lit by", none),
  ("by by", none),
]

test "only a 'before' ahead of a time, or a 'by' that opens its clause, holds it back" {
  (time, named) = each(
    ("the first flash", 1),
    ("the second flash goes", 2),
    ("flash 3", 3),
    ("the fourth flash is followed", 4),
    ("the lights come on", 5),
    ("the lights are on", 5),
  )

  for (opening, held_back) in ahead_of_a_time {
    for ending in ["", "by", "by now", "as before", "just as before"] {
      var game = Game(Case { ..open_case(), clues: [] })
      line = "{opening} {time} {ending}"
      is_followed = not game.hear(line).contains("quite follow")
      expect (line, is_followed, Int(game.telling.scene.time))
        == (line, held_back is not none, held_back.map(count => named - count) else 0)
    }
  }
}

test "'by now' is 'now' in any clause" {
  line = each(
    "NOW, the lights are on",
    "NOW lightning flashes",
    "NOW the flash fades",
    "the Duchess NOW goes to the library",
    "NOW the Colonel drops the key",
  )

  var game = key_in_hand(), expected = key_in_hand()
  expect game.hear(line.replace("NOW", "by now")) == expected.hear(line.replace("NOW", "now"))
  expect game == expected
}

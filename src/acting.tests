import ./samples { call_of, colonel_did_it, open_case }

fn correction(remark: Str) -> Text { butler_says("As you've told it so far, {remark}.") }

// Going.

test "looking isn't walking" {
  var game = case_seven()
  game.expect_unfollowed(
    "The Duchess looks into the library.",
    "the duchess looks into the library",
  )
  game.expect_unfollowed(
    "The Duchess cannot go to the library.",
    "the duchess cannot go to the library",
  )
  game.expect_unfollowed(
    "The salt points to the butter dish.",
    "the salt points to the butter dish",
  )

  _ = game.respond(
    "The Duchess glided into the library, the Colonel heads to the study and vinegar to cheese board."
  )
  expect game.telling.steps()
    == [:go(:duchess, :library), :go(:colonel, :study), :go(:vicar, :gallery)]
}

test "going to a room's door, or to the room next to it, isn't going in" {
  clause =
    each("the colonel heads for the study door", "the colonel goes into the room next to the study")

  var game = case_seven()
  game.expect_unfollowed(clause, clause)
}

// Each is marked with whether it stays inside a room that the guest is in.
const ways_about_a_room = [
  ("crosses", true),
  ("crossed back over", true),
  ("wanders", true),
  ("walked all over", true),
  ("tiptoes across", true),
  ("goes straight along", true),
  ("creeps quietly down", true),
  ("runs back up", true),
  ("slips through", true),
  ("goes in", true),
  ("wanders about in", true),
  ("strolls around inside", true),
  ("enters", false),
  ("entered through", false),
  ("goes to", false),
  ("crosses to", false),
  ("goes across to", false),
  ("creeps down into", false),
  ("goes in to", false),
  ("goes through to", false),
  ("heads for", false),
  ("heads up toward", false),
]

test "walking about a guest's own room is staying, and about any other is going there" {
  (here, room) = (each(Room.all), each(Room.all))
  start = colonel_in(here)
  for (way, is_inside) in ways_about_a_room {
    plainly = if is_inside and room == here { "stays" } else { "goes to the {room.title}" }
    for subject in ["the Vicar waits, the Colonel", "he", ""] {
      var game = copy start, expected = copy start
      line = "{subject} {way} the {room.title} and takes the ruby"
      expect (line, game.hear(line))
        == (line, expected.hear("{subject} {plainly} and takes the ruby"))
      expect game == expected
    }
  }
}

test "of guests who cross a room together, only those who are elsewhere go in" {
  var game = case_seven()
  _ = game.respond("The Colonel goes to the study.")
  expect game.hear("The Vicar and the Colonel cross the study. Move him down the butter dish.")
    .contains("tiptoes into the study. Colonel Blunt stays put. Colonel Blunt stays put.")
  expect game.hear("He goes through the study's door.").contains("I'm in it already")
}

// Leaving things.

test "the key is only left when the player says so" {
  var game = key_in_hand()
  game.expect_unfollowed(
    "The Duchess goes to the library. The Colonel puts the key in the lock.",
    "the colonel puts the key in the lock",
  )
  game.expect_unfollowed("The Colonel leaves with the key.", "the colonel leaves with the key")
  game.expect_unfollowed("The Colonel leaves the key alone.", "the colonel leaves the key alone")

  _ = game.respond("The Colonel puts the key down quietly, takes it and hides it in the inkwell.")
  _ = game.respond("He takes the key and leaves it behind in the butter dish.")
  (taken, left) = (Step.pick_up(:colonel, :key), Step.leave(:colonel, :key))
  expect game.telling.steps()[3..] == [left, taken, left, taken, left]
}

test "'drops the key and the ruby into the hall' doesn't drop the key in the study" {
  var game = key_in_hand()
  game.expect_unfollowed(
    "The Colonel drops the key and the ruby into the hall.",
    "the ruby into the hall",
  )
}

// Pockets.

test "a thief who pockets the ruby still has it, and confesses" {
  var game = key_in_hand()
  _ = game.respond("Flash. The Colonel goes to the kitchen. The Vicar goes to the hall. Flash.")
  _ = game.respond("The Vicar and Miss Vane go to the study. Flash.")
  _ = game.respond("The Duchess goes to the study. Flash.")
  page = game.respond(
    "The Colonel goes to the library, takes the ruby and puts it in his pocket. "
      + "He drops the key on the floor."
  )
  expect page.lines[2..5] == [
    " 14. You balance the olive on the salt. Colonel Blunt takes the jewel.",
    "     Colonel Blunt keeps the jewel.",
    " 15. You tip the teaspoon off the salt. Colonel Blunt leaves the key.",
  ]

  _ = game.respond("The Duchess goes to the kitchen, Miss Vane goes to the conservatory")
  _ = game.respond("the Vicar goes to the hall")
  expect game.hear("The lights come on.").ends_with("THE SALT DID IT.")
}

test "pocketing a thing that isn't in hand is taking it" {
  var game = case_seven()
  _ = game.respond("The Colonel goes to the study and slips the key into his pocket.")
  expect game.hear("He hides the key inside his waistcoat.") == "Colonel Blunt keeps the key."
  expect game.hear("The Duchess puts the key in her handbag.").contains("I can't pick that up.")
  expect game.telling.steps() == [:go(:colonel, :study), :pick_up(:colonel, :key)]
}

test "nobody objects to pocketing what they've just taken" {
  var game = case_seven()
  reply = game.hear("The Colonel goes to the study, takes the key and pockets it.")
  expect reply.contains("Colonel Blunt keeps the key.") and not reply.contains("impossible")
}

test "'pockets it' is 'puts it in his pocket', whoever does it and wherever the thing is" {
  var start = laid_table()
  for step in colonel_did_it[..each(0..colonel_did_it.size)] {
    _ = start.respond(staging.as_spoken(step))
  }

  for guest in Guest.all {
    own = if guest.figure == :man { "his" } else { "her" }
    for thing in Thing.all {
      var expected = copy start
      reply = expected.hear("{guest.title} puts the {thing} in {own} pocket")
      for verb in ["pocket", "pockets", "pocketed"] {
        var game = copy start
        expect game.hear("{guest.title} {verb} the {thing}") == reply
        expect game == expected
      }
    }
  }
}

test "whatever goes into a guest's own pocket is on them afterwards" {
  (guest, verb) = (each(Guest.all), each("puts", "hid", "stashes", "drops", "slipped", "leaves"))
  (own, others) = if guest.figure == :man { ("his", "her") } else { ("her", "his") }
  var case = open_case(), start = case.opening
  case.opening.key = :lying(start.room_of(guest))

  for place in ["in", "into", "inside", "back in"] {
    for pocket in ["pocket", "left boot", "jewel case", "napkin", "brolly"] {
      var game = Game(case)
      _ = game.respond("lay the table")
      clause = "the sugar {verb} the key {place} {others} {pocket}"
      game.expect_unfollowed("sugar is {guest.title}, {clause}", clause)

      _ = game.respond("{guest.title} {verb} the key {place} {own} {pocket}")
      expect game.hear("{verb} the teaspoon {place} {own} {pocket}")
        == "{capitalized(guest.title)} keeps the key."
      expect game.telling.steps() == [:pick_up(guest, :key)]
    }
  }
}

test "a pocket that names a room, or is somebody else's, isn't followed" {
  clause = each(
    "the colonel puts the key in his pocket in the study",
    "the colonel puts the key in his butter dish",
    "he puts the key in her pocket",
    "the salt puts the key in her pocket",
    "the colonel puts the key in his",
    "the colonel slips the key into the lock",
    "the colonel hides behind the key",
  )

  var game = key_in_hand()
  game.expect_unfollowed("The Duchess goes to the library, {clause}", clause)
  game.expect_unfollowed("The Duchess goes through the wall to the hall, {clause}", clause)
  game.expect_unfollowed("retell 3 {clause}", clause)
}

test "a pocket has to suit every guest who shares the verb" {
  var game = key_in_hand()
  game.expect_unfollowed(
    "The Duchess and the Colonel put the key in his pocket.",
    "the colonel put the key in his pocket",
  )
}

test "after a call, a pocket has to suit its guest, and 'and the ruby' adds to nothing" {
  var game = table_with_liar()
  lead = each("", "The Duchess waits. ")
  game.expect_unfollowed(
    "{lead}Clue 8 is a lie, puts the key in her bag",
    "puts the key in her bag",
  )
  game.expect_unfollowed(
    "Salt takes key, clue 8 is a lie and ruby",
    "salt takes key , clue 8 is a lie and ruby",
  )

  _ = game.respond("{lead}Clue 8 is a lie, goes to the library and puts the key in his pocket")
  expect game.telling.steps() == [call_of(8)] + colonel_did_it[..2]
}

test "with no subject, a pocket has to suit whoever acted last, by that point in the story" {
  var game = case_seven()
  expect game.hear("Flash, puts the key in his pocket") == butler_says("Who does, if I may ask?")
  game.expect_unfollowed("Puts the key in his pocket, sings", "sings")

  _ = game.respond("The Colonel goes to the study. The Duchess goes to the library and waits.")
  game.expect_unfollowed("puts the key in his pocket", "puts the key in his pocket")
  game.expect_unfollowed("retell 2 puts the key in her pocket", "puts the key in her pocket")

  _ = game.respond("retell 2 puts the key in his pocket")
  expect game.telling.steps() == [:go(:colonel, :study), :pick_up(:colonel, :key)]
}

test "keeping a thing counts as doing something, until it's backed up over" {
  var game = key_in_hand()
  _ = game.respond("The Colonel puts the key in his pocket. Flash.")
  _ = game.respond("He goes to the kitchen.")
  expect game.telling.steps().last() == :go(:colonel, :kitchen)

  _ = game.respond("back to 3")
  _ = game.respond("go on")
  _ = game.respond("back to 4")
  _ = game.respond("skip all")
  expect game == key_in_hand()
}

// Each has what it should come to. OWN is the guest's "his" or "her", and OTHER is the other one.
const ways_to_take_out = [
  ("GUEST takes the key out", "pockets the key"),
  ("GUEST gets the teaspoon back out again", "pockets the key"),
  ("GUEST takes the key out with a flourish", "pockets the key"),
  ("GUEST takes out the key", "pockets the key"),
  ("GUEST took out OWN key", "pockets the key"),
  ("GUEST takes the key from OWN pocket", "pockets the key"),
  ("GUEST snatches the key out of OWN left boot", "pockets the key"),
  ("GUEST picks the key out from OWN inside coat pocket", "pockets the key"),
  ("GUEST takes the key from deep inside OWN coat", "pockets the key"),
  ("GUEST takes the key from OWN jewel case", "pockets the key"),
  ("GUEST grabs the key from OWN napkin", "pockets the key"),
  ("out of OWN pocket GUEST takes the key", "pockets the key"),
  ("GUEST reaches into OWN pocket to take the key", "pockets the key"),
  ("GUEST takes the key from OWN pocket in the hall", "pockets the key in the hall"),
  ("GUEST takes the key out in the study", "pockets the key in the study"),
  ("GUEST takes the key from OTHER pocket", "takes the key"),
  ("GUEST takes the key out of OTHER hat", "takes the key"),
  ("GUEST takes the key from OWN", "takes the key"),
  ("GUEST takes OWN key", "takes the key"),
  ("GUEST takes the key out of the drawer", "takes the key"),
  ("GUEST takes the key out from the drawer of OWN desk", "takes the key"),
  ("GUEST takes the key from the floor with OWN hand", "takes the key"),
  ("GUEST takes the key out of the hall", "takes the key in the hall"),
  ("GUEST takes the key from OWN hall", "takes the key in the hall"),
  ("GUEST takes the key out of OWN soup tureen", "takes the key in the hall"),
  ("GUEST takes the key from OWN umbrella stand", "takes the key in the hall"),
]

test "taking a thing out is pocketing it, just when it's from the guest's own person" {
  guest = each(Guest.all)
  other: Guest = if guest == :vicar { :duchess } else { :vicar }
  (own, others) = if guest.figure == :man { ("his", "her") } else { ("her", "his") }
  var case = open_case()
  case.opening.rooms = [:hall; 4]
  case.opening.key = each(scene.Spot.pocket(guest), :pocket(other), :lying(:hall), :lying(:study))

  var start = Game(case)
  _ = start.respond("lay the table")
  for (way, plainly) in ways_to_take_out {
    var game = copy start, expected = copy start
    line = way.replace("GUEST", guest.title).replace("OWN", own).replace("OTHER", others)
    expect (line, game.hear("{line} and drops it"))
      == (line, expected.hear("{guest.title} {plainly} and drops it"))
    expect game == expected
  }
}

// The cabinet.

test "the Duchess can't unlock the cabinet from the conservatory, or without the key" {
  var game = case_seven()
  expect game.hear("The Duchess unlocks the cabinet and goes to the library.")
    == correction("the Duchess is in the conservatory")

  _ = game.respond("The Duchess goes to the library.")
  expect game.hear("She opens the cabinet. The Vicar goes to the gallery.")
    == correction("the Duchess hasn't got the key")
  expect game.telling.steps() == [:go(:duchess, :library)]
}

test "the thief unlocks the cabinet once he's there with the key, and confesses" {
  var game = key_in_hand()
  expect game.hear_all([
    "Flash. The Colonel goes to the kitchen. The Vicar goes to the hall. Flash.",
    "The Vicar and Miss Vane go to the study. Flash. The Duchess goes to the study. Flash.",
    "The Colonel unlocks the cabinet.",
  ]) == correction("Colonel Blunt is in the kitchen")

  expect game.hear_all([
    "He goes to the library, unlocks the cabinet and pockets the ruby. He drops the key on the floor.",
    "The Duchess goes to the kitchen, Miss Vane goes to the conservatory and the Vicar goes to the hall.",
    "The lights come on.",
  ]).ends_with("THE SALT DID IT.")
}

// Each is marked with whether it's the cabinet that GUEST opens.
const ways_to_open = [
  ("GUEST unlocks the cabinet", true),
  ("GUEST quietly opened up the great glass cabinet", true),
  ("GUEST opens the jewel cabinet with the key", true),
  ("GUEST unlocks the cabinet's door", true),
  ("GUEST opens the door of the cabinet", true),
  ("GUEST opens the door to the cabinet", true),
  ("the cabinet is unlocked by GUEST", true),
  ("GUEST waits and the cabinet opens", true),
  ("GUEST unlocks", false),
  ("GUEST unlocks it", false),
  ("GUEST opens the door", false),
  ("GUEST opens the window behind the old cabinet", false),
  ("GUEST opens the door next to the cabinet", false),
  ("GUEST opens the box in front of the cabinet", false),
  ("GUEST unlocks the door with the cabinet key", false),
  ("beside the cabinet GUEST opens a window", false),
]

test "the cabinet opens for just a guest who's there with the key, and it's never a step" {
  (guest, room) = (each(Guest.all), each(Room.study, Room.hall))
  other: Guest = if guest == :vicar { :duchess } else { :vicar }
  var case = open_case()
  case.opening.rooms[Int(guest)] = room
  case.opening.key = each(scene.Spot.pocket(guest), :pocket(other), :lying(room))

  var start = Game(case)
  _ = start.respond("lay the table")
  _ = start.respond("{other.title} waits")
  for (way, is_cabinet) in ways_to_open {
    line = way.replace("GUEST", guest.title) + ", and the sugar is the hall"
    remark = if is_cabinet and room != case.house.cabinet {
      correction("{guest.title} is in the {room.title}")
    } else if is_cabinet and case.opening.key != :pocket(guest) {
      correction("{guest.title} hasn't got the key")
    } else {
      "(The cabinet is opened by taking the jewel.) The sugar lump is the hall. "
        + "The soup tureen goes back to being itself."
    }

    var game = copy start
    expect (line, game.hear(line).last_bytes(remark.size)) == (line, remark[..])
    expect game.telling == start.telling
  }
}

// Hiding places.

test "the Colonel can't reach the flour bin from the study, though he can the inkwell" {
  var game = key_in_hand()
  expect game.hear("The Colonel hides the key in the flour bin.")
    == correction("Colonel Blunt is in the study")

  _ = game.respond("He hides the key in the inkwell.")
  expect game.telling.steps()[3..] == [:leave(:colonel, :key)]
}

// Where the clues put each hiding place.
const hiding_places = [
  (Room.library, "behind", "a book of sermons"),
  (Room.study, "in", "the inkwell"),
  (Room.hall, "into", "the umbrella stand"),
  (Room.conservatory, "under", "an aspidistra"),
  (Room.gallery, "inside", "the suit of armour"),
  (Room.kitchen, "in", "the flour bin"),
]

test "a hiding place draws the same reply as its room, from every room" {
  (here, (room, preposition, place)) = (each(Room.all), each(hiding_places))
  start = colonel_in(here)
  next_door = start.telling.case.house.next_to(here).first() else panic("no door")
  (by_place, by_room) = ("{preposition} {place}", "in the {room.title}")
  for (line, plainly) in [
    ("hides the key {by_place}", "hides the key {by_room}"),
    ("drops the ruby {by_place}", "drops the ruby {by_room}"),
    ("puts the key down {by_place} on the floor", "puts the key down {by_room}"),
    ("leaves the key in the {here.title} {by_place}", "leaves the key {by_room}"),
    ("leaves the key {by_room} {by_place}", "leaves the key {by_room}"),
    ("{by_place} he hides the key", "hides the key {by_room}"),
    ("takes the ruby from {place}", "takes the ruby {by_room}"),
    ("pockets the ruby from {by_place}", "pockets the ruby {by_room}"),
    ("waits {by_place}", "waits {by_room}"),
    (
      "slips out of {place} into the {next_door.title}",
      "goes from the {room.title} to the {next_door.title}",
    ),
    ("hides the key on the floor", "hides the key in the {here.title}"),
    (
      "creeps from {by_place} to the {next_door.title}",
      "goes from the {room.title} to the {next_door.title}",
    ),
  ] {
    var game = copy start, expected = copy start
    expect (line, game.hear(line)) == (line, expected.hear(plainly))
    expect game == expected
  }
}

test "a hiding place is no pocket, but a guest may go into its room to use it" {
  (room, preposition, place) = each(hiding_places)
  var game = colonel_in(samples.manor().next_to(room)[0])
  expect game.hear("puts the key in his pocket {preposition} {place}").contains("quite follow")

  _ = game.respond("goes into the {room.title} by {place} and hides the key {preposition} {place}")
  expect game.telling.steps() == [:go(:colonel, room), :leave(:colonel, :key)]
}

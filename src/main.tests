import server/scenarios { run_command }
import ./casting { Casting }
import ./drawing
import ./reader

fn with_tool(scene: fn()) { scenarios.run(main, autostart: false, scene) }

test "a case opens with its evidence, and its number brings it back" with scenarios {
  with_tool(() => {
    first = run_command("")
    expect first.exit_code == 0 and first.stdout.contains(" 13. ")

    number = first.stdout.lines()[0].words().last() else panic("no title")
    expect run_command(number) == first
  })
}

test "all of the evidence reaches the terminal" with scenarios {
  with_tool(() => {
    case = mystery.generate(1).case
    lines = run_command("1").stdout.lines().map(line => "{line}")
    expect reader.clues_on(lines) == case.clues
    expect drawing.marks_on(lines)
      == drawing.marks_for(case.house, case.opening.rooms, [case.opening.key, :cabinet], Casting())
  })
}

test "--liar deals a case with a liar, and its number brings it back" with scenarios {
  with_tool(() => {
    first = run_command("--liar")
    expect first.exit_code == 0 and first.stdout.contains(" 14. Just one of the guests' statements")

    [number] = reader.blanks(first.stdout.lines()[0], "THE PEPPER POT DID IT: case _, with a liar")
      else panic("no title")
    expect run_command("--liar {number}") == first and run_command("{number} --liar") == first
  })
}

test "a case has to be a number" with scenarios {
  with_tool(() => { expect run_command("seven").exit_code == 2 })
}

test "the game answers each line until the player quits" with scenarios {
  with_tool(() => {
    result = run_command("3", input: "\nsalt is colonel\r\nquit\nhelp\n")
    expect result.exit_code == 0 and result.stderr == ""
    expect result.stdout.ends_with(
      "The salt is Colonel Blunt.\n\nYou sit down. Somebody at the table breathes out.\n\n"
    )
  })
}

// Each is a whole game. After a "#" comes what it shows, after the "$" the command, and after each
// ">" a line that the player types. The rest is what the game replies.
const transcripts: [(Str, Str)] = embed "transcripts/"

fn expect_transcript(name: Str, transcript: Str) {
  [_, command, ..] = transcript.lines()[..] else panic("{name} is too short")
  arguments = command.strip_prefix("$ pepper-pot ") else panic("{name} has no command")
  lines = transcript.lines()[2..].filter(line => not line.is_empty())
  input = lines.filter_map(line => line.strip_prefix("> ")).join("\n")
  replies = lines.filter(line => not line.starts_with("> "))
  expect_game(arguments, input, replies.join("\n"))
}

test "each game in transcripts/ is answered word for word" with scenarios {
  (name, transcript) = each(transcripts)
  expect_transcript(name, transcript)
}

// Plays a whole game, and expects the replies word for word, less their plans and blank lines.
fn expect_game(arguments: Str, input: Str, replies: Str) {
  with_tool(() => {
    result = run_command(arguments, input: input)
    (_, some(after_opening)) =
      result.stdout.cut_text("'help' has the rest.") else panic("no opening")
    words =
      after_opening.lines().filter(line => line.get(0) is some(first) and first is not '+' | '|')
    expect result.exit_code == 0 and words == replies.lines()
  })
}

test "the practice case is case 7, with a last clue and with clue 10 changed" with scenarios {
  with_tool(() => {
    (lying, honest) = (run_command("--liar 0").stdout, run_command("7").stdout)
    expect lying.starts_with("THE PEPPER POT DID IT: case 0, with a liar\n")

    (lines, honest_lines) =
      (lying.lines().map(line => "{line}"), honest.lines().map(line => "{line}"))
    var clues = reader.clues_on(honest_lines) + [:one_lie]
    clues[9] = reader.clue_in(
      `Colonel Blunt: "At the fourth flash I was in the conservatory with the Duchess."`
    )
    expect reader.clues_on(lines) == clues
    expect drawing.marks_on(lines) == drawing.marks_on(honest_lines)
  })
}

test "a deed that shares its clause with a flash, or with opening a door, is asked about"
    with scenarios {
  speech = """
    lay the table
    The Vicar goes to the gallery. The Colonel goes to the study, takes the key and at the first flash drops it.
    The Vicar goes to the gallery. The Colonel goes to the study, takes the key and when the lightning flashes drops it.
    The Colonel opens the door but goes back into the study.
    The Vicar goes to the gallery. The Colonel goes to the study, takes the key and at the first flash, drops it.
    story
    """
  replies = """
    The butler finds something to stand for everything else.
    The butler bends to your ear. "I didn't quite follow 'at the first flash drops
    it'. You may say 'help'."
    The butler bends to your ear. "I didn't quite follow 'when the lightning
    flashes drops it'. You may say 'help'."
    The butler bends to your ear. "I didn't quite follow 'the colonel opens the
    door but goes back into the study'. You may say 'help'."
      1. You slide the vinegar over to the cheese board. The Vicar tiptoes into the
         gallery.
      2. You slide the salt over to the butter dish. Colonel Blunt blunders into
         the study.
      3. You balance the teaspoon on the salt. Colonel Blunt takes the key.
      4. You strike a match. Lightning! The first flash.
      5. You tip the teaspoon off the salt. Colonel Blunt leaves the key.
    [Step 6 comes next, in the dark before the second flash.]
    YOUR STORY SO FAR
      1. The Vicar tiptoes into the gallery.
      2. Colonel Blunt blunders into the study.
      3. Colonel Blunt takes the key.
      4. Lightning! The first flash.
      5. Colonel Blunt leaves the key.
    """
  expect_game("7", speech, replies)
}

test "the last taking of a speech is never lost" with scenarios {
  speech = """
    lay the table
    The Colonel goes to the study and takes the key. The Vicar goes to the gallery. Flash.
    The Colonel goes to the kitchen. The Vicar goes to the hall. Flash.
    The Vicar and Miss Vane go to the study. Flash.
    The Duchess goes to the study. Flash.
    The Duchess goes to the kitchen, Miss Vane goes to the conservatory and the Vicar goes to the hall.
    The Colonel goes to the library, takes the ruby, drops the key and in a flash picks it up again.
    The Colonel goes to the library, opens the cabinet to pick up the ruby and drops the key. The lights come on.
    The Colonel goes to the library and puts the key in his pocket but picks up the ruby. He drops the key. The lights come on.
    The Colonel goes to the library, opens the cabinet with the key, picks up the ruby and drops the key. The lights come on.
    """
  replies = """
    The butler finds something to stand for everything else.
      1. You slide the salt over to the butter dish. Colonel Blunt blunders into
         the study.
      2. You balance the teaspoon on the salt. Colonel Blunt takes the key.
      3. You slide the vinegar over to the cheese board. The Vicar tiptoes into the
         gallery.
      4. You strike a match. Lightning! The first flash.
    [Step 5 comes next, in the dark before the second flash.]
      5. You slide the salt over to the bread basket. Colonel Blunt blunders into
         the kitchen.
      6. You slide the vinegar over to the soup tureen. The Vicar tiptoes into the
         hall.
      7. You strike a match. Lightning! The second flash.
    [Step 8 comes next, in the dark before the third flash.]
      8. You slide the vinegar over to the butter dish. The Vicar tiptoes into the
         study.
      9. You slide the mustard over to the butter dish. Miss Vane slinks into the
         study.
     10. You strike a match. Lightning! The third flash.
    [Step 11 comes next, in the dark before the fourth flash.]
     11. You slide the pepper pot over to the butter dish. The Duchess glides into
         the study.
     12. You strike a match. Lightning! The fourth flash.
    [Step 13 comes next, in the last spell of darkness, before the lights come on.]
     13. You slide the pepper pot over to the bread basket. The Duchess glides into
         the kitchen.
     14. You slide the mustard over to the fruit bowl. Miss Vane slinks into the
         conservatory.
     15. You slide the vinegar over to the soup tureen. The Vicar tiptoes into the
         hall.
    [Step 16 comes next, in the last spell of darkness, before the lights come on.]
    The butler bends to your ear. "I didn't quite follow 'in a flash picks it up
    again'. You may say 'help'."
    The butler bends to your ear. "I didn't quite follow 'opens the cabinet to pick
    up the ruby'. You may say 'help'."
    The butler bends to your ear. "I didn't quite follow 'puts the key in his
    pocket but picks up the ruby'. You may say 'help'."
     16. You slide the salt over to the gravy boat. Colonel Blunt blunders into the
         library.
         (The cabinet is opened by taking the jewel.)
     17. You balance the olive on the salt. Colonel Blunt takes the jewel.
     18. You tip the teaspoon off the salt. Colonel Blunt leaves the key.
     19. You light the candles. The lights come on.
    Nobody objects. One by one, the guests turn to look at the salt.
    Colonel Blunt breaks the silence. "Dash it all, yes. It was a horse called
    Certainty. I had the mess funds on him, and he's still running."
    The ruby rolls across the tablecloth, and comes to rest against your plate.
    THE SALT DID IT.
    """
  expect_game("7", speech, replies)
}

test "'move' moves nobody in place of a name that isn't known, and knows 'him' and 'her'"
    with scenarios {
  speech = """
    lay the table
    fetch the wine glass
    The wine glass is the Duchess.
    The Colonel stays.
    Move the glass to the study.
    Move the Duches to the study.
    Slide the candlestick over to the gravy boat.
    Move her to the study.
    Slide him over to the gravy boat.
    The Vicar waits, then creeps like a cat into the gallery.
    story
    """
  replies = """
    The butler finds something to stand for everything else.
    The butler fetches the wine glass.
    The wine glass is the Duchess. The pepper pot goes back to being itself.
         Colonel Blunt stays put.
    The butler bends to your ear. "I didn't quite follow 'move the glass to the
    study'. You may say 'help'."
    The butler bends to your ear. "I didn't quite follow 'move the duches to the
    study'. You may say 'help'."
    The butler bends to your ear. "I didn't quite follow 'slide the candlestick
    over to the gravy boat'. You may say 'help'."
      1. You slide the wine glass over to the butter dish. The Duchess glides into
         the study.
    [Step 2 comes next, in the dark before the first flash.]
      2. You slide the salt over to the gravy boat. Colonel Blunt blunders into the
         library.
    [Step 3 comes next, in the dark before the first flash.]
         The Vicar stays put.
      3. You slide the vinegar over to the cheese board. The Vicar tiptoes into the
         gallery.
    [Step 4 comes next, in the dark before the first flash.]
    YOUR STORY SO FAR
      1. The Duchess glides into the study.
      2. Colonel Blunt blunders into the library.
      3. The Vicar tiptoes into the gallery.
    """
  expect_game("7", speech, replies)
}

test "a pot or a bowl by itself is nobody" with scenarios {
  speech = """
    lay the table
    The Colonel goes to the study.
    Pot takes the key.
    Bowl takes the key.
    The pot then goes to the kitchen.
    The pot and the vinegar go to the study.
    The mustard pot goes to the library.
    The sugar bowl is the Vicar.
    The sugar bowl goes to the gallery.
    story
    """
  replies = """
    The butler finds something to stand for everything else.
      1. You slide the salt over to the butter dish. Colonel Blunt blunders into
         the study.
    [Step 2 comes next, in the dark before the first flash.]
    The butler bends to your ear. "I didn't quite follow 'pot takes the key'. You
    may say 'help'."
    The butler bends to your ear. "I didn't quite follow 'bowl takes the key'. You
    may say 'help'."
    The butler bends to your ear. "I didn't quite follow 'the pot'. You may say
    'help'."
    The butler bends to your ear. "I didn't quite follow 'the pot'. You may say
    'help'."
      2. You slide the mustard over to the gravy boat. Miss Vane slinks into the
         library.
    [Step 3 comes next, in the dark before the first flash.]
    The sugar lump is the Vicar. The vinegar goes back to being itself.
      3. You slide the sugar lump over to the cheese board. The Vicar tiptoes into
         the gallery.
    [Step 4 comes next, in the dark before the first flash.]
    YOUR STORY SO FAR
      1. Colonel Blunt blunders into the study.
      2. Miss Vane slinks into the library.
      3. The Vicar tiptoes into the gallery.
    """
  expect_game("7", speech, replies)
}

test "crossing the room that a guest is in is staying" with scenarios {
  speech = """
    lay the table
    The Vicar crosses the hall and enters the gallery.
    The Duchess wanders about in the conservatory.
    The Colonel tiptoes across the study.
    He creeps down the study and takes the key.
    Miss Vane goes into the kitchen.
    story
    """
  replies = """
    The butler finds something to stand for everything else.
         The Vicar stays put.
      1. You slide the vinegar over to the cheese board. The Vicar tiptoes into the
         gallery.
    [Step 2 comes next, in the dark before the first flash.]
         The Duchess stays put.
      2. You slide the salt over to the butter dish. Colonel Blunt blunders into
         the study.
    [Step 3 comes next, in the dark before the first flash.]
         Colonel Blunt stays put.
      3. You balance the teaspoon on the salt. Colonel Blunt takes the key.
    [Step 4 comes next, in the dark before the first flash.]
         You slide the mustard over to the bread basket, but...
    Miss Vane laughs. "Who wrote this? I can't go into the kitchen when I'm in it
    already."
    (That's physically impossible.)
    You take that step back. Say what's missing, or go 'back', or 'retell' a step.
    [Step 4 comes next, in the dark before the first flash.]
    YOUR STORY SO FAR
      1. The Vicar tiptoes into the gallery.
      2. Colonel Blunt blunders into the study.
      3. Colonel Blunt takes the key.
    """
  expect_game("7", speech, replies)
}

test "taking the key out of one's own pocket is keeping it" with scenarios {
  speech = """
    lay the table
    The Colonel goes to the study and takes the key.
    He takes the key out of his pocket.
    He takes the key out, drops it and takes it from the floor.
    The Duchess takes the key from her handbag.
    The Colonel takes the key.
    story
    """
  replies = """
    The butler finds something to stand for everything else.
      1. You slide the salt over to the butter dish. Colonel Blunt blunders into
         the study.
      2. You balance the teaspoon on the salt. Colonel Blunt takes the key.
    [Step 3 comes next, in the dark before the first flash.]
         Colonel Blunt keeps the key.
         Colonel Blunt keeps the key.
      3. You tip the teaspoon off the salt. Colonel Blunt leaves the key.
      4. You balance the teaspoon on the salt. Colonel Blunt takes the key.
    [Step 5 comes next, in the dark before the first flash.]
         You balance the teaspoon on the pepper pot, but...
    The Duchess lays down her fork. "I think not. I can't pick that up. You have me
    in the conservatory. You have the key in Colonel Blunt's pocket."
    (That's physically impossible.)
    You take that step back. Say what's missing, or go 'back', or 'retell' a step.
    [Step 5 comes next, in the dark before the first flash.]
         You balance the teaspoon on the salt, but...
    Colonel Blunt turns the colour of the port. "Now look here! I can't pick that
    up. You have me in the study. You have the key in my pocket."
    (That's physically impossible.)
    You take that step back. Say what's missing, or go 'back', or 'retell' a step.
    [Step 5 comes next, in the dark before the first flash.]
    YOUR STORY SO FAR
      1. Colonel Blunt blunders into the study.
      2. Colonel Blunt takes the key.
      3. Colonel Blunt leaves the key.
      4. Colonel Blunt takes the key.
    """
  expect_game("7", speech, replies)
}

test "a flash happens though 'by' or 'before' follows it" with scenarios {
  speech = """
    lay the table
    The Colonel goes to the study and takes the key. The Vicar goes to the gallery.
    Lit by the first flash, the Colonel goes to the kitchen.
    The first flash is followed by thunder. The Colonel goes to the kitchen. The Vicar goes to the hall.
    The second flash is brighter than before.
    The Vicar and Miss Vane go to the study.
    By the fourth flash, the Duchess goes to the study.
    story
    """
  replies = """
    The butler finds something to stand for everything else.
      1. You slide the salt over to the butter dish. Colonel Blunt blunders into
         the study.
      2. You balance the teaspoon on the salt. Colonel Blunt takes the key.
      3. You slide the vinegar over to the cheese board. The Vicar tiptoes into the
         gallery.
    [Step 4 comes next, in the dark before the first flash.]
    The butler bends to your ear. "I didn't quite follow 'lit by the first flash'.
    You may say 'help'."
      4. You strike a match. Lightning! The first flash.
      5. You slide the salt over to the bread basket. Colonel Blunt blunders into
         the kitchen.
      6. You slide the vinegar over to the soup tureen. The Vicar tiptoes into the
         hall.
    [Step 7 comes next, in the dark before the second flash.]
      7. You strike a match. Lightning! The second flash.
    [Step 8 comes next, in the dark before the third flash.]
      8. You slide the vinegar over to the butter dish. The Vicar tiptoes into the
         study.
      9. You slide the mustard over to the butter dish. Miss Vane slinks into the
         study.
    [Step 10 comes next, in the dark before the third flash.]
     10. You strike a match. Lightning! The third flash.
     11. You slide the pepper pot over to the butter dish. The Duchess glides into
         the study.
    [Step 12 comes next, in the dark before the fourth flash.]
    YOUR STORY SO FAR
      1. Colonel Blunt blunders into the study.
      2. Colonel Blunt takes the key.
      3. The Vicar tiptoes into the gallery.
      4. Lightning! The first flash.
      5. Colonel Blunt blunders into the kitchen.
      6. The Vicar tiptoes into the hall.
      7. Lightning! The second flash.
      8. The Vicar tiptoes into the study.
      9. Miss Vane slinks into the study.
     10. Lightning! The third flash.
     11. The Duchess glides into the study.
    """
  expect_game("7", speech, replies)
}

test "the practice case is won with a flash that goes by, and lights that are on by now"
    with scenarios {
  speech = """
    lay the table
    The Colonel goes to the study and takes the key. The Vicar goes to the gallery.
    The first flash goes by.
    The Colonel goes to the kitchen. The Vicar goes to the hall. Flash.
    The Vicar and Miss Vane go to the study. Flash.
    The Duchess goes to the study. Clue 10 is a lie! Flash.
    Move her to the kitchen. Miss Vane goes to the conservatory and the Vicar goes to the hall.
    The Colonel crosses the kitchen, enters the library, takes the key from his pocket, unlocks the cabinet, takes the ruby and drops the key.
    By now the lights are on.
    """
  replies = """
    The butler finds something to stand for everything else.
      1. You slide the salt over to the butter dish. Colonel Blunt blunders into
         the study.
      2. You balance the teaspoon on the salt. Colonel Blunt takes the key.
      3. You slide the vinegar over to the cheese board. The Vicar tiptoes into the
         gallery.
    [Step 4 comes next, in the dark before the first flash.]
      4. You strike a match. Lightning! The first flash.
    [Step 5 comes next, in the dark before the second flash.]
      5. You slide the salt over to the bread basket. Colonel Blunt blunders into
         the kitchen.
      6. You slide the vinegar over to the soup tureen. The Vicar tiptoes into the
         hall.
      7. You strike a match. Lightning! The second flash.
    [Step 8 comes next, in the dark before the third flash.]
      8. You slide the vinegar over to the butter dish. The Vicar tiptoes into the
         study.
      9. You slide the mustard over to the butter dish. Miss Vane slinks into the
         study.
     10. You strike a match. Lightning! The third flash.
    [Step 11 comes next, in the dark before the fourth flash.]
     11. You slide the pepper pot over to the butter dish. The Duchess glides into
         the study.
     12. You rap the salt with your knife. Clue 10 is Colonel Blunt's lie.
     13. You strike a match. Lightning! The fourth flash.
    [Step 14 comes next, in the last spell of darkness, before the lights come on.]
     14. You slide the pepper pot over to the bread basket. The Duchess glides into
         the kitchen.
     15. You slide the mustard over to the fruit bowl. Miss Vane slinks into the
         conservatory.
     16. You slide the vinegar over to the soup tureen. The Vicar tiptoes into the
         hall.
    [Step 17 comes next, in the last spell of darkness, before the lights come on.]
         Colonel Blunt stays put.
     17. You slide the salt over to the gravy boat. Colonel Blunt blunders into the
         library.
         Colonel Blunt keeps the key.
         (The cabinet is opened by taking the jewel.)
     18. You balance the olive on the salt. Colonel Blunt takes the jewel.
     19. You tip the teaspoon off the salt. Colonel Blunt leaves the key.
    [Step 20 comes next, in the last spell of darkness, before the lights come on.]
     20. You light the candles. The lights come on.
    Nobody objects. One by one, the guests turn to look at the salt.
    Colonel Blunt breaks the silence. "Dash it all, yes. It was a horse called
    Certainty. I had the mess funds on him, and he's still running."
    The ruby rolls across the tablecloth, and comes to rest against your plate.
    THE SALT DID IT.
    """
  expect_game("--liar 0", speech, replies)
}

import server/scenarios { run_command }
import ./casting { Casting }
import ./drawing
import ./readback

fn with_tool(scene: fn()) { scenarios.run(main, autostart: false, scene) }

test "a case opens with its evidence, and its number brings it back" with scenarios {
  with_tool(() => {
    first = run_command("")
    expect first.exit_code == 0 and first.stdout.contains(" 13. ")

    number = first.stdout.lines()[0].words().last() else panic("no title")
    expect run_command(number) == first
  })
}

test "all of the evidence reaches the terminal" with scenarios {
  with_tool(() => {
    case = mystery.generate(1).case
    lines = run_command("1").stdout.lines().map(line => "{line}")
    expect readback.clues_on(lines) == case.clues
    expect drawing.marks_on(lines)
      == drawing.marks_for(case.house, case.opening.rooms, [case.opening.key, :cabinet], Casting())
  })
}

test "--liar deals a case with a liar, and its number brings it back" with scenarios {
  with_tool(() => {
    first = run_command("--liar")
    expect first.exit_code == 0 and first.stdout.contains(" 14. Just one of the guests' statements")

    [number] = readback.blanks(
      first.stdout.lines()[0],
      "THE PEPPER POT DID IT: case _, with a liar",
    ) else panic("no title")
    expect run_command("--liar {number}") == first and run_command("{number} --liar") == first
  })
}

test "a case has to be a number" with scenarios {
  with_tool(() => {
    result = run_command("seven")
    expect result.exit_code == 2 and result.stdout == "" and result.stderr.contains("integer")
  })
}

test "the game answers each line until the player quits" with scenarios {
  with_tool(() => {
    result = run_command("3", input: "\nsalt is colonel\r\nquit\nhelp\n")
    expect result.exit_code == 0 and result.stderr == ""
    expect result.stdout.ends_with(
      "The salt is Colonel Blunt.\n\nYou sit down. Somebody at the table breathes out.\n\n"
    )
  })
}

test "the practice case is case 7, with a last clue and with clue 10 changed" with scenarios {
  with_tool(() => {
    (lying, honest) = (run_command("--liar 0").stdout, run_command("7").stdout)
    expect lying.starts_with("THE PEPPER POT DID IT: case 0, with a liar\n")

    (lines, honest_lines) =
      (lying.lines().map(line => "{line}"), honest.lines().map(line => "{line}"))
    var clues = readback.clues_on(honest_lines) + [:one_lie]
    clues[9] = readback.clue_in(
      `Colonel Blunt: "At the fourth flash I was in the conservatory with the Duchess."`
    )
    expect readback.clues_on(lines) == clues
    expect drawing.marks_on(lines) == drawing.marks_on(honest_lines)
  })
}

// Each is a whole game. After the "#" comes what it shows, after the "$" its command, and after
// each ">" a line that the player types. The rest is what the game replies after its opening.
const transcripts: [(Str, Str)] = embed "transcripts/"

fn is_plan(line: Str) -> Bool { line.starts_with("+") or line.starts_with("|") }

// Plays the game, and expects its replies word for word, apart from blank lines. A transcript has
// either all of its plans or none.
fn expect_transcript(name: Str, transcript: Str) {
  lines = transcript.lines().filter(line => not line.is_empty() and not line.starts_with("# "))
  arguments = lines[0].strip_prefix("$ pepper-pot ") else panic("{name} has no command")
  input = lines.filter_map(line => line.strip_prefix("> ")).join("\n")
  expected = lines[1..].filter(line => not line.starts_with("> "))
  has_plans = expected.any(line => is_plan(line))
  with_tool(() => {
    result = run_command(arguments, input: input)
    (_, some(after_opening)) =
      result.stdout.cut_text("'help' has the rest.") else panic("no opening")
    replies =
      after_opening.lines().filter(line => not line.is_empty() and (has_plans or not is_plan(line)))
    expect (name, result.exit_code, replies) == (name, 0, expected)
  })
}

test "each game in transcripts/ is answered word for word" with scenarios {
  (name, transcript) = each(transcripts)
  expect_transcript(name, transcript)
}

const readme: Str = embed "../README.md"

test "the whole game in README.md runs as it's shown" with scenarios {
  blocks = readme.split_text("```").filter_map(block => block.strip_prefix("console\n"))
  lines = blocks.flat_map(block => block.lines()).filter(line => not line.is_empty())
  input = lines.filter_map(line => line.strip_prefix("> ")).join("\n")
  expect lines[0] == "$ tmp/main 7" and lines.last() == "THE SALT DID IT."
  with_tool(() => {
    printed = run_command("7", input: input).stdout
    expect printed.lines().filter(line => not line.is_empty())
      == lines[1..].filter(line => not line.starts_with("> "))
  })
}

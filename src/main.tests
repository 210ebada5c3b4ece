import server/scenarios { run_command }
import ./casting { Casting }
import ./drawing
import ./reader

fn with_tool(scene: fn()) { scenarios.run(main, autostart: false, scene) }

test "a case opens with its evidence, and its number brings it back" with scenarios {
  with_tool(() => {
    first = run_command("")
    expect first.exit_code == 0 and first.stdout.contains(" 13. ")

    number = first.stdout.lines()[0].words().last() else panic("no title")
    expect run_command(number) == first
  })
}

test "all of the evidence reaches the terminal" with scenarios {
  with_tool(() => {
    case = mystery.generate(1).case
    lines = run_command("1").stdout.lines().map(line => "{line}")
    expect reader.clues_on(lines) == case.clues
    expect drawing.marks_on(lines)
      == drawing.marks_for(case.house, case.opening.rooms, [case.opening.key, :cabinet], Casting())
  })
}

test "--liar deals a case with a liar, and its number brings it back" with scenarios {
  with_tool(() => {
    first = run_command("--liar")
    expect first.exit_code == 0 and first.stdout.contains(" 14. Just one of the guests' statements")

    [number] = reader.blanks(first.stdout.lines()[0], "THE PEPPER POT DID IT: case _, with a liar")
      else panic("no title")
    expect run_command("--liar {number}") == first and run_command("{number} --liar") == first
  })
}

test "a case has to be a number" with scenarios {
  with_tool(() => { expect run_command("seven").exit_code == 2 })
}

test "the game answers each line until the player quits" with scenarios {
  with_tool(() => {
    result = run_command("3", input: "\nsalt is colonel\r\nquit\nhelp\n")
    expect result.exit_code == 0 and result.stderr == ""
    expect result.stdout.ends_with(
      "The salt is Colonel Blunt.\n\nYou sit down. Somebody at the table breathes out.\n\n"
    )
  })
}

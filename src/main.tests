import server/scenarios { run_command }

fn with_tool(scene: fn()) { scenarios.run(main, autostart: false, scene) }

test "a case opens with its evidence, and its number brings it back" with scenarios {
  with_tool(() => {
    first = run_command("")
    expect first.exit_code == 0 and first.stdout.contains(" 13. ")

    number = first.stdout.lines()[0].words().last() else panic("no title")
    expect run_command(number) == first
  })
}

test "a case has to be a number" with scenarios {
  with_tool(() => { expect run_command("seven").exit_code == 2 })
}

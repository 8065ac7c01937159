import server/scenarios { run_command }

test "a count below 1 is refused" with scenarios {
  scenarios.run(main, autostart: false, () => {
    refusal = run_command(each("--puzzles 0", "check --scenes 0"))
    expect refusal.exit_code == 2 and refusal.stderr.contains("has to be 1 or more")
  })
}

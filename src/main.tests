// These tests run the real main on a simulated machine.
import server/scenarios { CommandResult, run_command }

test "a mistake in the rules stops the run" with scenarios {
  scenarios.run(main, autostart: false, files: [("rules", "helper a\nrun x\nread /key")], () => {
    expect run_command("run --rules rules") == CommandResult {
      exit_code: 2,
      stderr: "gatekeeper: \"rules\", line 3: write a path below the papers folder, with no empty, . or .. part\n",
    }
  })
}

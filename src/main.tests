// These tests run the real main on a simulated machine.
import server/scenarios { CommandResult, run_command }

fn with_tool(scene: fn()) {
  scenarios.run(
    main,
    autostart: false,
    files: [("block", "solid Block\n### ###\n### ###\n")],
    scene,
  )
}

fn refusal(message: Str) -> CommandResult {
  CommandResult { exit_code: 2, stderr: "cubechains: {message}\n" }
}

test "it reads a file or standard input" with scenarios {
  with_tool(() => {
    expect run_command("block") == CommandResult { stdout: "Block: 12 cubes\n" }
    expect run_command("", input: "solid Rod\n###") == CommandResult { stdout: "Rod: 3 cubes\n" }
  })
}

test "bad input is refused, and nothing is printed" with scenarios {
  with_tool(() => {
    expect run_command("x") == refusal("\"x\": no such file or folder")
    expect run_command("", input: "solid A\n#o")
      == refusal("line 2: draw a cube as # and a gap as a period")
  })
}

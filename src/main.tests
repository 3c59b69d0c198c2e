// These tests run the real main on a simulated machine.
import server/scenarios { CommandResult, run_command, write_file }

fn with_tool(scene: fn()) { scenarios.run(main, autostart: false, scene) }

fn refusal(message: Str) -> CommandResult {
  CommandResult { exit_code: 2, stderr: "permrepair: {message}\n" }
}

test "rules that are missing or wrong are refused" with scenarios {
  with_tool(() => {
    expect run_command("preview archive --rules rules")
      == refusal("\"rules\": no such file or folder")

    write_file("rules", "644 755 .\n600 contracts\n")
    expect run_command("preview archive --rules rules")
      == refusal("line 2 of the rules: expected a mode for files, a mode for folders and a path")
  })
}

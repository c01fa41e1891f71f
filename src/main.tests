// These tests run the real main on a simulated machine.
import server/scenarios { CommandResult, run_command }

const home: [u8] = embed "../examples/home.closet"
const home_check: [u8] = embed "../test/expected/check.txt"
const two_hosts = "host a\nmemory 1G\nhost b\nmemory 1G\nservice s\non a\nmemory 1G\nstateless\n"

fn with_tool(scene: fn()) {
  three_hosts = "{two_hosts}host c\nmemory 1G\n"
  files: List<(Str, [u8])> = [
    ("home", home),
    ("pair", two_hosts),
    ("trio", three_hosts.bytes),
    ("typo", "host a\nmemory lots\n"),
  ]
  scenarios.run(main, autostart: false, files: files, scene)
}

fn refusal(message: Str) -> CommandResult {
  CommandResult { exit_code: 2, stderr: "closet: {message}\n" }
}

test "check prints each plan, and fails unless everything is protected" with scenarios {
  with_tool(() => {
    expect run_command("check home")
      == CommandResult { exit_code: 1, stdout: home_check.utf8_lossy() }
    expect run_command("check trio").exit_code == 0
    expect run_command("check pair").stdout.ends_with("aren't a majority\n\nNot protected: s\n")
  })
}

test "a file that's missing or wrong is refused" with scenarios {
  with_tool(() => {
    expect run_command("check nowhere") == refusal("nowhere: no such file or folder")
    expect run_command("check typo")
      == refusal("line 2: expected a size such as 512M or 8G, not lots")
  })
}

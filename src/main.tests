// These tests run the real main on a simulated machine.
import server/scenarios { CommandResult, run_command }

fn with_files(files: [(Str, [u8])], scene: fn()) {
  scenarios.run(main, autostart: false, files: files, scene)
}

fn refusal(message: Str) -> CommandResult {
  CommandResult { exit_code: 2, stderr: "move-survey: {message}\n" }
}

test "it needs two folders that are apart" with scenarios {
  with_files([("old/a/one", "1"), ("new/two", "2")], () => {
    overlap = refusal("the folders are the same, or one is in the other")
    expect run_command("old old") == overlap
    expect run_command("old old/a") == overlap
    expect run_command("old/a old") == overlap
    expect run_command("old absent") == refusal("\"absent\": no such file or folder")
    expect run_command("old new/two").exit_code == 2
    expect run_command("old").exit_code == 2
    expect run_command("old new").exit_code == 0
  })
}

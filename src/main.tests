// These tests run the real main on a simulated machine.
import server/scenarios { CommandResult, main_host, run_command, start_command }

fn with_files(files: [(Str, [u8])], scene: fn()) {
  scenarios.run(main, autostart: false, files: files, scene)
}

fn refusal(message: Str) -> CommandResult {
  CommandResult { exit_code: 2, stderr: "move-survey: {message}\n" }
}

test "it needs two folders that are apart" with scenarios {
  with_files([("old/a/one", "1"), ("new/two", "2")], () => {
    overlap = refusal("the folders are the same, or one is in the other")
    expect run_command("old old") == overlap
    expect run_command("old old/a") == overlap
    expect run_command("old/a old") == overlap
    expect run_command("old absent") == refusal("\"absent\": no such file or folder")
    expect run_command("old new/two").exit_code == 2
    expect run_command("old").exit_code == 2
    expect run_command("old new").exit_code == 0
  })
}

test "a file that can't be read is reported, and isn't removable" with scenarios {
  with_files([("old/a", "1"), ("new/a", "1")], () => {
    expect run_command("old new").stdout.contains("matches every byte.\n  [ ] a\n")

    main_host().edit_disk(disk => { disk.denied = ["new/a"] })
    result = run_command("old new")
    expect result.exit_code == 1
    expect result.stdout.contains("This survey is incomplete")
    expect result.stdout.contains("[ ] a: it can't be read at the destination (access is denied)")
    expect not result.stdout.contains("matches every byte")
  })
}

test "a checklist that nobody received is a failure" with scenarios {
  with_files([("old/a", "1"), ("new/a", "1")], () => {
    process = start_command("old new")
    process.close_output()
    expect process.wait_for_exit(1m) == 3
  })
}

test "a mover's draft is the partial file, and its source is copied afresh" with scenarios {
  with_files([("old/river.wav", "river"), ("new/.river.wav.Xy12Zq", "riv")], () => {
    printed = run_command("old new").stdout
    expect printed.contains("The last it's seen to write is .river.wav.Xy12Zq,")
    expect printed.contains(
      "Half written:\n  .river.wav.Xy12Zq  (the first 3 bytes of river.wav)\n"
    )
    expect printed.contains("Copy these to the destination.\n  [ ] river.wav\n")
    expect printed.contains("[ ] .river.wav.Xy12Zq: a half-written draft")
  })
}

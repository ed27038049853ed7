// These tests run the real main on a simulated machine.
import sim
import server/scenarios {
  CommandResult, check_concurrent, main_host, read_file, read_file_bytes, run_command,
  start_command, write_file,
}

fn with_files(files: [(Str, [u8])], scene: fn()) {
  scenarios.run(main, autostart: false, files: files, scene)
}

fn refusal(message: Str) -> CommandResult {
  CommandResult { exit_code: 2, stderr: "move-survey: {message}\n" }
}

test "it needs two folders that are apart" with scenarios {
  with_files([("old/a/one", "1"), ("new/two", "2")], () => {
    overlap = refusal("the folders are the same, or one is in the other")
    expect run_command("old old") == overlap
    expect run_command("old old/a") == overlap
    expect run_command("old/a old") == overlap
    expect run_command("old absent") == refusal("\"absent\": no such file or folder")
    expect run_command("--script old absent") == run_command("old absent")
    expect run_command("old new/two").exit_code == 2
    expect run_command("old").exit_code == 2
    expect run_command("old new").exit_code == 0
  })
}

test "with no questions it prints nothing, and they don't go with a script" with scenarios {
  with_files([("old/words.txt", "river\n"), ("new/words.txt", "river\n")], () => {
    expect run_command("--questions old new") == CommandResult { exit_code: 0 }

    result = run_command("--questions --script old new")
    expect result.exit_code == 2 and result.stdout.is_empty()
  })
}

test "answers that are malformed or can't be read are refused" with scenarios {
  with_files(
    [("old/words.txt", "river\nstones\n"), ("new/words.txt", "river\nheron\nstone\n")],
    () => {
      command = "{each("", "--script ", "--questions ")}--answers answers.txt old new"
      expect run_command(command) == refusal("\"answers.txt\": no such file or folder")

      (text, line) = each(
        ("# ours\nversion newest words.txt\n", 2),
        ("version source words.txt\n\nversion both words.txt\n", 3),
        ("deleted yes ../old/words.txt\n", 1),
        ("version both words.txt\nmode 758 .\n", 2),
      )
      write_file("answers.txt", text)
      result = run_command(command)
      expect result.exit_code == 2 and result.stdout.is_empty()
      expect result.stderr.starts_with("move-survey: line {line} of the answers: ")
    },
  )
}

test "the report and the script follow the answers, and list those that do nothing" with scenarios {
  files: List<(Str, [u8])> = [
    ("old/words.txt", "river\nstones\n"),
    ("new/words.txt", "river\nheron\nstone\n"),
    ("old/old songs/a.wav", "la la\n"),
  ]
  with_files(files, () => {
    write_file("answers.txt", "version source words.txt\n")
    report = run_command("--answers answers.txt old new")
    expect report.exit_code == 0
    expect report.stdout.contains("[ ] move the destination's words.txt  ->  Set aside/words.txt\n")

    write_file(
      "answers.txt",
      """
        # agreed on Monday

        version destination words.txt
        version destination words.txt
        deleted yes old songs/
        mode ? .
        deleted yes nowhere.txt
        """,
    )
    script = run_command("--script --answers answers.txt old new")
    expect script.exit_code == 0
    expect script.stdout.ends_with("""
      step make_aside_folder 'Set aside'
      step make_aside_folder 'Set aside/old songs'
      step copy_aside 'old songs/a.wav' 'Set aside/old songs/a.wav'
      step copy_aside 'words.txt' 'Set aside/words.txt'
      printf 'this answer does nothing: %s\\n' 'line 7 (deleted)  nowhere.txt: that path is at neither end'
      exit $failures

      """)
  })
}

test "a copy in Set aside that differs, or can't be read, makes nothing removable" with scenarios {
  with_files([("old/a", "river"), ("new/Set aside/a", "rivet")], () => {
    write_file("answers.txt", "deleted yes a\n")
    command = "--script --answers answers.txt old new"
    expect run_command(command).stdout.contains("step copy_aside 'a' 'Set aside/a (2)'\n")

    write_file("new/Set aside/a (2)", "river")
    expect run_command(command).stdout.contains("step remove 'a' 'Set aside/a (2)'\n")

    main_host().edit_disk(disk => { disk.denied = ["new/Set aside/a (2)"] })
    result = run_command(command)
    expect result.exit_code == 1 and not result.stdout.contains("step remove '")
  })
}

test "a file that can't be read is reported, and isn't removable" with scenarios {
  with_files([("old/a", "1"), ("new/a", "1")], () => {
    expect run_command("old new").stdout.contains("matches every byte.\n  [ ] a\n")

    main_host().edit_disk(disk => { disk.denied = ["new/a"] })
    result = run_command("old new")
    expect result.exit_code == 1
    expect result.stdout.contains("This survey is incomplete")
    expect result.stdout.contains("[ ] a: it can't be read at the destination (access is denied)")
    expect not result.stdout.contains("matches every byte")
  })
}

test "a checklist that nobody received is a failure" with scenarios {
  with_files([("old/a", "1"), ("new/a", "1")], () => {
    process = start_command("old new")
    process.close_output()
    expect process.wait_for_exit(1m) == 3
  })
}

test "a mover's draft is the partial file, and its source is copied afresh" with scenarios {
  with_files([("old/river.wav", "river"), ("new/.river.wav.Xy12Zq", "riv")], () => {
    printed = run_command("old new").stdout
    expect printed.contains("The last it's seen to write is .river.wav.Xy12Zq,")
    expect printed.contains(
      "Half written:\n  .river.wav.Xy12Zq  (the first 3 bytes of river.wav)\n"
    )
    expect printed.contains("Copy these to the destination.\n  [ ] river.wav\n")
    expect printed.contains("[ ] .river.wav.Xy12Zq: a half-written draft")
  })
}

test "a file that's edited at any point of the survey is kept, or reported as changing"
    with scenarios {
  with_files([("old/a", "river"), ("new/a", "rivet")], () => {
    operation = each(1..=70)
    (result, edit_made) = sim.pause_at_file_operation(
      operation,
      1m,
      () => run_command("--script old new"),
      _ => write_file("new/a", "river and more"),
    )

    if operation == 70 { expect edit_made is none }  // So no operation was left out.
    expect not result.stdout.contains("step remove '")
      and not result.stdout.contains("step finish '")
    expect result.exit_code == if result.stdout.contains("step keep_both 'a'") { 0 } else { 1 }
  })
}

test "a disk that fails at any point changes no step without the survey saying so" with scenarios {
  with_files(
    [("old/a/1", "one"), ("new/a/1", "one"), ("old/b", "river"), ("new/b.part", "riv")],
    () => {
      whole = run_command("--script old new")
      call = each(0..=200)
      main_host().edit_disk(disk => { disk.failing_calls = [call] })
      result = run_command("--script old new")
      if call == 200 { expect result == whole }  // So the calls weren't cut short.
      match result.exit_code {
        0 => expect result.stdout == whole.stdout
        1 => {
          expect result.stdout.contains("look at this yourself")
          expect result.stdout.lines().all(line => {
            not line.starts_with("step ") or whole.stdout.lines().has(line)
          })
        }
        else => expect result.exit_code == 2 and result.stdout.is_empty()
      }
    },
  )
}

test "a look-alike that fails to read makes the survey incomplete" with scenarios {
  with_files([("old/a", "river"), ("old/b", "stone"), ("new/one", "river")], () => {
    whole = run_command("old new")
    call = each(0..=200)
    main_host().edit_disk(disk => { disk.failing_calls = [call] })
    result = run_command("old new")
    if call == 200 { expect result == whole }  // So the calls weren't cut short.
    expect result.exit_code != 0 or result == whole
  })
}

test "a copy that differs is neither removable nor called half written" with scenarios {
  (ours, theirs) = each(
    ("river\nstone\nheron\n", "river\nstone\n\0\0\0\0\0\0"),
    ("river\nstones\n", "river\nstone\n"),
  )
  with_files([("old/words.txt", ours), ("new/words.txt", theirs)], () => {
    if each(false, true) {
      write_file("old/words (earlier copy).txt", "last year's list\n")
    }

    (report, script) = (run_command("old new"), run_command("--script old new"))
    expect report.exit_code == 0 and script.exit_code == 0
    expect not report.stdout.contains("matches every byte")
    expect not report.stdout.lower_ascii().contains("half")
    expect not script.stdout.contains("step remove '")
  })
}

const two_versions: List<(Str, [u8])> = [
  ("old/words.txt", "river\nstones\n"),
  ("new/words.txt", "river\nheron\nstone\n"),
]

test "the saved report is the one that would be printed, and nothing else changes" with scenarios {
  with_files(two_versions + [("old/a", "1"), ("new/a", "1")], () => {
    write_file("answers.txt", "version source words.txt\n")
    is_complete = each(true, false)
    if not is_complete {
      main_host().edit_disk(disk => { disk.denied = ["new/a"] })
    }

    (form, rest) =
      (each("", "--script ", "--questions "), "{each("", "--answers answers.txt ")}old new")
    result = run_command("{form}--report kept.txt {rest}")
    expect result == run_command("{form}{rest}") and (result.exit_code == 0) == is_complete
    expect read_file("kept.txt") == run_command(rest).stdout
  })
}

test "a report is added after one extra newline, if the file holds anything" with scenarios {
  with_files([("old/words.txt", "river\n"), ("new/words.txt", "river\n")], () => {
    (before, line) =
      each((none, 1), (some(""), 1), (some("# Monday\n# the first try\n"), 4), (some("# cut"), 2))
    if before is some(text) { write_file("kept.txt", text) }

    expect run_command("--questions --report kept.txt old new") == CommandResult { exit_code: 0 }
    held: Text = if before is some(text) and not text.is_empty() { "{text}\n" } else { "" }
    expect read_file("kept.txt") == held + run_command("old new").stdout
    expect run_command("--answers kept.txt old new").stderr.contains("line {line} ")
  })
}

test "if the report can't be saved, nothing is printed" with scenarios {
  with_files(two_versions + [("papers/list.txt", "a list\n"), ("locked.txt", "mine\n")], () => {
    main_host().edit_disk(disk => { disk.denied = ["locked.txt"] })
    file = each("nowhere/report.txt", "papers", "papers/list.txt/report.txt", "locked.txt")
    result = run_command("{each("", "--script ", "--questions ")}--report {file} old new")
    expect result.exit_code == 3 and result.stdout.is_empty() and result.stderr.contains(file)
    expect read_file("nowhere/report.txt") is none and read_file("papers/list.txt") == "a list\n"
  })
}

test "a report isn't saved in either tree" with scenarios {
  with_files(two_versions + [("old/songs/a.wav", "la")], () => {
    file = each("old/kept.txt", "old/songs/kept.txt", "new/words.txt", "old/../new/kept.txt")
    before = read_file(file)
    expect run_command("--script --report {file} old new") == CommandResult {
      exit_code: 3,
      stderr: "move-survey: the report can't be saved in {file}: that would alter one of the two folders\n",
    }

    expect read_file(file) == before
    expect run_command("--report old.txt old new").exit_code == 0
  })
}

test "a run that's refused neither makes nor changes the report's file" with scenarios {
  with_files(two_versions + [("kept.txt", "# Monday\n"), ("bad.txt", "no answer\n")], () => {
    rest = each(
      "old gone",
      "old old",
      "old",
      "--answers bad.txt old new",
      "--script --questions old new",
    )
    result = run_command("--report {each("kept.txt", "missing.txt", "nowhere/kept.txt")} {rest}")
    expect result.exit_code == 2 and result == run_command(rest)
    expect read_file("kept.txt") == "# Monday\n" and read_file("missing.txt") is none
  })
}

test "two runs that share a file both have their reports in it" with scenarios {
  with_files(two_versions + [("other/a", "1")], () => {
    check_concurrent("--report kept.txt old new", "--report kept.txt other new")
  })
}

test "whatever fails, the file keeps what it held, and has the report of what's printed"
    with scenarios {
  with_files(two_versions, () => {
    held: Text = each("", "# Monday\n")
    if not held.is_empty() { write_file("kept.txt", held) }
    scenarios.power_loss()

    result = simulate(() => run_command("--script --report kept.txt old new"))
    scenarios.power_loss()
    kept = read_file_bytes("kept.txt") else []
    expect kept.starts_with(held)
    if result.stdout.contains("step keep_both") {
      start: Text = if held.is_empty() { "" } else { "{held}\n" }
      expect kept.starts_with("{start}Source: ") and kept.ends_with("has been compared.\n")
    }
  })
}

test "a save that fails at any point is taken back, and nothing is printed" with scenarios {
  with_files(two_versions + [("kept.txt", "# Monday\n")], () => {
    change = each(0..=5)
    main_host().edit_disk(disk => { disk.failing_changes = [change] })
    result = run_command("--script --report kept.txt old new")
    if change == 0 { expect result.exit_code == 3 }
    if change == 5 { expect result.exit_code == 0 }  // So no change was left out.
    if result.exit_code == 0 {
      expect read_file("kept.txt") == "# Monday\n\n{run_command("old new").stdout}"
    } else {
      expect result.exit_code == 3 and result.stdout.is_empty()
      expect result.stderr.contains("kept.txt") and read_file("kept.txt") == "# Monday\n"
    }
  })
}

test "a database and its logs are left to a person if the two ends' don't match" with scenarios {
  cards = each<List<(Str, [u8])>>(
    [
      ("old/cards.db", "river heron\n"),
      ("new/cards.db", "stone\n"),
      ("new/cards.db-wal", "river\n"),
      ("new/cards.db-shm", "index\n"),
    ],
    [
      ("old/cards.db", "stone\n"),
      ("old/cards.db-wal", "river\n"),
      ("new/cards.db", "heron and stone\n"),
    ],
    [
      ("old/unit 1/cards", "stone\n"),
      ("old/unit 1/cards-journal", "river\n"),
      ("new/unit 1/cards", "stone\n"),
      ("new/unit 1/cards-journal", "heron and river\n"),
    ],
    [("old/cards.db", "river heron\n"), ("new/cards.db-wal", "stone\n")],
    [
      ("old/cards.db", "river heron\n"),
      ("new/cards.db", "stone\n"),
      ("new/cards.db-wal", "river\n"),
    ],
  )
  with_files(cards + [("old/words.txt", "river\n"), ("new/words.txt", "river\n")], () => {
    write_file("answers.txt", each("", "version source cards.db", "deleted yes cards.db-wal"))
    expect run_command("--questions --answers answers.txt old new")
      == CommandResult { exit_code: 0 }

    script = run_command("--script --answers answers.txt old new")
    expect script.exit_code == 0
    expect script.stdout.lines().filter(line => line.starts_with("step "))
      == ["step remove 'words.txt' 'words.txt'"]
    for (path, _) in cards {
      expect script.stdout.contains("{path[4..]}: it belongs together with ")
    }
  })
}

test "a database and its log that match at both ends are removable" with scenarios {
  files: List<(Str, [u8])> = [
    ("old/cards.db", "stone\n"),
    ("old/cards.db-wal", "river heron\n"),
    ("new/cards.db", "stone\n"),
    ("new/cards.db-wal", "river heron\n"),
  ]
  with_files(files, () => {
    expect run_command("--questions old new") == CommandResult { exit_code: 0 }
    expect run_command("old new").stdout.contains("byte.\n  [ ] cards.db\n  [ ] cards.db-wal\n")
  })
}

test "a refusal says why, prints nothing and changes no file" with scenarios {
  files: List<(Str, [u8])> = [
    ("old/words.txt", "river\n"),
    ("old/songs/a.wav", "la la\n"),
    ("new/words.txt", "river\n"),
  ]
  with_files(files, () => {
    (command, exit_code, word) = each(
      ("old old", 2, "same"),
      ("--script old old/songs", 2, "other"),
      ("--script --report old/kept.txt old new", 3, "alter"),
      ("--script --answers missing.txt --report nowhere/kept.txt old new", 2, "missing.txt"),
    )
    result = run_command(command)
    expect result.exit_code == exit_code and result.stdout.is_empty()
    expect result.stderr.contains(word) and read_file("old/kept.txt") is none
    for (path, bytes) in files { expect read_file_bytes(path) == bytes }
  })
}

test "a file in a folder's place isn't asked about" with scenarios {
  files: List<(Str, [u8])> = [
    ("old/words.txt", "river\n"),
    ("new/words.txt", "river\n"),
    ("old/songs", "a list\n"),
    ("new/songs/a.wav", "la la\n"),
  ]
  with_files(files, () => {
    expect run_command("--questions old new") == CommandResult { exit_code: 0 }
  })
}

test "two spellings of an answer have to agree, and an owner's numbers have a limit"
    with scenarios {
  files: List<(Str, [u8])> = [
    ("old/unit/words.txt", "river\nstones\n"),
    ("new/unit/words.txt", "river\nheron\nstone\n"),
  ]
  with_files(files, () => {
    versions = "version both unit/words.txt\nversion both ./unit//words.txt\n"
    write_file("answers.txt", "{versions}mode 750 unit\nmode 0750 ./unit/\n")
    expect run_command("--questions --answers answers.txt old new")
      == CommandResult { exit_code: 0 }

    write_file(
      "answers.txt",
      each(
        "version source unit/words.txt\nversion both ./unit//words.txt\n",
        "owner 4294967294:50 .\nowner 4294967295:50 unit\n",
      ),
    )
    result = run_command("--answers answers.txt old new")
    expect result.exit_code == 2 and result.stdout.is_empty() and result.stderr.contains("line 2")
  })
}

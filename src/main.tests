// These tests run the real main on a simulated machine.
import sim
import server/scenarios { CommandResult, main_host, run_command, start_command, write_file }

fn with_files(files: [(Str, [u8])], scene: fn()) {
  scenarios.run(main, autostart: false, files: files, scene)
}

fn refusal(message: Str) -> CommandResult {
  CommandResult { exit_code: 2, stderr: "move-survey: {message}\n" }
}

test "it needs two folders that are apart" with scenarios {
  with_files([("old/a/one", "1"), ("new/two", "2")], () => {
    overlap = refusal("the folders are the same, or one is in the other")
    expect run_command("old old") == overlap
    expect run_command("old old/a") == overlap
    expect run_command("old/a old") == overlap
    expect run_command("old absent") == refusal("\"absent\": no such file or folder")
    expect run_command("--script old absent") == run_command("old absent")
    expect run_command("old new/two").exit_code == 2
    expect run_command("old").exit_code == 2
    expect run_command("old new").exit_code == 0
  })
}

test "with no questions it prints nothing, and they don't go with a script" with scenarios {
  with_files([("old/words.txt", "river\n"), ("new/words.txt", "river\n")], () => {
    expect run_command("--questions old new") == CommandResult { exit_code: 0 }

    result = run_command("--questions --script old new")
    expect result.exit_code == 2 and result.stdout.is_empty()
  })
}

test "answers that are malformed or can't be read are refused" with scenarios {
  with_files(
    [("old/words.txt", "river\nstones\n"), ("new/words.txt", "river\nheron\nstone\n")],
    () => {
      command = "{each("", "--script ", "--questions ")}--answers answers.txt old new"
      expect run_command(command) == refusal("\"answers.txt\": no such file or folder")

      (text, line) = each(
        ("# ours\nversion newest words.txt\n", 2),
        ("version source words.txt\n\nversion both words.txt\n", 3),
        ("deleted yes ../old/words.txt\n", 1),
        ("version both words.txt\nmode 758 .\n", 2),
      )
      write_file("answers.txt", text)
      result = run_command(command)
      expect result.exit_code == 2 and result.stdout.is_empty()
      expect result.stderr.starts_with("move-survey: line {line} of the answers: ")
    },
  )
}

test "the report and the script follow the answers, and list those that do nothing" with scenarios {
  files: List<(Str, [u8])> = [
    ("old/words.txt", "river\nstones\n"),
    ("new/words.txt", "river\nheron\nstone\n"),
    ("old/old songs/a.wav", "la la\n"),
  ]
  with_files(files, () => {
    write_file("answers.txt", "version source words.txt\n")
    report = run_command("--answers answers.txt old new")
    expect report.exit_code == 0
    expect report.stdout.contains("[ ] move the destination's words.txt  ->  Set aside/words.txt\n")

    write_file(
      "answers.txt",
      """
        # agreed on Monday

        version destination words.txt
        version destination words.txt
        deleted yes old songs/
        mode ? .
        deleted yes nowhere.txt
        """,
    )
    script = run_command("--script --answers answers.txt old new")
    expect script.exit_code == 0
    expect script.stdout.ends_with("""
      step make_aside_folder 'Set aside'
      step make_aside_folder 'Set aside/old songs'
      step copy_aside 'old songs/a.wav' 'Set aside/old songs/a.wav'
      step copy_aside 'words.txt' 'Set aside/words.txt'
      printf 'this answer does nothing: %s\\n' 'line 7 (deleted)  nowhere.txt: that path is at neither end'
      exit $failures

      """)
  })
}

test "a copy in Set aside that differs, or can't be read, makes nothing removable" with scenarios {
  with_files([("old/a", "river"), ("new/Set aside/a", "rivet")], () => {
    write_file("answers.txt", "deleted yes a\n")
    command = "--script --answers answers.txt old new"
    expect run_command(command).stdout.contains("step copy_aside 'a' 'Set aside/a (2)'\n")

    write_file("new/Set aside/a (2)", "river")
    expect run_command(command).stdout.contains("step remove 'a' 'Set aside/a (2)'\n")

    main_host().edit_disk(disk => { disk.denied = ["new/Set aside/a (2)"] })
    result = run_command(command)
    expect result.exit_code == 1 and not result.stdout.contains("step remove '")
  })
}

test "a file that can't be read is reported, and isn't removable" with scenarios {
  with_files([("old/a", "1"), ("new/a", "1")], () => {
    expect run_command("old new").stdout.contains("matches every byte.\n  [ ] a\n")

    main_host().edit_disk(disk => { disk.denied = ["new/a"] })
    result = run_command("old new")
    expect result.exit_code == 1
    expect result.stdout.contains("This survey is incomplete")
    expect result.stdout.contains("[ ] a: it can't be read at the destination (access is denied)")
    expect not result.stdout.contains("matches every byte")
  })
}

test "a checklist that nobody received is a failure" with scenarios {
  with_files([("old/a", "1"), ("new/a", "1")], () => {
    process = start_command("old new")
    process.close_output()
    expect process.wait_for_exit(1m) == 3
  })
}

test "a mover's draft is the partial file, and its source is copied afresh" with scenarios {
  with_files([("old/river.wav", "river"), ("new/.river.wav.Xy12Zq", "riv")], () => {
    printed = run_command("old new").stdout
    expect printed.contains("The last it's seen to write is .river.wav.Xy12Zq,")
    expect printed.contains(
      "Half written:\n  .river.wav.Xy12Zq  (the first 3 bytes of river.wav)\n"
    )
    expect printed.contains("Copy these to the destination.\n  [ ] river.wav\n")
    expect printed.contains("[ ] .river.wav.Xy12Zq: a half-written draft")
  })
}

test "a file that's edited at any point of the survey is kept, or reported as changing"
    with scenarios {
  with_files([("old/a", "river"), ("new/a", "rivet")], () => {
    operation = each(1..=70)
    (result, edit_made) = sim.pause_at_file_operation(
      operation,
      1m,
      () => run_command("--script old new"),
      _ => write_file("new/a", "river and more"),
    )

    if operation == 70 { expect edit_made is none }  // So no operation was left out.
    expect not result.stdout.contains("step remove '")
      and not result.stdout.contains("step finish '")
    expect result.exit_code == if result.stdout.contains("step keep_both 'a'") { 0 } else { 1 }
  })
}

test "a disk that fails at any point changes no step without the survey saying so" with scenarios {
  with_files(
    [("old/a/1", "one"), ("new/a/1", "one"), ("old/b", "river"), ("new/b.part", "riv")],
    () => {
      whole = run_command("--script old new")
      call = each(0..=200)
      main_host().edit_disk(disk => { disk.failing_calls = [call] })
      result = run_command("--script old new")
      if call == 200 { expect result == whole }  // So the calls weren't cut short.
      match result.exit_code {
        0 => expect result.stdout == whole.stdout
        1 => {
          expect result.stdout.contains("look at this yourself")
          expect result.stdout.lines().all(line => {
            not line.starts_with("step ") or whole.stdout.lines().has(line)
          })
        }
        else => expect result.exit_code == 2 and result.stdout.is_empty()
      }
    },
  )
}

test "a copy that differs is neither removable nor called half written" with scenarios {
  (ours, theirs) = each(
    ("river\nstone\nheron\n", "river\nstone\n\0\0\0\0\0\0"),
    ("river\nstones\n", "river\nstone\n"),
  )
  with_files([("old/words.txt", ours), ("new/words.txt", theirs)], () => {
    if each(false, true) {
      write_file("old/words (earlier copy).txt", "last year's list\n")
    }

    (report, script) = (run_command("old new"), run_command("--script old new"))
    expect report.exit_code == 0 and script.exit_code == 0
    expect not report.stdout.contains("matches every byte")
    expect not report.stdout.lower_ascii().contains("half")
    expect not script.stdout.contains("step remove '")
  })
}

import ./made_up { at_destination, file, folder, in_source }

test "a place is the path below Set aside" {
  places = Places([at_destination("Set aside", folder()), at_destination("Set aside/a", folder())])
  expect places.for_file("a/b/words.txt") == "Set aside/a/b/words.txt"
  expect places.used_for("a/b/words.txt").is_empty()
  expect places.holds("Set aside/a") and not places.holds("Set aside 2") and not places.holds("")
}

test "a folder gets a number if anything but a folder has its name, at either end" {
  in_the_way: Pair = each(at_destination("Set aside", file()), in_source("Set aside"), Pair {
    path: "Set aside",
    ends: :blocked(:kinds_differ),
  })

  places = Places([in_the_way, at_destination("Set aside (2)/a", file())])
  expect places.for_file("a/1") == "Set aside (2)/a (2)/1"
  expect places.holds("Set aside (2)/a")
}

test "an earlier round may have used any of the numbers" {
  names: List<Text> = ["words (2).txt", "words.txt"]
  expect Places(names.map(name => at_destination("Set aside/{name}", file()))).used_for("words.txt")
    == ["Set aside/words.txt", "Set aside/words (2).txt"]
}

expect numbered("Set aside/{"x".repeat(251)}.wav", 2) == "Set aside/{"x".repeat(247)} (2).wav"

// Writes the survey out for people.
import time
import ./findings { Entry }
import ./pairs { Side }
import ./quoting { for_people }
import ./story { Story }
import ./survey { Survey }
import ./timeline { Timeline }

pub fn write(found: Survey) -> Text {
  var out = "Source:       {for_people(found.tops.source)}\n"
  out.add("Destination:  {for_people(found.tops.destination)}\n")
  if not found.is_complete {
    out.add(
      "\nThis survey is incomplete: some paths were unreadable or in use. They're listed last.\n"
    )
  }

  out.add("\nWHAT HAPPENED\n")
  if found.move is some((times, told)) {
    out.add("{method_text(told)}\n{stop_text(times, told, found.entries)}\n")
  } else {
    out.add("Nothing at the destination shows a mover's work, so nothing can be dated.\n")
  }

  add_tally(edit out, found.entries)
  add_list(edit out, "Half written:", found.entries.filter_map(entry => partial_line(entry)))
  add_list(
    edit out,
    "Never received their final modes:",
    found.entries.filter_map(entry => unfinished_line(entry)),
  )
  add_list(
    edit out,
    "WHAT HAS CHANGED SINCE",
    found.entries.filter_map(entry => change_line(entry)),
  )
  out
}

fn add_list(edit out: Text, heading: Str, lines: [Text]) {
  if lines.is_empty() { return }
  out.add("\n{heading}\n")
  for line in lines { out.add("  {line}\n") }
}

fn method_text(told: Story) -> Text {
  verb = if told.is_certain { "appears to have" } else { "may have" }
  match told.method {
    :copied_first => "The mover {verb} been copying everything before it removed anything."
    :removed_as_it_went => "The mover {verb} been removing files as it went."
    :unknown => "There's too little to tell whether the mover copied first or removed as it went."
  }
}

fn stop_text(times: Timeline, told: Story, entries: [Entry]) -> Text {
  stage = match told.stage {
    :copying => "It seems to have stopped while copying."
    :copied => "It seems to have stopped after copying the last file."
    :removing(folder) =>
      "It seems to have stopped while removing the source, in {folder_name(folder)}"
  }

  last = entries.first_where(entry => entry.pair.path == times.last)
    else panic("the timeline was made from these paths")
  "{stage}\nThe last it's seen to write is {name_of(last)}, at {time.format(times.stop)}."
}

fn add_tally(edit out: Text, entries: [Entry]) {
  var counts = Map<Tally, Int>()
  for entry in entries {
    if not is_folder(entry) and tally_of(entry) is some(tally) { counts.increment(tally) }
  }

  add_list(edit out, "Files:", Tally.all.filter_map(tally => {
    "{(try counts.get(tally)).with_commas().pad_start(7)}  {tally.label}"
  }))
}

table Tally | label: Str {
  arrived   | "arrived whole, and still in the source"
  moved     | "arrived, and gone from the source"
  partial   | "half written"
  differs   | "different at the two ends"
  waiting   | "only in the source"
  other     | "only at the destination, and new, edited or from elsewhere"
}

fn tally_of(entry: Entry) -> Tally? {
  match entry.finding {
    :arrived(_) => Tally.arrived
    :moved(_) | :perhaps_deleted(:source) => Tally.moved
    :partial => Tally.partial
    :differs(_) => Tally.differs
    :waiting(_) | :fresh(:source) | :perhaps_deleted(:destination) => Tally.waiting
    :fresh(:destination) | :unrelated => Tally.other
    :folder(_) | :blocked => none
  }
}

fn partial_line(entry: Entry) -> Text? {
  (:partial, :files(files)) = (entry.finding, entry.pair.ends) else return none
  "{name_of(entry)}  ({files.replica.size.with_commas()} of {files.source.size.with_commas()} bytes)"
}

fn unfinished_line(entry: Entry) -> Text? {
  if entry.finding is not :folder(:unfinished) | :arrived(:unfinished) { return none }
  "{name_of(entry)}  ({modes_text(entry)})"
}

fn change_line(entry: Entry) -> Text? {
  change: Text = match entry.finding {
    :differs(:one(side)) => "edited {place(side)}"
    :differs(:both) => "edited on both sides"
    :differs(:unknown) => "different, and the times don't say why"
    :fresh(side) => "{if is_folder(entry) { "new" } else { "new or edited" }} {place(side)}"
    :perhaps_deleted(side) => "perhaps deleted {place(side)}"
    :arrived(modes) | :folder(modes) => match modes {
      :changed_in_source => "mode changed in the source"
      :changed_at_destination => "mode changed at the destination"
      :same | :unfinished | :unclear => return none
    }
    :partial | :waiting(_) | :moved(_) | :unrelated | :blocked => return none
  }

  "{change.pad_end(38)}  {name_of(entry)}"
}

table place(side: Side) -> Str {
  :source      => "in the source"
  :destination => "at the destination"
}

fn modes_text(entry: Entry) -> Text {
  (source, replica) = match entry.pair.ends {
    :folders(source, replica) => (source, replica)
    :files(files) => (files.source, files.replica)
    else => panic("only what's at both ends has two modes")
  }

  "{replica.mode.to_radix(8, 3)} at the destination, {source.mode.to_radix(8, 3)} in the source"
}

fn is_folder(entry: Entry) -> Bool {
  match entry.pair.ends {
    :folders(_, _) => true
    :source_only(node) | :destination_only(node) => node.kind is :folder
    :files(_) | :blocked(_) => false
  }
}

fn name_of(entry: Entry) -> Text {
  if is_folder(entry) { folder_name(entry.pair.path) } else { for_people(entry.pair.path) }
}

fn folder_name(path: Str) -> Text { "{for_people(path)}/" }

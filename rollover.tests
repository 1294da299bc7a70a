import sim
import system { FakeDisk }
import tasks
import ./samples { day, mixed_fleet, overview_of, overview_rows, signed_model, span, unix_model }

with Fs, Disk, FileInfo, FileControl = FakeDisk.new()

const no_overview =
  "No overview: the last rehearsal has not finished, and reports here may be old or new.\n"

fn named(name: Str, width: Int = 31) -> Model { Model { ..unix_model(width), name } }

fn signed(name: Str) -> Model { Model { ..signed_model(32), name } }

// It wraps every two seconds, so its report outgrows any folder's limit here.
fn fast() -> Model {
  Model { ..named("Fast", 16), tick: TickLength { seconds: 1, divided_by: 32_768 } }
}

// The span from the start of 2027 to the end of a year.
fn until(year: Int) -> Span { span("2027-01-01", "{year}-12-31") }

// Writes the reports into the top of the fake disk.
fn rehearse(fleet: [Model], days: Span, size_limit: Int? = none) -> List<Text> {
  bytes = size_limit else return write_reports(grants.fake_folder(), fleet, days)
  write_reports(grants.fake_folder().with_max_file_size(bytes), fleet, days)
}

fn saved(name: Str) -> Text { (Fs.files.get(name) else panic("no such file")).utf8_lossy() }

fn has_overview() -> Bool {
  Fs.files.has("overview.txt") and saved("overview.txt") != no_overview
}

// Where each rehearsal's span ends in a later year, this says which one saved a file.
fn last_year_in(contents: [u8]) -> Int? {
  (try contents.cut_bytes("2027-01-01 to ").1).cut('-').0.to_int()
}

// Whether overview.txt, if it's an overview, is as new as every report. A save's part file isn't
// one.
fn has_no_stale_overview() -> Bool {
  contents = Fs.files.get("overview.txt") else return true
  year = last_year_in(contents) else return contents == no_overview.bytes
  Fs.files.all((name, report) => {
    not name.ends_with(".txt") or (last_year_in(report) is some(other) and other <= year)
  })
}

// ---- A rehearsal saves a report for each model, and an overview.

test "each model gets its own report, which replaces an older one" {
  Fs.files["b.txt"] = copy "old".bytes
  Fs.files["notes.txt"] = copy "kept".bytes
  names = rehearse([named("b", 31), named("a", 32)], until(2126))
  expect names == ["b.txt", "a.txt"]
  expect Fs.files.keys().sorted() == ["a.txt", "b.txt", "notes.txt", "overview.txt"]
  expect saved("b.txt").starts_with("Rollover")
    and saved("b.txt").contains("31-bit counter: 2 wraps")
  expect saved("a.txt").contains("32-bit counter: 1 wrap") and saved("notes.txt") == "kept"
}

test "each report is the one that its model would get alone" {
  chip = Model {
    ..unix_model(16, :every_fourth_year),
    name: "b",
    epoch: day("2000-01-01"),
    tick: TickLength { seconds: 86_400 },
  }

  fleet = [named("a"), chip]
  together = rehearse(fleet, until(2126)).map(name => saved(name))
  for index, model in fleet {
    expect saved(rehearse([model], until(2126))[0]) == together[index]
  }
}

test "each rehearsal replaces the overview, and returns only its reports' names" {
  for days in [until(2210), span("2039-01-01", "2060-12-31")] {
    expect rehearse(mixed_fleet(), days)
      == ["GPS week stamp.txt", "Flow logger 7_B.txt", "EM-300.txt", "EM-200.txt"]
    expect saved("overview.txt") == overview_of(mixed_fleet(), days) and Fs.files.size == 5
  }
}

test "an empty fleet has no reports, and an overview with no rows" {
  expect rehearse([], until(2126)).is_empty()
  expect Fs.files.keys() == ["overview.txt"]
  expect saved("overview.txt").lines() == [
    "Fleet overview, 2027-01-01 to 2126-12-31",
    "",
    "Model  First change  Counter  Event  Wrong at start  Report",
  ]
}

// ---- A fleet that's refused changes nothing in the folder.

test "nothing is written if any model is invalid" {
  expect rehearse([named("good"), named("bad", 65)], until(2126)) fails InvalidModel {
    name: "bad",
    ..,
  }

  expect Fs.files.is_empty()
}

test "the first invalid model is named, even if a clash comes before it" {
  fleet = [named("EM/B", 32), named("EM_B", 32), named("X", 65), named("Y", 0)]
  expect rehearse(fleet, until(2060)) fails InvalidModel {
    name: "X",
    flaw: :width_out_of_range(65),
  }

  expect Fs.files.is_empty()
}

test "nothing is written if two reports would share a file" {
  fleet = [named("é_1"), named("other"), named(each("é_1", "É_1", "é/1", "e\u{301}_1"))]
  expect rehearse(fleet, until(2126)) fails NameClash { first: "é_1", .. }
  expect Fs.files.is_empty()
}

test "nothing is written if the _ for Windows makes two names clash" {
  fleet = [named("AUX"), named("_aux")]
  expect rehearse(fleet, until(2126)) fails NameClash { first: "AUX", second: "_aux" }
  expect Fs.files.is_empty()
}

const name_parts: List<Text> = [
  "",
  " ",
  "\u{a0}",
  "\t",
  "_",
  "/",
  "-",
  ".",
  "e",
  "E",
  "é",
  "É",
  "e\u{301}",
]

// The disk is the judge here, so this shares no idea of a clash with the package.
test "two models are refused just when, rehearsed one at a time, they end up in one file" {
  Fs.ignores_case = true
  (before, after) = each(("", "m"), ("m", "1"), ("m", ""))
  fleet = [named(before + each(name_parts) + after), named(before + each(name_parts) + after)]
  for model in fleet { _ = rehearse([model], until(2126)) }

  if Fs.files.keys().count(name => name != "overview.txt") == 1 {
    expect rehearse(fleet, until(2126)) fails NameClash { .. }
  } else {
    expect rehearse(fleet, until(2126)) succeeds
  }
}

test "a fleet that's refused leaves the last overview and its reports as they were" {
  fleet = each([signed("A")], mixed_fleet())
  _ = rehearse(fleet, until(2210))
  before = copy Fs.files
  expect rehearse([named("EM/B", 32), named("EM_B", 32)], until(2060)) fails NameClash { .. }
  expect Fs.files == before
  expect rehearse([named("A", 65)], until(2060)) fails InvalidModel { .. }
  expect Fs.files == before
  expect rehearse(fleet + [named("wide", 65)], until(2060)) fails InvalidModel { .. }
  expect Fs.files == before
}

// ---- Each report gets a file of its own inside the folder, whatever its model is called.

test "a name that looks like a path stays in the folder" {
  name = each("../up", "/etc/passwd", "sub/down", "..", ".", "a\0b")
  names = rehearse([named(name)], until(2126))
  expect Fs.files.keys() == ["overview.txt"] + names and not names[0].has('/')
}

test "a model that's named after a Windows device gets a _ on its file, but not in its heading" {
  expect rehearse([named("AUX")], until(2126)) == ["_AUX.txt"]
  expect Fs.files.keys() == ["overview.txt", "_AUX.txt"]
  expect saved("_AUX.txt").contains("Model     AUX\n")
}

test "a model that's called overview keeps a report of its own" {
  Fs.ignores_case = each(false, true)
  name = each("overview", "Overview")
  expect rehearse([named(name)], until(2126)) == ["_{name}.txt"]
  expect saved("_{name}.txt").contains("Model     {name}\n")
  expect saved("overview.txt").ends_with("  _{name}.txt\n")
}

test "a space at the start of a name sets it apart, as it does on a disk" {
  Fs.ignores_case = true
  spaced = each(" EM", "\u{a0}EM", "\u{3000}EM")
  names = rehearse([named("EM", 31), named(spaced, 32)], until(2126))
  expect names == ["EM.txt", "{spaced}.txt"]
  expect saved(names[0]).contains("31-bit") and saved(names[1]).contains("32-bit")
}

test "a long name gets a report with the whole name, unless it's cut short to another's" {
  long = "a".repeat(300)
  expect rehearse([named(long + "1"), named(long + "2")], until(2126)) fails NameClash { .. }
  names = rehearse([named(long), named("b")], until(2126))
  expect Fs.files.keys() == ["overview.txt"] + names
  expect saved(names[0]).contains("Model     {long}\n")
}

// ---- A report replaces the file of its name, in whatever folder has the grant's path.

test "a report replaces any ordinary file of its name, whatever it holds" (contents: List<u8>) {
  _ = rehearse([named("A")], until(2060))
  report = saved("A.txt")

  // The second file is over the folder's size limit.
  Fs.files["A.txt"] = contents + List.filled(each(0, 2001), u8(0))
  expect rehearse([named("A")], until(2060), size_limit: 2000) == ["A.txt"]
    and saved("A.txt") == report
}

test "a report replaces that of an earlier fleet's model with the same file, and no other" {
  _ = rehearse([signed("EM/B"), named("C", 32)], until(2060))
  before = saved("C.txt")
  expect saved("EM_B.txt").contains("Model     EM/B\n")

  expect rehearse([named("EM_B", 32)], until(2060)) == ["EM_B.txt"]
  expect saved("EM_B.txt").contains("Model     EM_B\n")
  expect saved("EM_B.txt").contains("\n32-bit counter: 0 wraps\n")
  expect saved("C.txt") == before
  expect overview_rows(saved("overview.txt")) == ["EM_B | none | no | EM_B.txt"]
}

test "where a disk ignores case, a report replaces an earlier one whose name differs only in that" {
  Fs.ignores_case = true
  _ = rehearse([named("mW-1")], until(2060))
  expect rehearse([named("MW-1")], until(2060)) == ["MW-1.txt"]
  reports = Fs.files.keys().filter(name => name != "overview.txt")
  expect reports.size == 1 and saved(reports[0]).contains("Model     MW-1\n")
}

test "a grant follows its folder's path, and not the folder that was moved from there" {
  io.make_folders("reports")
  folder = grants.writable("reports")
  _ = write_reports(folder, [named("a")], until(2126))
  io.rename("reports", "moved")
  io.make_folders("reports")
  _ = write_reports(folder, [named("b")], until(2126))
  expect Fs.files.keys().sorted()
    == ["moved/a.txt", "moved/overview.txt", "reports/b.txt", "reports/overview.txt"]
}

// ---- A failed save stops the rehearsal, be it the "No overview" line, a report or the overview.

test "a folder that doesn't exist isn't made" {
  folder = grants.writable("reports")
  expect write_reports(folder, [named("A", 32)], until(2060)) fails io.Error {
    path: "overview.txt",
    reason: :missing,
    ..,
  }

  expect not io.exists("reports") and Fs.files.is_empty()
}

test "if the line that says there's no overview can't be saved, no report is" {
  grants.fake_folder().make_folders("overview.txt")
  expect rehearse([named("A", 32)], until(2060)) fails io.Error {
    path: "overview.txt",
    reason: :is_folder,
    ..,
  }

  expect Fs.files.is_empty()
}

test "the size limit applies to the line, to the byte" {
  _ = rehearse([named("A", 32)], until(2060))
  (before, report) = (copy Fs.files, saved("A.txt"))
  expect rehearse([signed("A")], until(2060), size_limit: 85) fails io.Error {
    path: "overview.txt",
    reason: :too_large,
    ..,
  }

  expect Fs.files == before

  expect rehearse([signed("A")], until(2060), size_limit: 86) fails io.Error {
    path: "A.txt",
    reason: :too_large,
    ..,
  }

  expect saved("A.txt") == report and saved("overview.txt") == no_overview
}

test "a save that fails stops the rehearsal" {
  expect rehearse(
    [named("fast", 1), named("slow")],
    until(2126),
    size_limit: 200_000,
  ) fails io.Error(_)
  expect Fs.files.keys() == ["overview.txt"] and saved("overview.txt") == no_overview
}

test "the folder's size limit stops an endless report, and leaves the old one" {
  Fs.files["fast.txt"] = copy "old".bytes
  expect rehearse(
    [named("slow"), named("fast", 1)],
    until(2126),
    size_limit: 200_000,
  ) fails io.Error { reason: :too_large, .. }

  expect Fs.files.keys().sorted() == ["fast.txt", "overview.txt", "slow.txt"]
  expect saved("fast.txt") == "old" and saved("overview.txt") == no_overview
}

test "if a report's save fails, the earlier reports are new, and the last overview is gone" {
  _ = rehearse(mixed_fleet(), until(2210))

  // A folder that has a report's name makes its save fail.
  grants.fake_folder().remove("EM-300.txt")
  grants.fake_folder().make_folders("EM-300.txt")
  later = span("2039-01-01", "2060-12-31")
  expect rehearse(mixed_fleet(), later) fails io.Error { path: "EM-300.txt", .. }
  expect saved("overview.txt") == no_overview and saved("GPS week stamp.txt").contains("2039-01-01")
}

test "a failed rehearsal leaves no old all-clear, and the next one brings the overview back" {
  _ = rehearse([named("A", 32)], until(2060))
  expect overview_rows(saved("overview.txt")) == ["A | none | no | A.txt"]

  expect rehearse([signed("A"), fast()], until(2060), size_limit: 100_000) fails io.Error {
    path: "Fast.txt",
    reason: :too_large,
    ..,
  }

  expect saved("A.txt").contains("\noverflow  2147483648  2038-01-19 03:14:08")
  expect Fs.files.keys().sorted() == ["A.txt", "overview.txt"]
  expect saved("overview.txt") == no_overview

  expect rehearse([signed("A")], until(2060)) == ["A.txt"]
  expect saved("overview.txt") == """
    Fleet overview, 2027-01-01 to 2060-12-31

    Model  First change         Counter        Event     Wrong at start  Report
    A      2038-01-19 03:14:08  signed 32-bit  overflow  no              A.txt

    """
}

test "an overview that's too large fails the rehearsal, and leaves every report and the line" {
  if each(false, true) { Fs.files["overview.txt"] = copy "old".bytes }
  fleet = List.filled_by(30, i => named("M{i + 1}", 32))
  expect rehearse(fleet, until(2060), size_limit: 1000) fails io.Error {
    path: "overview.txt",
    reason: :too_large,
    ..,
  }

  expect fleet.all(model => saved("{model.name}.txt").contains("32-bit counter: 0 wraps"))
  expect saved("overview.txt") == no_overview and Fs.files.size == 31
}

// ---- No file is left half written.

test "a report or an overview is whole or missing, whatever goes wrong with the disk" {
  fleet = [named("a", 30), named("b", 32)]
  var whole = Map<Text, List<u8>>()
  for name in rehearse(fleet, until(2126)) + ["overview.txt"] {
    whole[name] = Fs.files[name]
    grants.fake_folder().remove(name)
  }

  simulate(() => sim.with_crashes(() => {
    names = rehearse(fleet, until(2126)) catch _ { return }
    expect names.all(name => Fs.files.has(name)) and has_overview()
  }))

  Disk.restart(Sim.below(9))
  for name, contents in whole {
    is_saved = if name == "overview.txt" { has_overview() } else { Fs.files.has(name) }
    if is_saved { expect Fs.files[name] == contents }
  }

  if has_overview() { expect whole.keys().all(name => Fs.files.has(name)) }
}

test "rehearsals that share a folder at the same time leave one whole report and overview" {
  widths = [30, 31, 32]
  whole = widths.map(width => {
    _ = rehearse([named("a", width)], until(2126))
    saved("a.txt")
  })

  grants.fake_folder().remove("a.txt")
  grants.fake_folder().remove("overview.txt")
  simulate(only: [], () => {
    _ = tasks.map(widths, width => rehearse([named("a", width)], until(2126)))
  })

  expect Fs.files.keys().sorted() == ["a.txt", "overview.txt"] and whole.has(saved("a.txt"))
  expect widths.any(width => saved("overview.txt") == overview_of([named("a", width)], until(2126)))
}

// ---- An overview never stands beside a newer report.

type Pick = a | b | too_large | invalid

// Too small for any file, for any report, and for only the endless one.
table Room  | bytes: Int {
  no_file   | 50
  no_report | 200
  plenty    | 2000
}

// A rehearsal of two models makes fewer changes to the disk than this.
type DiskChanges = Int where 0 <= it <= 40

data Attempt { picks: [Pick?; 2], room: Room, power_lasts: DiskChanges?, seed: u8 }

test "after any run of rehearsals, no overview stands beside a newer report" (
  attempts: [Attempt; 4],
) {
  _ = rehearse([named("a"), named("b")], until(2050))
  for index, Attempt { picks, room, power_lasts, seed } in attempts {
    fleet = picks.filter_map(pick => match try pick {
      :a => named("a")
      :b => signed("b")
      :too_large => named("c", 23)
      :invalid => named("d", 65)
    })

    before = copy Fs.files
    Disk.power_loss_after = power_lasts else -1
    _ = rehearse(fleet, until(2051 + index), size_limit: room.bytes) catch e {
      if e is not io.Error(_) { expect Fs.files == before }
    }

    Disk.restart(seed)
    expect has_no_stale_overview()
  }
}

test "at no moment does an overview stand beside a newer report, whatever goes wrong" {
  fleet = [named("a"), signed("b")]
  _ = rehearse(fleet, until(2050))
  always(has_no_stale_overview, () => {
    simulate(() => sim.with_crashes(() => {
      _ = rehearse(fleet, until(2051)) catch _ { return }
      expect last_year_in(saved("overview.txt")) == 2051
    }))

    Disk.restart(Sim.below(9))
  })
}

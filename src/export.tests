import sim
import system { FakeDisk, FakeLog }
import tasks
import ./cells { Cell, Span, marked }
import ./flags { flags_of, open_count }
import ./redact { bar }
import ./samples { Mark, acme, birch, blacked_out, edit_sheet, sample, scored }

with Fs, Disk, FileInfo, FileControl = FakeDisk.new(), Log = FakeLog.new()

const feedback = "Feedback. <0>Acme bid £1,250,000.</> Next: <1>Birch was late.</>\n"

fn files() -> List<Text> {
  Fs.files.keys().filter(name => not name.contains("/.")).sorted()
}

test "each bidder gets a file with only its own text" {
  outcome = export_copies(sample(feedback), "out")
  expect outcome == Outcome { folder: "export-1", exported: ["Acme", "Birch"], held_back: [] }
  expect files() == ["out/export-1/Acme.txt", "out/export-1/Birch.txt"]
  expect io.read_text("out/export-1/Acme.txt") == "Feedback. Acme bid £1,250,000. Next: {bar}\n"
  expect io.read_text("out/export-1/Birch.txt") == "Feedback. {bar} Next: Birch was late.\n"
}

test "each bidder's file has its own table, or else says that it was excluded" {
  var report = scored()
  edit_sheet(edit report, sheet => sheet.set_excluded(2, true))
  expect export_copies(report, "out").held_back == []
  expect io.read_text("out/export-1/Acme.txt").ends_with("100%    100     87.33\nEnd")
  expect io.read_text("out/export-1/Birch.txt").ends_with("100%    100     75.67  87.33\nEnd")
  expect io.read_text("out/export-1/Cedar.txt") == "Results\nYour tender was excluded.\nEnd"
}

test "a copy is held back until its flag has an exception" {
  var report = sample("Acme won.")
  expect export_copies(report, "out").held_back == ["Birch"]
  report.allow(flags_of(report)[0].exposure(:public), "Not the reader who's held back.")
  expect not is_clear(report, report.bidder(birch))
  report.allow(flags_of(report)[0].exposure(:bidder(birch)), "The winner is named.")
  expect export_copies(report, "out").held_back == []
  expect files() == ["out/export-1/Acme.txt", "out/export-2/Acme.txt", "out/export-2/Birch.txt"]
}

test "nothing is written if every copy is held back" {
  expect export_copies(sample("Acme and Birch"), "out").folder is none and not io.exists("out")
}

test "with no winner, only the copies that would have a table are held back" {
  var report = scored(each("<1>[scores]", "<1>[scores]</>\n<2>See [scores]"))
  _ = report.add_bidder("Delta")
  expect export_copies(report, "out").held_back == ["Birch"]
}

test "a rival's term holds a copy back if it's in the table, or runs into it or out of it" {
  var report = scored()
  report.add_term(0, each("87.33", "Quality", "Results: criterion", "87.33 (end)"))
  expect export_copies(report, "out").held_back == ["Birch", "Cedar"]
}

test "a line that's been replaced can't hold a copy back" {
  var report = scored()
  report.add_term(0, each("Scores", "Results: scores"))
  expect export_copies(report, "out").held_back == []
}

table Word | text: Str {
  name     | "Acme"
  figure   | "£1,250,000"
  head     | "£1,"
  tail     | "250,000"
  other    | "score"
  space    | " "
}

test "the text that's cleared for Birch never has a term of Acme's" (words: List<(Word, Mark)>) {
  var report = sample("")
  text = words.flat_map(((word, mark)) => {
    marked(if word is :head { word.text } else { "{word.text} " }, mark.audience)
  })

  report = report.replaced(Span.at(0), text)
  has_term =
    ["Acme", "1,250,000"].any(term => blacked_out(report.cells, :bidder(birch)).contains(term))
  is_cleared = is_clear(report, report.bidder(birch))
  expect not (has_term and is_cleared)

  // The editor's flags tell the author the same as the export does.
  expect is_cleared != flags_of(report).any(flag => flag.open.has(:bidder(birch)))
}

table Scrap | text: Str {
  head      | "Ac"
  tail      | "me"
  capitals  | "ME"
  million   | "1,25"
  rest      | "0 000"
  letter    | "x"
  space     | " "
  point     | "."
}

// Reads a copy as a person would, with none of the program's own search.
fn shows_acme(sent: Str) -> Bool {
  words = unicode
    .split_where(sent.lower_ascii(), char => char is not 'a'..='z' | '0'..='9')
    .filter(word => not word.is_empty())
  any start in 0..words.size {
    any end in start..words.size {
      joined = words[start..end + 1].join("")
      joined.starts_with("acme") or joined == "1250000"
    }
  }
}

expect shows_acme("x Ac{bar}me") and shows_acme("1,250 000.") and not shows_acme("xAcme 1,250")

test "no exported file spells a rival's term, however it's cut up and marked" (
  scraps: List<(Scrap, Mark)>,
) {
  var report = sample("")
  report = report.replaced(
    Span.at(0),
    scraps.first_items(30).flat_map(((scrap, mark)) => marked(scrap.text, mark.audience)),
  )
  if export_copies(report, "out").exported.has("Birch") {
    expect not shows_acme(io.read_text("out/export-1/Birch.txt"))
  } else {
    expect open_count(flags_of(report), :bidder(birch)) > 0
  }
}

test "a bidder's name can't choose where its file goes" {
  var report = sample("")
  report.rename_bidder(0, "../Café & Sons (UK)")
  expect file_name(report.bidder(acme)) == "Café-Sons-UK.txt"
}

// Exports a report in which each bidder has a passage of its own, and looks for each in its file.
fn expect_own_files(names: [Text]) {
  var report = Report.new()
  for name in names {
    id = report.add_bidder(name) catch _ { continue }
    report = report.replaced(Span.at(0), marked("#".repeat(report.bidders.size), :bidder(id)))
  }

  expect export_copies(report, "out").exported.size == report.bidders.size
  for at, bidder in report.bidders {
    expect io.read_text("out/export-1/{file_name(bidder)}").count("#") == at + 1
  }

  // Some disks ignore case, or how an accent is encoded.
  expect Set.of(files().map(name => unicode.name_key(name))).size == report.bidders.size
}

test "bidders whose names differ only by a final .00 get a file each" {
  expect_own_files(["Unit 1.00", "Unit 1 00"])
  expect files() == ["Unit-1-00.txt", "Unit-1.00.txt"].map(name => "out/export-1/{name}")
}

test "a name that's too long for a file is cut, and still gets a file of its own" {
  long = each("a".repeat(250), "a".repeat(251), "三菱".repeat(50))
  expect_own_files(["{long}1", "{long}2", "{long}1.00", "{long}1 00", "Birch"])
}

table NamePart | text: Str {
  word         | "Unit"
  capitals     | "UNIT"
  accented     | "Unité"
  one          | "1"
  pence        | ".00"
  zeros        | "00"
  space        | " "
  point        | "."
  hyphen       | "-"
}

test "bidders with similar names each get their own copy" (names: [List<NamePart>; 6]) {
  expect_own_files(names.map(parts => parts.map(part => part.text).join("")))
}

test "bidders with any names each get their own copy" (names: [Text; 3]) { expect_own_files(names) }

expect next_name(["export-9", "export-2", "export-x", "notes"], "export-", "") == "export-10"

test "two exports at once each get a whole folder" {
  _ = tasks.map(["one", "two"], text => export_copies(sample(text), "out"))
  expect files().size == 4
  expect io.read("out/export-1/Acme.txt") == io.read("out/export-1/Birch.txt")
  expect io.read("out/export-1/Acme.txt") != io.read("out/export-2/Acme.txt")
}

test "an export that fails or crashes leaves a whole folder or none" {
  report = sample(feedback)
  simulate(() => sim.with_crashes(() => {
    _ = export_copies(report, "out") catch _ { return }
  }))

  Disk.restart(Sim.below(9))
  for name in files() {
    (folder, _) = name.cut_last('/')
    for bidder in report.bidders {
      expect Fs.files["{folder}/{file_name(bidder)}"]
        == blacked_out(report.cells, :bidder(bidder.id))
    }
  }
}

import sim
import system { FakeDisk, FakeLog }
import ./samples { sample }

with Fs, Disk, FileInfo, FileControl = FakeDisk.new(), Log = FakeLog.new()

fn on_disk(path: Path = "report.json") -> Report { open(path).1 }

test "a new report is empty, and can be saved again and again" {
  var storage = open("report.json").0
  expect on_disk() == Report.new()
  storage.save("report.json", sample("one"))
  storage.save("report.json", sample("<P>two"))
  expect on_disk() == sample("<P>two")
}

test "of two authors who save at once, one is told, and can keep their work elsewhere" {
  authors = [(open("report.json").0, "one"), (open("report.json").0, "two")]
  places = tasks.map(authors, ((opened, text)) => {
    var storage = copy opened
    storage.save("report.json", sample(text)) catch io.Error { reason: :changed, .. } {
      return rescue(sample(text))
    }

    Text("report.json")
  })

  expect places.sorted() == ["report.json", "rescued/report-1.json"]
  for at, (_, text) in authors {
    expect report_json.decode(Fs.files[places[at]]) == sample(text)
  }
}

test "a save that fails leaves the old report or the new, and can be tried again" {
  var storage = open("report.json").0
  storage.save("report.json", sample("old"))
  simulate(() => storage.save("report.json", sample("new")) catch _ {})
  expect on_disk() == sample("old") or on_disk() == sample("new")
  storage.save("report.json", sample("newer"))
  Disk.restart(Sim.below(9))
  expect on_disk() == sample("newer")
}

test "a rescue leaves earlier ones alone, even when two runs make one at once" {
  expect rescue(sample("one")) == "rescued/report-1.json"
  texts = ["two", "three"]
  places = simulate(only: [], () => tasks.map(texts, text => rescue(sample(text))))
  expect report_json.decode(Fs.files["rescued/report-1.json"]) == sample("one")
  for at, text in texts {
    expect report_json.decode(Fs.files[places[at]]) == sample(text)
  }
}

test "a report that someone has put back to an earlier save isn't overwritten" {
  var storage = open("report.json").0
  for text in ["one", "two"] { storage.save("report.json", sample(text)) }
  io.save("report.json", report_json.encode(sample("one")))
  expect storage.save("report.json", sample("three")) fails io.Error { reason: :changed, .. }
  expect on_disk() == sample("one")
}

// These tests run the real main on a fake terminal. Time is simulated, so waiting takes no time.
import sockets { FakeSignals }
import system { FakeDisk, FakeEnv, FakeLog, FakeStdin, FakeStdout }
import tasks
import unix { FakeTerminal }
import ./driver { keys }
import ./samples { markup_of, sample }

with Env = FakeEnv { vars: Map(), arguments: ["report.json"] },
  Fs, Disk, FileInfo, FileControl = FakeDisk.new(),
  Log = FakeLog.new(),
  Signals = FakeSignals.new(),
  Stdin = FakeStdin { input: [], stays_open: true },
  Stdout, Console = FakeStdout.new(),
  Terminal = FakeTerminal.new()

fn put_report(markup: Str) {
  Fs.files["report.json"] = report_json.encode(sample(markup)).into_bytes()
}

fn saved(name: Str = "report.json") -> Text { markup_of(report_json.decode(Fs.files[name]).cells) }

// If a key were lost, the program would rightly keep running.
fn type_after(delay: Duration, written: Str) {
  run_as_written()
  Stdin.after(delay, keys(written))
}

test "a report is typed and saved, and the terminal is put back" {
  type_after(1s, each("Hello^S^Q", "Hello^Qy", "Hello^S there^Qn"))
  expect main() == 0 and Terminal.mode is :normal
  expect saved() == "Hello"
}

test "a change of marks, bidders, exceptions or numbering, or an undo, counts as unsaved work" {
  put_report("Acme")
  type_after(1s, "x^S")
  type_after(2s, each("^A^Kp", "^TbCedar\r^C", "^N^OWinner\r", "^B", "^Z"))
  Signals.after(3s, :term)
  _ = main()
  expect Fs.files["rescued/report-1.json"] != Fs.files["report.json"]
}

test "unsaved work is rescued after a signal, and the report's file is left alone" {
  put_report("<P>old")
  type_after(1s, "new ")
  Signals.after(2s, :term)
  _ = main()
  expect Terminal.mode is :normal and Signals.exit_signal == :term
  expect saved() == "<P>old</>" and saved("rescued/report-1.json") == "<P>new old</>"
}

test "someone else's save isn't overwritten, and ours is kept too" {
  type_after(1s, "ours")
  type_after(5s, "^Qy")
  type_after(9s, "^Qn")
  _ = tasks.all(
    () => main(),
    () => {
      _ = tasks.sleep(2s)
      put_report("theirs")
    },
  )

  expect Stdout.out.contains("someone else has changed the file")
  expect saved() == "theirs" and saved("rescued/report-1.json") == "ours"
}

test "a full disk is reported, and doesn't end the program" {
  Fs.free_bytes = 0
  type_after(1s, "a^Qy")
  type_after(2s, "^Qn")
  expect main() == 0 and Stdout.out.contains("Not saved") and Stdout.out.contains("Nor could")
}

test "a file that isn't a report is left alone" {
  Fs.files["report.json"] = copy "shopping list".bytes
  type_after(1s, "a^S^Q")
  expect main() == 1 and Fs.files["report.json"] == "shopping list"
  expect Log.lines.any(line => line.contains("report.json isn't a valid report"))
}

test "it says so if there's no terminal" {
  Terminal.attached = false
  expect main() == 1 and Log.lines.any(line => line.contains("can't use the terminal"))
}

test "an export writes the copies that are clear, and names those that aren't" {
  put_report("Acme won. <0>Well done.")
  type_after(1s, "^E\r")
  type_after(2s, "^OWinner\r^E\r")
  type_after(3s, "^Qy")
  expect main() == 0
    and Stdout.out.contains("Exported 1 copy to copies/export-1. Held back: Birch.")
  expect not Fs.files.has("copies/export-1/Birch.txt")
  expect Fs.files["copies/export-2/Acme.txt"] == "Acme won. Well done."
  expect Fs.files["copies/export-2/Birch.txt"] == "Acme won. ████████"
}

test "an export that fails says so" {
  put_report("Feedback")
  Fs.free_bytes = 0
  type_after(1s, "^E\r")
  type_after(2s, "^Q")
  expect main() == 0 and Stdout.out.contains("The export failed")
}

// Opening and saving the report's file.
import file_changes { Snapshot }
import io
import tasks
import ./export { next_name }
import ./report { Report }
import ./report_json

// The report has every bidder's secrets, so a new file can be read only by its author.
const private_mode = 0o600

// Another panel member may be saving at the same moment, but not for long.
const save_wait = 10s

// `known` has what the file may hold as a result of this run. That's what was last read or saved,
// and any later save that failed, since a save can fail after it has replaced the file.
pub type Storage { known: List<Frozen<List<u8>?>> }

// A missing file is a new, empty report.
pub fn open(path: Path) -> (Storage, Report) {
  claim never uses files except [file_changes.snapshot]

  seen = file_changes.snapshot(path)
  report = if seen.bytes is some(bytes) { report_json.decode(bytes) } else { Report.new() }
  (Storage { known: [Frozen.of(seen.bytes)] }, report)
}

// Fails with `changed`, and leaves the file alone, if someone else has saved it meanwhile.
pub fn Storage.save(edit self, path: Path, report: Report) {
  // It replaces only what this run read or wrote, and only with this report.
  claim before Snapshot.replace_if_unchanged(found, file, contents, _) {
    file.bytes == path.bytes
      and contents == report_json.encode(report).bytes
      and (found.bytes is none or any known in old @known { known.value == found.bytes })
  }

  claim every known in @known {
    (old @known).has(known) or known.value == report_json.encode(report).bytes
  }

  claim if succeeds { Snapshot.replace_if_unchanged returned _ }
  claim never uses files except [file_changes.snapshot, Snapshot.replace_if_unchanged]

  seen = file_changes.snapshot(path)
  if seen.bytes is not none and not @known.any(known => known.value == seen.bytes) {
    fail io.error(path, :changed)
  }

  text = report_json.encode(report)
  written: Frozen<List<u8>?> = Frozen.of(copy text.bytes)
  @known.push(written)
  tasks.limit_waits(save_wait, () => seen.replace_if_unchanged(path, text, mode: private_mode))
  @known = [written]
}

// Keeps work that can't go in its own file in a new one, and returns where that is.
pub fn rescue(report: Report) -> Text {
  io.make_private_folders("rescued")
  _lock = io.lock("rescued/", save_wait)
  name = next_name(io.list_names("rescued"), "report-", ".json")
  io.save_private("rescued/{name}", report_json.encode(report))
  "rescued/{name}"
}

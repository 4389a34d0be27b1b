// readers REPORT [--copies FOLDER]
//
// Opens a tender evaluation report in a full-screen editor.
import cli
import io
import screen_io { ScreenIo }
import system
import terminal
import extra/term_ui as ui
import ./app { App }
import ./export { export_copies }
import ./export_view
import ./report_json
import ./storage { Storage }
import ./view

// Edits a tender evaluation report, and exports a blacked-out copy for each bidder.
data Options {
  report: cli.File,   // the report's file, which is created at the first save
  copies: cli.File?,  // the folder that exports go in, if not ./copies
}

Options is cli.Cli { report as "REPORT", copies as "--copies FOLDER" }

// Whatever is added later, files are reached only through these, and copies only through the first.
claim never uses files except [export_copies, storage.open, Storage.save, storage.rescue]

// How long the program has to finish after a signal such as SIGTERM.
const time_to_stop = 5s

type State { app: App, storage: Storage }

// Returns whether the report is now in its file.
fn save(edit state: State, path: Path) -> Bool {
  // Work counts as saved only once it has been.
  claim before Storage.save(_, _, report) { identical(report, old state.app.editor.report.value) }
  claim if result {
    Storage.save returned _
  } else {
    state.app.saved_revision == old state.app.saved_revision and storage.rescue called
  }

  state.storage.save(path, state.app.editor.report) catch e {
    why = if e.reason is :changed { Text("someone else has changed the file") } else { "{e}" }
    state.app.warn("Not saved: {why}. {rescue(state.app)}")
    return false
  }

  state.app.saved_revision = state.app.editor.revision
  state.app.tell("Saved.")
  true
}

// Tries to keep unsaved work in another file, and returns what to tell the author.
fn rescue(app: App) -> Text {
  place = storage.rescue(app.editor.report) catch e {
    return "Nor could your work be kept elsewhere: {e}"
  }

  "Your work is in {place}"
}

fn export_to(edit app: App, folder: Path) {
  outcome = export_copies(app.editor.report, folder) catch e {
    return app.warn("The export failed: {e}")
  }

  export_view.announce(edit app, outcome, folder.display())
}

fn carry_out_request(edit state: State, path: Path, copies: Path) {
  match state.app.request.take() else return {
    :save => _ = save(edit state, path)
    :export => export_to(edit state.app, copies)
    :save_and_quit => if save(edit state, path) { ui.quit() }
  }
}

// Takes over the terminal, runs the view until it ends, and then puts the terminal back.
fn run_on_screen(edit state: State, path: Path, copies: Path) -> ui.Ending {
  (ending, received) = terminal.full_screen(time_to_stop, screen => with ScreenIo = screen.io() {
    ui.run(
      edit state,
      ui.Options { uses_mouse: false },
      (edit draft, edit provider) => with ui.View = edit provider {
        view.show(edit draft.app)
        carry_out_request(edit draft, path, copies)
      },
    )
  })

  // If a signal stopped the program, it exits by that signal once main has returned.
  if received is some(signal) { Signals.exit_with_signal(signal) }
  ending
}

fn complain(message: Str) -> u8 { io.report(1, "readers: {system.unquoted_line(message)}") }

fn main() -> u8 {
  options = cli.read<Options>("readers") catch e { return cli.report(e) }
  path = options.report.path()
  copies: Path = if options.copies is some(folder) { folder.path() } else { "copies" }
  (opened, report) = storage.open(path) catch e {
    return complain(match e {
      io.Error(problem) => "{problem}"
      report_json.Invalid(invalid) => "{options.report.text()} isn't a valid report: {invalid.why}"
    })
  }

  var state = State { app: App.new(options.report.text(), report), storage: opened }
  ending = run_on_screen(edit state, path, copies) catch e {
    _ = complain("can't use the terminal: {e}")
    ui.Ending.interrupted
  }

  if ending is :quit { return 0 }

  // Nobody was asked whether to save, so the report's own file is left as it was.
  if not state.app.is_saved() {
    return complain("stopped before a save. {rescue(state.app)}")
  }

  1
}

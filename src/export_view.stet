// Asks before an export, and says which copies it will hold back.
import extra/term_ui as ui
import extra/tui { Style }
import ./app { App }
import ./audience { Reader }
import ./export { Outcome }
import ./flags { open_count }
import ./labels { alarm }
import ./report { Report }
import ./score_lines { has_score_line }
import ./widgets { hints }

pub fn dialog(edit app: App) {
  report = copy app.editor.report
  bidders = report.bidders
  ready = bidders.count(bidder => held_back(app, :bidder(bidder.id)) is none)
  ui.dialog("export", "Export a copy for each bidder", width: :fixed(70), gap: 1, () => {
    if bidders.is_empty() { ui.text("There are no bidders yet.") }
    ui.column(
      () => for bidder in bidders {
        ui.row(gap: 2, () => {
          ui.label(bidder.name.text, width: :fill)
          show_status(app, :bidder(bidder.id))
        })
      }
    )

    warn_of_missing_scores(report)
    action = "Export {ready.with_noun("copy", "copies")}"
    hints(if ready == 0 { [("Esc", "Go back")] } else { [("Enter", action), ("Esc", "Go back")] })
    if ready > 0 and ui.is_pressed(:enter) { (app.mode, app.request) = (:editing, :export) }
    if ui.is_pressed(:escape) { app.mode = :editing }
  })
}

fn warn_of_missing_scores(report: Report) {
  if report.sheet.criteria.is_empty() { return }
  missing = report.bidders.filter(bidder => not has_score_line(report.cells, :bidder(bidder.id)))
  if missing.is_empty() { return }
  names = missing.map(bidder => bidder.name.text).join(", ")
  ui.text("No [scores] line, so no scores, for: {names}", style: Style { color: :yellow })
}

// Says why this reader's copy is held back, if it is.
fn held_back(app: App, reader: Reader) -> Text? {
  open = open_count(app.editor.flags, reader)
  flags = open.with_noun("flag", "flags")
  match (app.editor.waiting.has(reader), open) {
    (false, 0) => none
    (false, _) => "held back by {flags}"
    (true, 0) => "held back: no winner is named"
    (true, _) => "held back: no winner, and {flags}"
  }
}

fn show_status(app: App, reader: Reader) {
  if held_back(app, reader) is some(why) { return ui.label(" {why} ", style: alarm) }
  allowed = app.editor.flags.count(flag => flag.allowed.has(reader))
  note = if allowed == 0 { "" } else { ", with {allowed.with_noun("exception", "exceptions")}" }
  ui.label("ready{note} ", style: Style { color: :green })
}

pub fn announce(edit app: App, outcome: Outcome, parent: Str) {
  folder = outcome.folder else return app.warn("Nothing was exported.")
  done = "Exported {outcome.exported.size.with_noun("copy", "copies")} to {parent}/{folder}."
  if outcome.held_back.is_empty() { return app.tell(done) }
  app.warn("{done} Held back: {outcome.held_back.join(", ")}.")
}

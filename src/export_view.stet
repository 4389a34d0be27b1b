// Asks before an export, and says which copies it will hold back.
import extra/term_ui as ui
import extra/tui { Style }
import ./app { App }
import ./audience { Reader }
import ./export { Outcome }
import ./flags { open_count }
import ./labels { alarm }
import ./widgets { hints }

pub fn dialog(edit app: App) {
  report = copy app.editor.report
  bidders = report.bidders
  all = app.editor.flags
  ready = bidders.count(bidder => open_count(all, :bidder(bidder.id)) == 0)
  ui.dialog("export", "Export a copy for each bidder", width: :fixed(70), gap: 1, () => {
    if bidders.is_empty() { ui.text("There are no bidders yet.") }
    ui.column(
      () => for bidder in bidders {
        ui.row(gap: 2, () => {
          ui.label(bidder.name.text, width: :fill)
          show_status(app, :bidder(bidder.id))
        })
      }
    )

    action = "Export {ready.with_noun("copy", "copies")}"
    hints(if ready == 0 { [("Esc", "Go back")] } else { [("Enter", action), ("Esc", "Go back")] })
    if ready > 0 and ui.is_pressed(:enter) { (app.mode, app.request) = (:editing, :export) }
    if ui.is_pressed(:escape) { app.mode = :editing }
  })
}

fn show_status(app: App, reader: Reader) {
  open = open_count(app.editor.flags, reader)
  if open > 0 {
    return ui.label(" held back by {open.with_noun("flag", "flags")} ", style: alarm)
  }

  allowed = app.editor.flags.count(flag => flag.allowed.has(reader))
  note = if allowed == 0 { "" } else { ", with {allowed.with_noun("exception", "exceptions")}" }
  ui.label("ready{note} ", style: Style { color: :green })
}

pub fn announce(edit app: App, outcome: Outcome, parent: Str) {
  folder = outcome.folder else return app.warn("Nothing was exported.")
  done = "Exported {outcome.exported.size.with_noun("copy", "copies")} to {parent}/{folder}."
  if outcome.held_back.is_empty() { return app.tell(done) }
  app.warn("{done} Held back: {outcome.held_back.join(", ")}.")
}

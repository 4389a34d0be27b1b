// The menus that ask for an audience or a reader, with one key for each.
import extra/term_ui as ui
import extra/tui { Style }
import ./app { App }
import ./audience { Audience }
import ./labels { audience_name, audience_style, reader_name }
import ./preview { Preview }
import ./report { Report }
import ./widgets { hints }

pub fn all_audiences(report: Report) -> List<Audience> {
  [Audience.public, :panel] + report.bidders.map(bidder => Audience.bidder(bidder.id))
}

// Returns what the author has picked, when they do. The key for public is o, as in "open", so that
// nobody who means the panel can publish a passage with p. Bidders after the ninth have no key.
fn pick(edit app: App, name_of: fn(Audience) -> Text) -> Audience? {
  shortcuts = "op123456789".char_list()
  audiences = all_audiences(app.editor.report)
  app.dialog_row = ui.list("choices", audiences.size, app.dialog_row, height: :at_most(12), at => {
    ui.row(gap: 1, () => {
      ui.label(if shortcuts.get(at) is some(key) { "{key}" } else { "" }, width: :fixed(1))
      ui.label(" ", style: audience_style(audiences[at]), width: :fixed(1))
      ui.label(name_of(audiences[at]), width: :fill)
    })
  })

  if ui.is_pressed(:escape) { app.mode = :editing }
  if ui.is_pressed(:enter) { return audiences[app.dialog_row] }
  for at, key in shortcuts.first_items(audiences.size) {
    if ui.is_pressed(:char(key)) { return audiences[at] }
  }

  none
}

// The menu starts on a mark that reveals nothing, in case Enter is pressed in haste.
pub fn open_mark_menu(edit app: App) {
  app.open(:marking)
  current = app.editor.next_audience()
  app.dialog_row = all_audiences(app.editor.report).find(current) else panic("every mark is known")
}

pub fn mark_menu(edit app: App) {
  selected = app.editor.selected()
  title = if selected.is_empty() {
    "Who may read what you type next?"
  } else {
    "Who may read the selection?"
  }

  is_mixed = selected.any(cell => cell.audience != selected[0].audience)
  report = app.editor.report
  ui.dialog("mark", title, gap: 1, () => {
    if is_mixed {
      ui.text(
        "Careful: the selection has several marks. This replaces them all, and may reveal hidden text.",
        style: Style { color: :yellow },
      )
    }

    picked = pick(edit app, audience => audience_name(report, audience))
    hints([("Enter", "Choose"), ("Esc", "Cancel")])
    audience = picked else return
    app.mode = :editing
    if not app.editor.mark(audience) {
      app.warn(
        "Text typed inside a restricted passage stays restricted. Select text to change its mark."
      )
    }
  })
}

pub fn reader_menu(edit app: App) {
  report = app.editor.report
  ui.dialog("reader", "Read the report as whom?", gap: 1, () => {
    picked = pick(edit app, audience => reader_name(report, audience.reader()))
    hints([("Enter", "Choose"), ("Esc", "Cancel")])
    if picked is some(audience) {
      app.mode = :previewing(Preview.new(report, audience.reader(), app.top))
    }
  })
}

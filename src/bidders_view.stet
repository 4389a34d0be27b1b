// The list of bidders, each with its names and confidential figures.
import extra/term_ui as ui
import extra/tui { Style }
import ./app { App, Entry }
import ./editor { cleaned }
import ./labels { audience_style, muted }
import ./report { Refusal, Report }
import ./widgets { hints }

// A row of the list: a bidder, or one of its terms. Both are positions.
data Line { bidder: Size, term: Size? }

fn lines_of(report: Report) -> List<Line> {
  var lines = List<Line>()
  for bidder, each in report.bidders {
    lines.push(Line { bidder, term: none })
    for term in 0..each.terms.size { lines.push(Line { bidder, term }) }
  }

  lines
}

pub fn list_dialog(edit app: App) {
  lines = lines_of(app.editor.report)
  ui.dialog("bidders", "Bidders, with their names and figures", width: :fixed(70), gap: 1, () => {
    if lines.is_empty() {
      ui.label("There are no bidders yet. Press b to add one.", style: muted)
    } else {
      app.dialog_row = ui.list("lines", lines.size, app.dialog_row, height: :at_most(14), at => {
        show_line(app.editor.report, lines[at])
      })
    }

    hints([
      ("b", "Add bidder"),
      ("t", "Add term"),
      ("r", "Rename"),
      ("d", "Remove"),
      ("Esc", "Close"),
    ])
    if ui.is_pressed(:char('b')) { app.open(:entering(:bidder)) }
    if ui.is_pressed(:escape) { app.mode = :editing }
    line = lines.get(app.dialog_row) else return
    if ui.is_pressed(:char('t')) { app.open(:entering(:term(line.bidder))) }
    if ui.is_pressed(:char('r')) {
      app.open(:entering(:new_name(line.bidder)))
      app.draft = app.editor.report.bidders[line.bidder].name.text
    }

    if ui.is_pressed(:char('d')) or ui.is_pressed(:delete) { remove(edit app, line) }
  })
}

fn show_line(report: Report, line: Line) {
  bidder = report.bidders[line.bidder]
  if line.term is some(term) { return ui.label("    {bidder.terms[term].text}") }
  ui.row(gap: 1, () => {
    ui.label(" ", style: audience_style(:bidder(bidder.id)), width: :fixed(1))
    ui.label(bidder.name.text, style: Style { bold: true }, width: :fill)
  })
}

fn remove(edit app: App, line: Line) {
  term = line.term else {
    app.mode = :removing_bidder(line.bidder)
    return
  }

  app.tell("{app.editor.report.bidders[line.bidder].terms[term].text} is no longer listed.")
  app.change_report(changed => changed.remove_term(line.bidder, term))
}

pub fn removal_dialog(edit app: App, bidder: Size) {
  ui.dialog("remove", "Remove {app.editor.report.bidders[bidder].name.text}?", gap: 1, () => {
    ui.text(
      "Its passages will become panel only, and its names and figures will no longer be flagged."
    )
    if not app.editor.report.sheet.criteria.is_empty() { ui.text("Its scores will go with it.") }
    hints([("y", "Remove"), ("Esc", "Keep")])
    if ui.is_pressed(:escape) { app.mode = :bidders }
    if ui.is_pressed(:char('y')) {
      app.change_report(changed => changed.remove_bidder(bidder))
      app.mode = :bidders
    }
  })
}

pub fn entry_dialog(edit app: App, entry: Entry) {
  title: Text = match entry {
    :bidder => "The new bidder's name"
    :new_name(bidder) => "Rename {app.editor.report.bidders[bidder].name.text}"
    :term(bidder) => "A name or figure of {app.editor.report.bidders[bidder].name.text}"
  }

  // A field of one row turns a paste's line breaks into spaces, which suits only a name.
  max_rows = if entry is :term(_) { 5 } else { 1 }
  ui.dialog("entry", title, width: :fixed(60), gap: 1, () => {
    if ui.text_input("text", edit app.draft, max_rows: max_rows) { submit(edit app, entry) }
    hints([("Enter", "Done"), ("Esc", "Cancel")])
    if ui.is_pressed(:escape) { app.mode = :bidders }
  })
}

// If the entry is refused, its dialog stays open so that it can be put right.
fn submit(edit app: App, entry: Entry) {
  typed = app.draft
  app.change_report(changed => match entry {
    :bidder => _ = changed.add_bidder(typed)
    :new_name(bidder) => changed.rename_bidder(bidder, typed)
    :term(bidder) => add_terms(edit changed, bidder, typed)
  }) catch refusal {
    return app.warn(refusal.message)
  }

  app.mode = :bidders
  if entry is :bidder { app.dialog_row = lines_of(app.editor.report).size - 1 }
}

// Lists each line, and each cell between tabs. It's refused only if none of them can be listed.
fn add_terms(edit report: Report, bidder: Size, typed: Str) {
  count = report.bidders[bidder].terms.size
  var refusal = Refusal.no_letters
  for cell in cleaned(typed).split_in(ascii_set("\n\t")) {
    report.add_term(bidder, cell) catch skipped {
      if skipped is :already_listed { refusal = skipped }
    }
  }

  if report.bidders[bidder].terms.size == count { fail refusal }
}

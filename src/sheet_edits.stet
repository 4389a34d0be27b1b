// The keys and the dialogs that change the score sheet.
import extra/term_ui as ui
import extra/tui { Key }
import ./app { App, CriterionDraft }
import ./labels { muted, shortened }
import ./scores { Criterion, read_score, score_text }
import ./sheet_change { explain }
import ./widgets { hints }

// Returns false if the key does nothing here.
pub fn handle(edit app: App, key: Key) -> Bool {
  sheet = app.editor.report.sheet
  has_row = app.sheet_row < sheet.criteria.size
  has_column = app.sheet_column < sheet.tenders.size
  match key {
    :char('a') => open_criterion(edit app, none)
    :char('c') => if has_row { open_criterion(edit app, app.sheet_row) }
    :char('d') => if has_row { remove_criterion(edit app, app.sheet_row) }
    :char('x') => if has_column { toggle_exclusion(edit app, app.sheet_column) }
    :char('w') => if has_column { award(edit app, app.sheet_column) }
    else => return has_row and has_column and handle_score(edit app, key)
  }

  true
}

fn handle_score(edit app: App, key: Key) -> Bool {
  score = app.editor.report.sheet.tenders[app.sheet_column].scores[app.sheet_row]
  match key {
    :enter => open_score(edit app, score_text(score))
    :delete | :backspace => submit_score(edit app, "")

    // Not only a digit starts a score, or "-1" would be taken for "1".
    :char(first) => open_score(edit app, "{first}")
    else => return false
  }

  true
}

fn toggle_exclusion(edit app: App, bidder: Size) {
  app.change_sheet(sheet => sheet.set_excluded(bidder, not sheet.tenders[bidder].is_excluded))
}

fn award(edit app: App, bidder: Size) {
  name = shortened(app.editor.report.bidders[bidder].name.text)
  app.change_sheet(sheet => sheet.award(bidder)) catch obstacle {
    return app.warn("{name} can't be the winner. {explain(app.editor.report, bidder, obstacle)}")
  }

  app.tell("{name} is the winner.")
}

fn remove_criterion(edit app: App, index: Size) {
  app.tell("{shortened(app.editor.report.sheet.criteria[index].name)} and its scores are removed.")
  app.change_sheet(sheet => sheet.remove_criterion(index))
}

fn open_score(edit app: App, draft: Str) {
  app.open(:scoring)
  app.draft = draft
}

pub fn score_dialog(edit app: App) {
  report = app.editor.report
  criterion = report.sheet.criteria[app.sheet_row]
  ui.dialog("score", report.bidders[app.sheet_column].name.text, width: :fixed(60), () => {
    ui.text("{shortened(criterion.name)}, out of {criterion.top}", style: muted)
    if ui.text_input("score", edit app.draft, placeholder: "Blank") {
      submit_score(edit app, copy app.draft)
    }

    ui.label("")
    hints([("Enter", "Done"), ("Esc", "Cancel")])
    if ui.is_pressed(:escape) { app.mode = :sheet }
  })
}

// If an entry is refused, its dialog stays open so that it can be put right.
fn submit_score(edit app: App, typed: Str) {
  (bidder, criterion) = (app.sheet_column, app.sheet_row)
  app.change_sheet(sheet => sheet.set_score(bidder, criterion, read_score(typed))) catch bad {
    return app.warn(bad.message)
  }

  app.mode = :sheet
}

// `index` is none for a new criterion.
fn open_criterion(edit app: App, index: Size?) {
  app.criterion = if index is some(at) {
    Criterion { name, weight, top } = app.editor.report.sheet.criteria[at]
    CriterionDraft { name, weight: "{weight}", top: "{top}" }
  } else {
    CriterionDraft {}
  }

  app.open(:describing(index))
}

pub fn criterion_dialog(edit app: App, index: Size?) {
  title = if index is none { "A new criterion" } else { "Change the criterion" }
  ui.dialog("criterion", title, width: :fixed(60), () => {
    entered = [
      field("Name", edit app.criterion.name),
      field("Weight (%)", edit app.criterion.weight),
      field("Top score", edit app.criterion.top),
    ]

    // Enter goes on to the next field while that's still empty.
    if entered[0] and app.criterion.weight.is_empty() {
      ui.focus("Weight (%)")
    } else if entered[1] and app.criterion.top.is_empty() {
      ui.focus("Top score")
    } else if entered.has(true) {
      submit_criterion(edit app, index)
    }

    ui.label("")
    hints([("Tab", "Next field"), ("Enter", "Done"), ("Esc", "Cancel")])
    if ui.is_pressed(:escape) { app.mode = :sheet }
  })
}

// Returns true when Enter is pressed in it.
fn field(name: Str, edit typed: Text) -> Bool {
  var is_entered = false
  ui.row(() => {
    ui.label(name, style: muted, width: :fixed(12))
    is_entered = ui.text_input(name, edit typed)
  })

  is_entered
}

fn submit_criterion(edit app: App, index: Size?) {
  draft = copy app.criterion
  app.change_sheet(sheet => {
    criterion = Criterion.read(draft.name, draft.weight, draft.top)
    if index is some(at) {
      sheet.change_criterion(at, criterion)
    } else {
      sheet.add_criterion(criterion)
    }
  }) catch bad {
    return app.warn(bad.message)
  }

  app.mode = :sheet
  if index is none { app.sheet_row = app.editor.report.sheet.criteria.size - 1 }
}

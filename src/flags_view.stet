// Going through the flags, and dealing with each by hiding its term or by making an exception.
import extra/term_ui as ui
import extra/tui { Run, Style }
import ./app { App }
import ./audience { Reader }
import ./flag_order { in_turn }
import ./flags { Flag }
import ./grants { granted_with, places_like }
import ./labels { alarm, muted, reader_name }
import ./report { Report }
import ./surroundings { text_to_hide }
import ./widgets { hints }

pub fn current_flag(app: App) -> Flag? { app.editor.flags[try app.editor.current_flag()] }

fn names(report: Report, readers: [Reader]) -> Text {
  readers.map(reader => reader_name(report, reader)).join(", ")
}

pub fn describe(report: Report, flag: Flag) -> List<Run> {
  owner = report.bidder(flag.owner).name.text
  term = if flag.term == owner { "“{owner}”" } else { "“{flag.term}” ({owner})" }
  place = if flag.is_in_table() { " in the table" } else { "" }
  if flag.is_open() {
    return [
      Run { text: " ! ", style: alarm },
      Run { text: " {term}{place} is shown to {names(report, flag.open)}" },
    ]
  }

  var reasons = List<Text>()
  for reader in flag.allowed {
    reasons.push_unique(report.exceptions[flag.exposure(reader)])
  }

  [
    Run {
      text: " ✓  {term}{place} is allowed for {names(report, flag.allowed)}: {reasons.join("; ")}",
    },
  ]
}

// Moves to the next open flag or the previous one, and goes round at the end of the report.
pub fn go_to_flag(edit app: App, is_forward: Bool) {
  all = app.editor.flags
  cursor = app.editor.caret.cursor
  order = in_turn(all)

  // Of the flags that start at the cursor, the current one is where the author has got to.
  here = order.find_where(at => app.editor.current_flag() == at and all[at].span.start == cursor)
  passed = here else order.count(at => all[at].span.start < cursor)
  next = if is_forward and here is not none { passed + 1 } else { passed }
  open = (order[next..] + order[..next]).filter(at => all[at].is_open())
  if open.is_empty() { return app.tell("No flags are open.") }
  app.jump_to_flag(if is_forward { open[0] } else { open[open.size - 1] })
}

const no_flag = "The cursor isn't on an open flag. Ctrl-N goes to the next one."

pub fn hide_term(edit app: App) {
  flag = current_flag(app) else return app.warn(no_flag)
  if flag.is_in_table() {
    return app.warn(
      "A term in the table can't be hidden. Change it in the score sheet, with Ctrl-L."
    )
  }

  before = app.editor.report
  span = text_to_hide(before.cells, flag.span)
  readers = flag.open + flag.allowed
  app.change_report(changed => changed.restrict(span, readers, :bidder(flag.owner)))

  // What was in another bidder's passage is now for the panel alone.
  can_owner_read = before.cells[span.start..span.end]
    .filter(cell => readers.any(reader => reader.can_read(cell.audience)))
    .all(cell => Reader.bidder(flag.owner).can_read(cell.audience))
  firm = if can_owner_read { " and {before.bidder(flag.owner).name.text}" } else { "" }
  app.tell("Hidden from all but the panel{firm}.")
}

pub fn open_exception_dialog(edit app: App) {
  if current_flag(app) is some(flag) and flag.is_open() {
    app.open(:excepting(flag, everywhere: false))
  } else {
    app.warn(no_flag)
  }
}

pub fn exception_dialog(edit app: App, flag: Flag, everywhere: Bool) {
  report = app.editor.report
  each_alone: List<List<Reader>> = flag.open.map(reader => [reader])
  choices = if flag.open.size > 1 { [flag.open] + each_alone } else { each_alone }
  ui.dialog("exception", "Make an exception for “{flag.term}”", width: :fixed(70), () => {
    ui.label("Who may see it?", style: muted)
    app.dialog_row = ui.list(
      "readers",
      choices.size,
      app.dialog_row,
      takes_focus: false,
      height: :at_most(8),
      at => {
        ui.label(
          "  {if choices[at].size > 1 { Text("All of these") } else { names(report, choices[at]) }}"
        )
      },
    )

    readers = choices[app.dialog_row]
    places = places_like(report, app.editor.flags, flag, readers)

    ui.label("Where?", style: muted)
    ui.label(
      if everywhere {
        "  Wherever they see it now: {places.size.with_noun("place", "places")}"
      } else {
        "  Only here"
      }
    )
    ui.label("Why?", style: muted)
    ui.column(padding: (2, 0), () => {
      if ui.text_input(
        "reason",
        edit app.draft,
        placeholder: "The reason, for the panel's record",
      ) {
        allow(edit app, if everywhere { places } else { [flag] }, readers)
      }
    })

    ui.label("")
    hints([("↑↓", "Who"), ("Tab", "Where"), ("Enter", "Allow"), ("Esc", "Cancel")])
    if ui.is_pressed(:tab) { app.mode = :excepting(flag, everywhere: not everywhere) }
    if ui.is_pressed(:escape) { app.mode = :editing }
  })
}

fn allow(edit app: App, places: [Flag], readers: [Reader]) {
  reason = app.draft
  granted = granted_with(app.editor.flags, places, readers)
  app.change_report(
    changed => for exposure in granted {
      // allow(slow-guard): it goes through the bidders, once for each new exception
      changed.allow(exposure, reason)
    }
  ) catch refusal {
    return app.warn(refusal.message)
  }

  app.mode = :editing
}

pub fn list_dialog(edit app: App) {
  all = app.editor.flags
  report = app.editor.report
  ui.dialog("flags", "Flags and exceptions", width: :percent(90), gap: 1, () => {
    if all.is_empty() {
      ui.label("No listed term can be seen by the wrong reader.", style: muted)
    } else {
      app.dialog_row = ui.list("all", all.size, app.dialog_row, height: :at_most(14), at => {
        ui.styled_text(describe(report, all[at]))
        if all[at].is_open() and not all[at].allowed.is_empty() {
          ui.styled_text(describe(report, Flag { ..all[at], open: [] }))
        }
      })
    }

    hints([("Enter", "Go there"), ("w", "Withdraw its exceptions"), ("Esc", "Close")])
    if ui.is_pressed(:escape) { app.mode = :editing }
    flag = all.get(app.dialog_row) else return
    if ui.is_pressed(:enter) { app.jump_to_flag(app.dialog_row) }
    if not flag.allowed.is_empty() and ui.is_pressed(:char('w')) {
      app.change_report(
        changed => for reader in flag.allowed { changed.withdraw(flag.exposure(reader)) }
      )
    }
  })
}

// The screen as a whole, and the keys that give commands.
import extra/term_ui as ui
import extra/tui { Event }
import ./app { App }
import ./bidders_view
import ./export_view
import ./flags_view
import ./help
import ./labels { audience_name, audience_style }
import ./layout { scrolled_to }
import ./menus
import ./numbering { paragraph_starts }
import ./page { Area, draw_editor }
import ./preview_view
import ./sheet_edits
import ./sheet_view
import ./typing
import ./widgets { hints, reader_bar, show_notice, title_bar }

const editor_keys: List<(Str, Str)> = [
  ("^K", "Mark"),
  ("^T", "Bidders"),
  ("^N", "Flag"),
  ("^R", "Read as"),
  ("^E", "Export"),
  ("^S", "Save"),
  ("^Q", "Quit"),
  ("^G", "Help"),
]

const flag_keys: List<(Str, Str)> = [
  ("^D", "Hide it"),
  ("^O", "Make an exception"),
  ("^N", "Next flag"),
  ("^Q", "Quit"),
  ("^G", "Help"),
]

// A term in a table can't be hidden, so the sheet takes the place of that key.
const table_flag_keys: List<(Str, Str)> = [("^L", "Score sheet")] + flag_keys[1..]

// A flag can have many readers and long reasons. The list of flags has room for more of them.
const max_flag_rows = 3

// This runs again after every key, so it changes the report only inside a handler.
pub fn show(edit app: App) {
  ui.intercept_keys(event => before_any_key(edit app, event))
  ui.on_event(event => run_general_command(edit app, event))
  if app.mode is :previewing(shown) { return preview_view.screen(edit app, shown) }
  if app.mode is :sheet | :scoring | :describing(_) {
    sheet_view.screen(edit app)
  } else {
    editor_screen(edit app)
  }

  match app.mode {
    :editing | :previewing(_) | :sheet => {}
    :choosing_reader => menus.reader_menu(edit app)
    :scoring => sheet_edits.score_dialog(edit app)
    :describing(criterion) => sheet_edits.criterion_dialog(edit app, criterion)
    :quitting => quit_dialog(edit app)
    :flags => flags_view.list_dialog(edit app)
    :excepting(flag, everywhere) => flags_view.exception_dialog(edit app, flag, everywhere)
    :exporting => export_view.dialog(edit app)
    :help => help.dialog(edit app)
    :marking => menus.mark_menu(edit app)
    :bidders => bidders_view.list_dialog(edit app)
    :entering(entry) => bidders_view.entry_dialog(edit app, entry)
    :removing_bidder(bidder) => bidders_view.removal_dialog(edit app, bidder)
  }
}

// In the editor, Ctrl-C copies and Ctrl-Z undoes. Elsewhere they mustn't stop the program instead.
fn before_any_key(edit app: App, event: Event) -> Bool {
  if app.notice is some(notice) and not notice.outlasts(event) { app.notice = none }
  if app.mode is :editing { return false }
  match event {
    :key(:char('c'), :ctrl) => app.mode = :editing
    :key(:char('z'), :ctrl) => app.tell("To undo, go back to the editor first.")
    else => return false
  }

  true
}

fn editor_screen(edit app: App) {
  audience = app.editor.next_audience()
  title_bar(
    app,
    "Typing for: ",
    audience_name(app.editor.report, audience),
    audience_style(audience),
  )
  reader_bar(app.editor)
  ui.separator()
  ui.with_size((columns, rows) => {
    numbered = if app.editor.report.is_numbered {
      paragraph_starts(app.editor.report.cells)
    } else {
      []
    }

    area = Area.of(columns, rows, numbered.size)
    ui.on_event(
      event => run_editor_command(edit app, event) or typing.handle(edit app, event, area)
    )
    app.top = scrolled_to(
      app.editor.report.cells, app.top, app.editor.caret.cursor, area.width, area.height,
    )
    ui.canvas(
      (edit frame) => draw_editor(
        edit frame,
        app.editor,
        numbered,
        app.top,
        area,
        app.mode is :editing,
      )
    )
  })

  ui.separator()
  status_line(app)
  if app.mode is :editing and flags_view.current_flag(app) is some(flag) and flag.is_open() {
    hints(if flag.is_in_table() { table_flag_keys[..] } else { flag_keys[..] })
  } else {
    hints(editor_keys)
  }
}

// These work in a preview and in the sheet too. Returns false if the event isn't one of them.
fn run_general_command(edit app: App, event: Event) -> Bool {
  match event {
    :key(:char('e'), :ctrl) => app.open(:exporting)
    :key(:char('g'), :ctrl) | :key(:function(1), _) => app.open(:help)
    :key(:char('l'), :ctrl) => sheet_view.open(edit app)
    :key(:char('s'), :ctrl) => app.request = :save
    :key(:char('q'), :ctrl) => if app.is_saved() { ui.quit() } else { app.open(:quitting) }
    else => return false
  }

  true
}

// Returns false if the event isn't a command.
fn run_editor_command(edit app: App, event: Event) -> Bool {
  :key(:char(letter), :ctrl) = event else return false
  match letter {
    'k' => menus.open_mark_menu(edit app)
    't' => app.open(:bidders)
    'n' => flags_view.go_to_flag(edit app, is_forward: true)
    'p' => flags_view.go_to_flag(edit app, is_forward: false)
    'd' => flags_view.hide_term(edit app)
    'o' => flags_view.open_exception_dialog(edit app)
    'f' => app.open(:flags)
    'r' => app.open(:choosing_reader)
    'b' => switch_numbering(edit app)
    else => return false
  }

  true
}

fn switch_numbering(edit app: App) {
  app.change_report(changed => changed.set_numbered(not changed.is_numbered))
  app.tell(
    if app.editor.report.is_numbered {
      "Numbering is on. A bidder's numbers can differ: look them up with Ctrl-R."
    } else {
      "Numbering is off."
    }
  )
}

fn status_line(app: App) {
  if app.notice is some(notice) { return show_notice(notice) }
  if app.mode is :editing and flags_view.current_flag(app) is some(flag) {
    return ui.column(height: :at_most(max_flag_rows), () => {
      ui.styled_text(flags_view.describe(app.editor.report, flag))
    })
  }

  ui.label("")
}

fn quit_dialog(edit app: App) {
  ui.dialog("quit", "Save before quitting?", () => {
    hints([("y", "Save"), ("n", "Discard changes"), ("Esc", "Go back")])
    if ui.is_pressed(:char('y')) { (app.mode, app.request) = (:editing, :save_and_quit) }
    if ui.is_pressed(:char('n')) { ui.quit() }
    if ui.is_pressed(:escape) { app.mode = :editing }
  })
}

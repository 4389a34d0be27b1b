// The screen as a whole, and the keys that give commands.
import extra/term_ui as ui
import extra/tui { Event, Run, Style }
import ./app { App }
import ./bidders_view
import ./labels { alarm, audience_name, audience_style }
import ./layout { scrolled_to }
import ./menus
import ./page { Area, draw_editor }
import ./typing
import ./widgets { hints }

// This runs again after every key, so it changes the report only inside a handler.
pub fn show(edit app: App) {
  ui.intercept_keys(event => before_any_key(edit app, event))
  editor_screen(edit app)
  match app.mode {
    :editing => {}
    :quitting => quit_dialog(edit app)
    :marking => menus.mark_menu(edit app)
    :bidders => bidders_view.list_dialog(edit app)
    :entering(entry) => bidders_view.entry_dialog(edit app, entry)
    :removing_bidder(bidder) => bidders_view.removal_dialog(edit app, bidder)
  }
}

// Ctrl-C only ever backs out of something, so that it can't end the program with work unsaved.
fn before_any_key(edit app: App, event: Event) -> Bool {
  app.notice = none
  if event is not :key(:char('c'), :ctrl) or app.mode is :editing { return false }
  app.mode = :editing
  true
}

fn editor_screen(edit app: App) {
  title_bar(app)
  ui.with_size((columns, rows) => {
    area = Area.of(columns, rows)
    ui.on_event(event => run_command(edit app, event) or typing.handle(edit app, event, area))
    app.top = scrolled_to(
      app.editor.report.cells, app.top, app.editor.caret.cursor, area.width, area.height,
    )
    ui.canvas(
      (edit frame) => draw_editor(edit frame, app.editor, app.top, area, app.mode is :editing)
    )
  })

  ui.separator()
  status_line(app)
  hints([("^K", "Mark"), ("^T", "Bidders"), ("^S", "Save"), ("^Q", "Quit")])
}

// Returns false if the event isn't a command.
fn run_command(edit app: App, event: Event) -> Bool {
  :key(:char(letter), :ctrl) = event else return false
  match letter {
    'k' => menus.open_mark_menu(edit app)
    't' => app.open(:bidders)
    's' => app.request = :save
    'q' => if app.is_saved() { ui.quit() } else { app.mode = :quitting }
    else => return false
  }

  true
}

fn title_bar(app: App) {
  ui.row(style: Style { reverse: true }, () => {
    ui.label(" {app.title}", style: Style { bold: true }, width: :fill)
    ui.label(if app.is_saved() { "" } else { "not saved " })
  })
}

fn status_line(app: App) {
  if app.notice is some(notice) {
    return ui.text(notice.text, style: if notice.is_warning { alarm } else { Style { bold: true } })
  }

  audience = app.editor.next_audience()
  name = audience_name(app.editor.report, audience)
  ui.styled_text(
    [
      Run { text: "Typing for: " },
      Run { text: name, style: Style { ..audience_style(audience), bold: true } },
    ],
    wraps: false,
  )
}

fn quit_dialog(edit app: App) {
  ui.dialog("quit", "Save before quitting?", () => {
    hints([("y", "Save"), ("n", "Discard changes"), ("Esc", "Go back")])
    if ui.is_pressed(:char('y')) { (app.mode, app.request) = (:editing, :save_and_quit) }
    if ui.is_pressed(:char('n')) { ui.quit() }
    if ui.is_pressed(:escape) { app.mode = :editing }
  })
}

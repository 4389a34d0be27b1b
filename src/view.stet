// The screen as a whole, and the keys that give commands.
import extra/term_ui as ui
import extra/tui { Event, Run, Style }
import ./app { App }
import ./bidders_view
import ./flags_view
import ./labels { alarm, audience_name, audience_style }
import ./layout { scrolled_to }
import ./menus
import ./page { Area, draw_editor }
import ./typing
import ./widgets { hints, key_style, reader_bar }

// This runs again after every key, so it changes the report only inside a handler.
pub fn show(edit app: App) {
  ui.intercept_keys(event => before_any_key(edit app, event))
  editor_screen(edit app)
  match app.mode {
    :editing => {}
    :quitting => quit_dialog(edit app)
    :flags => flags_view.list_dialog(edit app)
    :excepting(flag, everywhere) => flags_view.exception_dialog(edit app, flag, everywhere)
    :marking => menus.mark_menu(edit app)
    :bidders => bidders_view.list_dialog(edit app)
    :entering(entry) => bidders_view.entry_dialog(edit app, entry)
    :removing_bidder(bidder) => bidders_view.removal_dialog(edit app, bidder)
  }
}

// Ctrl-C only ever backs out of something, so that it can't end the program with work unsaved.
fn before_any_key(edit app: App, event: Event) -> Bool {
  app.notice = none
  if event is not :key(:char('c'), :ctrl) or app.mode is :editing { return false }
  app.mode = :editing
  true
}

fn editor_screen(edit app: App) {
  title_bar(app)
  reader_bar(app.editor)
  ui.separator()
  ui.with_size((columns, rows) => {
    area = Area.of(columns, rows)
    ui.on_event(event => run_command(edit app, event) or typing.handle(edit app, event, area))
    app.top = scrolled_to(
      app.editor.report.cells, app.top, app.editor.caret.cursor, area.width, area.height,
    )
    ui.canvas(
      (edit frame) => draw_editor(edit frame, app.editor, app.top, area, app.mode is :editing)
    )
  })

  ui.separator()
  status_line(app)
  hints([("^K", "Mark"), ("^T", "Bidders"), ("^N", "Next flag"), ("^S", "Save"), ("^Q", "Quit")])
}

// Returns false if the event isn't a command.
fn run_command(edit app: App, event: Event) -> Bool {
  :key(:char(letter), :ctrl) = event else return false
  match letter {
    'k' => menus.open_mark_menu(edit app)
    't' => app.open(:bidders)
    'n' => flags_view.go_to_flag(edit app, is_forward: true)
    'p' => flags_view.go_to_flag(edit app, is_forward: false)
    'd' => flags_view.hide_term(edit app)
    'o' => flags_view.open_exception_dialog(edit app)
    'f' => app.open(:flags)
    's' => app.request = :save
    'q' => if app.is_saved() { ui.quit() } else { app.mode = :quitting }
    else => return false
  }

  true
}

fn title_bar(app: App) {
  ui.row(() => {
    ui.label(" {app.title}", style: Style { bold: true }, width: :fill)
    ui.label(if app.is_saved() { "" } else { "not saved  " })
    audience = app.editor.next_audience()
    ui.label("Typing for: ")
    ui.label("{audience_name(app.editor.report, audience)} ", style: Style {
      ..audience_style(audience),
      bold: true,
    })
  })
}

fn status_line(app: App) {
  if app.notice is some(notice) {
    return ui.text(notice.text, style: if notice.is_warning { alarm } else { Style { bold: true } })
  }

  if app.mode is :editing and flags_view.current_flag(app) is some(flag) {
    advice = Run {
      text: if flag.is_open() { "   ^D Hide  ^O Allow" } else { "" },
      style: key_style,
    }

    return ui.styled_text(flags_view.describe(app.editor.report, flag) + [advice])
  }

  ui.label("")
}

fn quit_dialog(edit app: App) {
  ui.dialog("quit", "Save before quitting?", () => {
    hints([("y", "Save"), ("n", "Discard changes"), ("Esc", "Go back")])
    if ui.is_pressed(:char('y')) { (app.mode, app.request) = (:editing, :save_and_quit) }
    if ui.is_pressed(:char('n')) { ui.quit() }
    if ui.is_pressed(:escape) { app.mode = :editing }
  })
}

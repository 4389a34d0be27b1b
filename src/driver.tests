// Runs the view with no terminal.
import extra/term_ui as ui
import extra/tui { Frame }
import ./app { App }
import ./copies { copy_for }
import ./export { is_clear }
import ./flags { open_count }
import ./report { Report }
import ./report_json
import ./samples { markup_of, sample }
import ./view

// What a terminal sends for each key. Enter is "\r", and `keys` has those with Ctrl and a letter.
pub const up = "\x1b[A"
pub const down = "\x1b[B"
pub const right = "\x1b[C"
pub const left = "\x1b[D"
pub const home = "\x1b[H"
pub const end = "\x1b[F"
pub const page_up = "\x1b[5~"
pub const page_down = "\x1b[6~"
pub const text_start = "\x1b[1;5H"
pub const text_end = "\x1b[1;5F"
pub const select_down = "\x1b[1;2B"
pub const select_right = "\x1b[1;2C"
pub const select_left = "\x1b[1;2D"
pub const select_word = "\x1b[1;6C"
pub const select_word_left = "\x1b[1;6D"
pub const backspace = "\x7f"
pub const delete = "\x1b[3~"
pub const escape = "\x1b[27u"

// Returns the bytes for these keys, in which ^K stands for Ctrl-K.
pub fn keys(written: Str) -> Text {
  var bytes = ""
  for at, part in written.split('^').list() {
    bytes.add(if at == 0 { Text(part) } else { "{Char(part[0] - 64)}{part[1..]}" })
  }

  bytes
}

// Returns what a terminal sends for a paste.
pub fn pasted(text: Str) -> Text { "\x1b[200~{text}\x1b[201~" }

pub data Driver { app: App, session: ui.Session, frame: Frame }

pub fn Driver.new(markup: Str, size: (Int, Int) = (80, 16)) -> Driver {
  Driver.of(sample(markup), size)
}

pub fn Driver.of(take opened: Report, size: (Int, Int) = (80, 16)) -> Driver {
  var driver = Driver {
    app: App.new("report.json", opened),
    session: ui.Session.new(size),
    frame: Frame.new(size),
  }

  driver.press("")
  driver
}

pub fn Driver.press(edit self, written: Str) {
  @session.send_keys(keys(written))
  @frame = @session.render((edit provider) => with ui.View = edit provider { view.show(edit @app) })
}

pub fn Driver.reopened(self) -> Driver { Driver.of(report_json.reopened(@app.editor.report)) }

pub fn Driver.shows(self, text: Str) -> Bool { @frame.text().contains(text) }

pub fn Driver.markup(self) -> Text { markup_of(@app.editor.report.cells) }

// Returns what an export would send the bidder at this position, or none if it's held back.
pub fn Driver.sent_to(self, index: Size) -> Text? {
  report = @app.editor.report
  bidder = report.bidders[index]
  if is_clear(report, bidder) { copy_for(report, :bidder(bidder.id)) } else { none }
}

// Returns the number of open flags for each bidder.
pub fn Driver.open_counts(self) -> List<Size> {
  @app.editor.report.bidders.map(bidder => open_count(@app.editor.flags, :bidder(bidder.id)))
}

pub fn Driver.open_terms(self) -> List<Text> {
  @app.editor.flags.filter(flag => flag.is_open()).map(flag => flag.term)
}

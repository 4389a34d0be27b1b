// Small pieces that several screens share.
import extra/term_ui as ui
import extra/tui { Run, Style }
import ./app { App }
import ./editor { Editor }
import ./flags { open_count }
import ./labels { alarm, audience_style }
import ./notice { Notice }

pub const key_style = Style { color: :cyan, bold: true }

// Lists keys, each with what it does.
pub fn hints(keys: [(Str, Str)]) {
  ui.styled_text(keys.flat_map(((key, action)) => [
    Run { text: key, style: key_style },
    Run { text: " {action}  " },
  ]))
}

pub fn show_notice(notice: Notice) {
  ui.text(notice.text(), style: if notice is :warning(_) { alarm } else { Style { bold: true } })
}

// The right of the bar names whoever the screen is for.
pub fn title_bar(app: App, caption: Str, name: Str, style: Style) {
  ui.row(() => {
    ui.label(" {app.title}", style: Style { bold: true }, width: :fill)
    ui.label(if app.is_saved() { caption } else { "not saved   {caption}" })
    ui.label("{name} ", style: Style { ..style, bold: true })
  })
}

// Shows each bidder in its color, with the number of flags that hold its copy back, or else whether
// it's waiting for a winner.
pub fn reader_bar(editor: Editor) {
  if editor.report.bidders.is_empty() { return ui.label(" Press Ctrl-T to list the bidders.") }
  ui.styled_text(
    editor.report.bidders.flat_map(bidder => {
      count = open_count(editor.flags, :bidder(bidder.id))
      [
        Run { text: " " },
        Run { text: " {bidder.name.text} ", style: audience_style(:bidder(bidder.id)) },
        if count > 0 {
          Run { text: " {count}! ", style: alarm }
        } else if editor.waiting.has(:bidder(bidder.id)) {
          Run { text: " no winner ", style: alarm }
        } else {
          Run { text: " ✓ ", style: Style { color: :green } }
        },
      ]
    }),
    wraps: false,
  )
}

// Small pieces that several screens share.
import extra/term_ui as ui
import extra/tui { Run, Style }

// Lists keys, each with what it does.
pub fn hints(keys: [(Str, Str)]) {
  ui.styled_text(keys.flat_map(((key, action)) => [
    Run { text: key, style: Style { color: :cyan, bold: true } },
    Run { text: " {action}  " },
  ]))
}

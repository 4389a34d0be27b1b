// The list of all the keys.
import extra/term_ui as ui
import ./app { App }
import ./widgets { hints, key_style }

const keys: List<(Text, Text)> = [
  ("Shift-arrows", "Select. With Ctrl, move or select by words"),
  ("^W  ^A", "Select the paragraph, or everything"),
  ("^K", "Mark the selection, or what you type next"),
  ("^T", "List the bidders, with their names and figures"),
  ("^L", "Open the score sheet, and name the winner"),
  ("[scores]", "On a line by itself, becomes each reader's table"),
  ("^N  ^P", "Go to the next flag, or the previous one"),
  ("^D", "Hide the flagged term from the wrong readers"),
  ("^O", "Make an exception for the flagged term"),
  ("^F", "List all flags and exceptions"),
  ("^B", "Turn paragraph numbers on or off"),
  ("^R", "Read the report as any reader"),
  ("^E", "Export a copy for each bidder"),
  ("^X  ^C  ^V", "Cut, copy and paste, keeping the marks"),
  ("^Z  ^Y", "Undo and redo"),
  ("^S  ^Q", "Save, and quit"),
]

pub fn dialog(edit app: App) {
  ui.dialog("help", "Keys (^ is Ctrl)", width: :fixed(68), gap: 1, () => {
    ui.column(
      () => for (key, action) in keys {
        ui.row(() => {
          ui.label(key, style: key_style, width: :fixed(14))
          ui.label(action, width: :fill)
        })
      }
    )

    hints([("Esc", "Close")])
    if ui.is_pressed(:escape) { app.mode = :editing }
  })
}

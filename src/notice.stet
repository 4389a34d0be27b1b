// What the message line says, and for how long.
import extra/tui { Event }
import ./list_change
import ./report { Report }
import ./sheet_change

// `news` is what undo and redo have done to the list of bidders and to the sheet. Neither is on the
// screen, so nothing else would show that it has changed.
pub type Notice = message(Text) | warning(Text) | news(of_list: Text?, of_sheet: Text?)

pub fn Notice.text(self) -> Text {
  match self {
    :message(text) | :warning(text) => text
    :news(of_list, of_sheet) => [of_list, of_sheet].filter_map(part => part).join(" ")
  }
}

// Any key clears the line, except that news outlasts undo and redo, since those keys are often
// pressed several times in a row.
pub fn Notice.outlasts(self, event: Event) -> Bool {
  self is :news(_, _) and event is :key(:char('z' | 'y'), :ctrl)
}

// Returns what the line says once an undo or a redo has gone from `before` to `after`. News of the
// sheet doesn't clear the latest news of the list.
pub fn after_undo_or_redo(shown: Notice?, before: Report, after: Report) -> Notice? {
  of_list = list_change.describe(before.bidders, after.bidders)
  of_sheet = sheet_change.describe(before, after)
  if of_list is none and of_sheet is none { return shown }
  earlier = if shown is some(:news(of_list: told, of_sheet: _)) { told } else { none }
  Notice.news(of_list: of_list else earlier, of_sheet: of_sheet)
}

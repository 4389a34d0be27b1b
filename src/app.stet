// The state of the interface. There are no ports here, so it leaves a request for main to carry
// out.
import ./editor { Editor }
import ./flags { Flag }
import ./notice { Notice, after_undo_or_redo }
import ./preview { Preview }
import ./report { Report }
import ./sheet { Sheet }
import ./sheet_change

// What has the keyboard.
pub type Mode =
  | editing
  | quitting
  | marking
  | bidders
  | entering(Entry)
  | removing_bidder(Size)
  | flags
  | exporting
  | help
  | choosing_reader
  | previewing(Preview)
  | excepting(Flag, everywhere: Bool)
  | sheet
  | scoring
  | describing(criterion: Size?)

// What's being typed into the list of bidders. The number is a bidder's position.
pub type Entry = bidder | new_name(Size) | term(Size)

// What's been typed for a criterion.
pub data CriterionDraft { name: Text = "", weight: Text = "", top: Text = "" }

pub type Request = save | save_and_quit | export

pub data App {
  title: Text,
  editor: Editor,
  // The editor's revision when the report was last safe on disk.
  saved_revision: Int = 0,
  mode: Mode = :editing,
  request: Request? = none,
  notice: Notice? = none,
  // A position in the first row on the screen.
  top: Size = 0,
  // The column that Up and Down aim for, so that a short row doesn't pull the cursor left for good.
  goal_column: Size? = none,
  // The selected row and the typed text of whichever dialog is open.
  dialog_row: Size = 0,
  draft: Text = "",
  // The positions of the criterion and the bidder that are selected in the score sheet.
  sheet_row: Size = 0,
  sheet_column: Size = 0,
  criterion: CriterionDraft = CriterionDraft {},
}

pub fn App.new(title: Str, take opened: Report) -> App { App { title, editor: Editor.new(opened) } }

pub fn App.is_saved(self) -> Bool { @saved_revision == @editor.revision }

pub fn App.tell(edit self, text: Str) { @notice = :message(text) }

pub fn App.warn(edit self, text: Str) { @notice = :warning(text) }

// Whatever the screen changes in the report goes through this, unless the editor has a method for
// it, as it has for typing and marking. If the change ends the award, it says so.
pub fn App.change_report<E>(edit self, change: fn(edit Report) fails E) {
  before = @editor.report
  @editor.revise(change)
  if sheet_change.ended_award(before, @editor.report) is some(ended) { @warn(ended) }
}

// A change that's refused, or that leaves the sheet as it was, leaves nothing to undo.
pub fn App.change_sheet<E>(edit self, change: fn(edit Sheet) fails E) {
  var sheet = copy @editor.report.sheet
  change(edit sheet)
  if sheet != @editor.report.sheet { @change_report(changed => changed.set_sheet(sheet)) }
}

pub fn App.undo(edit self) {
  before = @editor.report
  @editor.undo()
  @notice = after_undo_or_redo(@notice, before, @editor.report)
}

pub fn App.redo(edit self) {
  before = @editor.report
  @editor.redo()
  @notice = after_undo_or_redo(@notice, before, @editor.report)
}

pub fn App.jump_to_flag(edit self, index: Size) {
  @editor.move_to(@editor.flags[index].span.start)
  @editor.choose_flag(index)
  @goal_column = none
  @mode = :editing
}

pub fn App.open(edit self, take mode: Mode) {
  if @mode is :editing { @dialog_row = 0 }
  @draft = ""
  @mode = mode
}

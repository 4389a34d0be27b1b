// A report that's being edited: the cursor, the selection, the clipboard and undo. It knows nothing
// about keys or the screen.
import ./audience { Audience, Reader, stricter }
import ./cells { Cell, Span, marked, strictest }
import ./copies { awaiting_award }
import ./flag_order { flag_at }
import ./flags { Flag, flags_of }
import ./new_text { as_pasted, may_choose, typing_audience }
import ./report { Patch, Report, is_known, is_same_version }

// `anchor` is the other end of the selection. `choice` and `deleted` last until the cursor is
// moved.
pub data Caret {
  cursor: Size = 0,
  anchor: Size = 0,
  // Who the author has asked to type for.
  choice: Audience? = none,
  // The strictest mark on what was just deleted. A figure that's erased and typed again has to stay
  // restricted, though nothing is left of its passage to inherit from.
  deleted: Audience = :public,
}

// The way back to another version, and the caret as it was there.
data Step { patch: Patch, caret: Caret }

// A run of letters is undone as one, and so is a run of deletions.
type EditKind = typing | deleting | other

// The large parts are Frozen, since the whole state is copied for each key.
pub type Editor {
  pub readonly report: Frozen<Report>,
  pub readonly flags: Frozen<List<Flag>>,
  // The bidders whose copies are held back until there's a winner.
  pub readonly waiting: List<Reader>,
  pub readonly caret: Caret = Caret {},
  // The index of the flag that the author has gone to. Several can start at the cursor.
  pub readonly chosen_flag: Size? = none,
  // Goes up with each change to the report.
  pub readonly revision: Int = 0,
  clipboard: Frozen<List<Cell>>,
  undo_steps: List<Frozen<Step>> = [],
  redo_steps: List<Frozen<Step>> = [],
  last_edit: EditKind = :other,
}
  // The flags are never out of date.
  claim @flags.value == flags_of(@report) and @waiting == awaiting_award(@report)
  // A flag stays chosen until the cursor is moved or the report changes, and no longer.
  claim if @chosen_flag is some(at) { at < @flags.size and @flags[at].span.start == @caret.cursor }
  claim every pub method except [choose_flag] {
    @chosen_flag is none or (@chosen_flag == old @chosen_flag and @revision == old @revision)
  }
  claim every pub method except [choose_flag, move_to, select] {
    @chosen_flag == old @chosen_flag or @revision > old @revision
  }
  claim leads_away(@undo_steps, @report) and leads_away(@redo_steps, @report)
  // No change can pass for saved work.
  claim every method {
    @revision > old @revision or (@revision == old @revision and identical(@report, old @report))
  }
  // Typing, deleting, pasting and marking never change which terms are listed, the sheet or the
  // numbering.
  claim every pub method except [revise, undo, redo] {
    @report.bidders == old @report.bidders
      and @report.sheet == old @report.sheet
      and @report.is_numbered == old @report.is_numbered
  }
  // Only moving the cursor, choosing a mark or undoing lifts a restriction that was chosen, or that
  // of what was deleted.
  claim every method except [move_to, select, mark, undo, redo, follow] {
    is_within(@caret.choice else :public, old @caret.choice else :public)
      and is_within(@caret.deleted, old @caret.deleted)
  }

// True if everyone in the first audience is in the second.
spec fn is_within(narrow: Audience, wide: Audience) -> Bool {
  every reader: Reader {
    if reader.can_read(narrow) { reader.can_read(wide) }
  }
}

// True if `count` cells have taken the place of `span`, and the rest keep their characters and
// marks.
spec fn replaces(before: [Cell], after: [Cell], span: Span, count: Int) -> Bool {
  span.end <= before.size
    and count >= 0
    and after.size == before.size - (span.end - span.start) + count
    and after[..span.start] == before[..span.start]
    and after[span.start + count..] == before[span.end..]
}

// True if the last step starts from `report`, and each of the others from where the next one ends.
spec fn leads_away(steps: [Frozen<Step>], report: Report) -> Bool {
  (steps.size == 0 or is_same_version(report, steps[steps.size - 1].patch.source))
    and every i in 1..steps.size {
      is_same_version(steps[i].patch.target, steps[i - 1].patch.source)
    }
}

// The versions that undo goes back through, with the nearest last.
pub spec fn Editor.past(self) -> [Report] { @undo_steps.map(step => step.patch.target) }

// The same for redo.
pub spec fn Editor.future(self) -> [Report] { @redo_steps.map(step => step.patch.target) }

pub fn Editor.new(take opened: Report) -> Editor {
  Editor {
    flags: Frozen.of(flags_of(opened)),
    waiting: awaiting_award(opened),
    report: Frozen.of(opened),
    clipboard: Frozen.of([]),
  }
}

pub fn Editor.selection(self) -> Span { Span.between(@caret.cursor, @caret.anchor) }

pub fn Editor.selected(self) -> [Cell] { @report.cells[@selection().start..@selection().end] }

// A key that moves nothing, such as End at the end of a row, doesn't change who typing is for.
pub fn Editor.move_to(edit self, at: Size, extends: Bool = false) {
  require at <= @report.cells.size
  claim identical(@report, old @report) and @caret.cursor == at
  claim if at == old @caret.cursor and @caret.anchor == old @caret.anchor { @caret == old @caret }
  claim if at == old @caret.cursor { @chosen_flag == old @chosen_flag }

  anchor = if extends { @caret.anchor } else { at }
  if at != @caret.cursor { @chosen_flag = none }
  if at != @caret.cursor or anchor != @caret.anchor { @caret = Caret { cursor: at, anchor } }
  @last_edit = :other
}

pub fn Editor.select(edit self, span: Span) {
  @move_to(span.start)
  @move_to(span.end, extends: true)
}

// Picks one of the flags that start at the cursor.
pub fn Editor.choose_flag(edit self, index: Size) {
  require index < @flags.size and @flags[index].span.start == @caret.cursor
  claim @current_flag() == index

  @chosen_flag = index
}

// Returns the index of the flag that's described, and that hiding and exceptions act on.
pub fn Editor.current_flag(self) -> Size? {
  claim @chosen_flag is none or result == @chosen_flag

  @chosen_flag else flag_at(@flags, @caret.cursor)
}

// Makes an edit that can be undone. Call it before moving the caret.
fn Editor.commit(edit self, take changed: Report, kind: EditKind = :other) {
  claim identical(@report.value, old changed)
    and @caret == old @caret
    and @clipboard == old @clipboard
  claim @revision == old @revision + 1
  claim @future().size == 0
  claim identical(@past(), (old self).past() + [old @report.value])
    or (kind is not :other
      and kind == old @last_edit
      and @past().size == (old self).past().size
      and every i, version in @past() { is_same_version(version, (old self).past()[i]) })

  var undo_steps = copy @undo_steps
  step = if kind is not :other and kind == @last_edit and undo_steps.pop() is some(last) {
    Step { patch: changed.patch_to(@report.patched(last.patch)), caret: last.caret }
  } else {
    Step { patch: changed.patch_to(@report), caret: @caret }
  }

  undo_steps.push(Frozen.of(step))
  @switch_to(changed, undo_steps, [], kind)
}

// Every change to the report ends here. The steps come with it, since they have to lead from it.
fn Editor.switch_to(
  edit self,
  take version: Report,
  take undo_steps: List<Frozen<Step>>,
  take redo_steps: List<Frozen<Step>>,
  kind: EditKind,
) {
  proved require leads_away(undo_steps, version) and leads_away(redo_steps, version)

  @undo_steps = undo_steps
  @redo_steps = redo_steps
  @last_edit = kind
  @chosen_flag = none
  @flags = Frozen.of(flags_of(version))
  @waiting = awaiting_award(version)
  @report = Frozen.of(version)
  @revision += 1
}

pub fn Editor.undo(edit self) {
  spec past = (old self).past()
  claim if past.size == 0 {
    identical(self, old self)
  } else {
    is_same_version(@report, past[past.size - 1])
      and identical(@past(), past[..past.size - 1])
      and identical(@future(), (old self).future() + [old @report.value])
  }

  @follow(is_undo: true)
}

pub fn Editor.redo(edit self) {
  spec future = (old self).future()
  claim if future.size == 0 {
    identical(self, old self)
  } else {
    is_same_version(@report, future[future.size - 1])
      and identical(@future(), future[..future.size - 1])
      and identical(@past(), (old self).past() + [old @report.value])
  }

  @follow(is_undo: false)
}

// Takes the latest step from one list, and puts the way back on the other.
fn Editor.follow(edit self, is_undo: Bool) {
  var undo_steps = copy @undo_steps, redo_steps = copy @redo_steps
  step = (if is_undo { undo_steps.pop() } else { redo_steps.pop() }) else return
  other = @report.patched(step.patch)
  way_back = Frozen.of(Step { patch: other.patch_to(@report), caret: @caret })
  if is_undo { redo_steps.push(way_back) } else { undo_steps.push(way_back) }
  @switch_to(other, undo_steps, redo_steps, :other)
  @caret = step.caret
}

// Makes a change that leaves the characters where they are. If it fails, nothing changes. The
// screen's code calls `App.change_report` instead.
pub fn Editor.revise<E>(edit self, change: fn(edit Report) fails E) {
  claim if fails { identical(self, old self) }

  // What's typed next reaches nobody new, even if its bidder has just been removed.
  claim if old @caret.choice is some(before) {
    @caret.choice is some(now) and is_within(now, before)
  } else {
    @caret.choice is none
  }

  var changed = copy @report.value
  change(edit changed)
  @commit(changed)
  if not is_known(@report.bidders, @caret.choice else :public) { @caret.choice = :panel }
  if not is_known(@report.bidders, @caret.deleted) { @caret.deleted = :panel }
}

// Puts text that already has its marks in place of `span`, and leaves the cursor after it.
fn Editor.write(edit self, span: Span, incoming: [Cell], kind: EditKind) {
  claim replaces(old @report.cells, @report.cells, span, incoming.size)
  claim every i, cell in incoming { @report.cells[span.start + i] == cell }
  claim @clipboard == old @clipboard
  claim @caret == Caret {
    ..old @caret,
    cursor: span.start + incoming.size,
    anchor: span.start + incoming.size,
  }

  @commit(@report.replaced(span, incoming), kind)
  @caret.cursor = span.start + incoming.size
  @caret.anchor = @caret.cursor
}

// Returns the audience that the next typed character will have.
pub fn Editor.next_audience(self) -> Audience {
  spec cells = @report.cells
  spec span = @selection()
  claim is_within(result, @caret.deleted)
  claim is_within(result, @caret.choice else :public)

  // With no choice, it's for just those who could read what was deleted, what it replaces and the
  // character on either side.
  claim if @caret.choice is none {
    every reader: Reader {
      reader.can_read(result)
        == (reader.can_read(@caret.deleted)
          and every i in max(span.start - 1, 0)..min(span.end + 1, cells.size) {
            reader.can_read(cells[i].audience)
          })
    }
  }

  // No choice opens a hole in a restricted passage.
  claim if 0 < span.start and span.end < cells.size {
    left = cells[span.start - 1].audience
    right = cells[span.end].audience
    left is :public or right is :public or is_within(result, left) or is_within(result, right)
  }

  stricter(@caret.deleted, typing_audience(@report.cells, @selection(), @caret.choice))
}

// Text from the keyboard or from the terminal's paste.
pub fn Editor.type_text(edit self, typed: Str) {
  spec span = (old self).selection()
  spec chars = cleaned(typed).char_list()

  // Each character gets the mark that the screen had promised.
  claim if chars.size == 0 {
    identical(self, old self)
  } else {
    replaces(old @report.cells, @report.cells, span, chars.size) and every i, char in chars {
      @report.cells[span.start + i] == Cell { char, audience: (old self).next_audience() }
    }
  }

  text = cleaned(typed)
  if text.is_empty() { return }
  is_letter = text.char_count() == 1 and not text.is_blank()
  @write(@selection(), marked(text, @next_audience()), if is_letter { :typing } else { :other })
}

// Every kind of line break becomes LF, and other control characters are dropped.
pub fn cleaned(typed: Str) -> Text {
  var text = ""
  for char in typed.replace("\r\n", "\n").chars {
    match char {
      '\n' | '\r' | '\u{b}' | '\u{c}' | '\u{85}' | '\u{2028}' | '\u{2029}' => text.push('\n')
      '\t' => text.push('\t')
      '\u{0}'..='\u{1f}' | '\u{7f}'..='\u{9f}' => {}
      else => text.push_char(char)
    }
  }

  text
}

// Deletes the selection, or if there's none, the text between the cursor and `toward`.
pub fn Editor.delete(edit self, toward: Size) {
  require toward <= @report.cells.size
  spec selected = (old self).selection()
  spec gone = if selected.is_empty() { Span.between(old @caret.cursor, toward) } else { selected }
  claim gone.is_empty() and identical(self, old self)
    or replaces(old @report.cells, @report.cells, gone, 0)
  claim @clipboard == old @clipboard

  // What's typed next is hidden from anyone who couldn't read what has gone.
  claim every i in gone.start..gone.end {
    is_within(@caret.deleted, (old @report.cells)[i].audience)
  }

  span = if @selection().is_empty() { Span.between(@caret.cursor, toward) } else { @selection() }
  if span.is_empty() { return }
  deleted = stricter(@caret.deleted, strictest(@report.cells[span.start..span.end]))
  @write(span, [], :deleting)

  // A choice to type in public was for the place as it was. One that restricts is still wanted.
  choice = if @caret.choice is some(:public) { none } else { @caret.choice }
  @caret = Caret { ..@caret, choice, deleted }
}

pub fn Editor.copy_selection(edit self) {
  claim identical(@report, old @report) and @caret == old @caret
  claim if @selection().is_empty() {
    @clipboard == old @clipboard
  } else {
    @clipboard.value == @selected()
  }

  if not @selection().is_empty() { @clipboard = Frozen.of(copy @selected()) }
}

pub fn Editor.cut(edit self) {
  spec gone = (old self).selection()
  claim if gone.is_empty() {
    @report.cells == old @report.cells and @clipboard == old @clipboard
  } else {
    replaces(old @report.cells, @report.cells, gone, 0)
      and @clipboard.value == (old self).selected()
      and every cell in @clipboard.value { is_within(@caret.deleted, cell.audience) }
  }

  @copy_selection()
  @delete(@caret.cursor)
}

// The text keeps its marks. Any for a bidder who has since been removed become panel only.
// Returns the new marks of whatever has lost a reader.
pub fn Editor.paste(edit self) -> List<Audience> {
  spec before = old @report.cells
  spec span = (old self).selection()
  claim @clipboard == old @clipboard
  claim if @clipboard.is_empty() {
    identical(self, old self)
  } else {
    replaces(old @report.cells, @report.cells, span, @clipboard.size)
      and every i, copied in @clipboard.value {
        pasted = @report.cells[span.start + i]
        pasted.char == copied.char and is_within(pasted.audience, copied.audience)
      }
  }

  // A bidder's text is still that bidder's, unless it's put inside another passage, over a
  // selection or under a chosen mark. Any other text is also restricted as typing there would be.
  spec is_plain_paste = span.is_empty()
    and old @caret.choice is none
    and not (0 < span.start < before.size
      and before[span.start].audience is not :public
      and before[span.start - 1].audience == before[span.start].audience)
  claim every i, copied in @clipboard.value {
    @report.cells[span.start + i].audience
      == if not is_known(@report.bidders, copied.audience) {
        :panel
      } else if copied.audience is :bidder(_) and is_plain_paste {
        copied.audience
      } else {
        stricter(copied.audience, typing_audience(before, span, old @caret.choice))
      }
  }

  // Nothing loses a reader without its new mark being returned, and no other mark is.
  claim every i, copied in @clipboard.value {
    now = @report.cells[span.start + i].audience
    now == copied.audience or result.has(now)
  }

  claim every mark in result {
    any i, copied in @clipboard.value {
      mark == @report.cells[span.start + i].audience and mark != copied.audience
    }
  }

  if @clipboard.is_empty() { return [] }
  incoming = @clipboard.map(cell => {
    if is_known(@report.bidders, cell.audience) { cell } else { Cell { ..cell, audience: :panel } }
  })

  place = @selection()
  @write(place, as_pasted(@report.cells, place, @caret.choice, incoming), :other)

  var new_marks = List<Audience>()
  for at, copied in @clipboard.value {
    now = @report.cells[place.start + at].audience
    if now != copied.audience { new_marks.push_unique(now) }
  }

  new_marks
}

// Marks the selection, or if there's none, what's typed next. Returns false, and does neither, if
// that would open a hole in a restricted passage.
pub fn Editor.mark(edit self, audience: Audience) -> Bool {
  spec selected = (old self).selection()
  claim result or identical(self, old self)
  claim @report.cells.size == old @report.cells.size
  claim every i, cell in old @report.cells {
    @report.cells[i]
      == if selected.start <= i < selected.end { Cell { ..cell, audience } } else { cell }
  }

  claim if result and selected.is_empty() and @caret.cursor <= @report.cells.size {
    @next_audience() == audience
  }

  span = @selection()
  if span.is_empty() {
    if not may_choose(@report.cells, span.start, audience) { return false }
    @caret = Caret { ..@caret, choice: audience, deleted: :public }

    // Undoing what's typed next mustn't reach back past this choice.
    @last_edit = :other
  } else {
    @revise(changed => changed.mark(span, audience))
    @move_to(@caret.cursor)
  }

  true
}

// The screen that shows the report as one reader will get it. Nothing can be edited here.
import extra/term_ui as ui
import extra/tui { Event, Frame, Style }
import ./app { App }
import ./flag_order { in_turn }
import ./flags { open_count }
import ./labels { alarm, audience_style, muted, reader_name }
import ./layout { row_near, rows_from }
import ./menus { all_audiences }
import ./page { Area, draw_glyph }
import ./preview { Preview }
import ./typing { rows_moved_by }
import ./widgets { hints, reader_bar, show_notice, title_bar }

pub fn screen(edit app: App, shown: Preview) {
  name = reader_name(app.editor.report, shown.reader)
  title_bar(app, "Reading as: ", name, audience_style(shown.reader.own_audience()))
  reader_bar(app.editor)
  ui.separator()
  ui.with_size((columns, rows) => {
    area = Area.of(columns, rows)

    // The screen stays full, even where the copy is shorter than the report.
    last_top = row_near(shown.text, shown.text.size, area.width, 1 - area.height).start
    fitted = Preview { ..shown, top: min(shown.top, last_top) }
    ui.on_event(event => handle(edit app, fitted, event, area))
    ui.canvas((edit frame) => draw(edit frame, fitted, area))
  })

  ui.separator()
  count = open_count(app.editor.flags, shown.reader)
  if app.notice is some(notice) {
    show_notice(notice)
  } else if app.editor.waiting.has(shown.reader) {
    ui.text(
      " Held back: its table needs a winner. Name one in the score sheet, with Ctrl-L. ",
      style: alarm,
    )
  } else if count == 0 {
    ui.label("No flags are open for this reader.")
  } else {
    ui.label(
      " {count.with_noun("flag is", "flags are")} open for this reader. ",
      style: alarm,
      width: :fit,
    )
  }

  hints([
    ("←→", "Other readers"),
    ("↑↓", "Scroll"),
    ("^N", "Go to the first flag"),
    ("Esc", "Back to editing"),
  ])
}

fn handle(edit app: App, shown: Preview, event: Event, area: Area) -> Bool {
  :key(key, mods) = event else return false
  if rows_moved_by(key, area) is some(rows) {
    app.mode =
      :previewing(Preview { ..shown, top: row_near(shown.text, shown.top, area.width, rows).start })
    return true
  }

  match (key, mods) {
    (:home, _) => app.mode = :previewing(Preview { ..shown, top: 0 })
    (:end, _) => app.mode = :previewing(Preview { ..shown, top: shown.text.size })
    (:right, _) | (:tab, :plain) => switch_reader(edit app, shown, 1)
    (:left, _) | (:tab, :shift) => switch_reader(edit app, shown, -1)
    (:escape, _) | (:char('r'), :ctrl) => app.mode = :editing
    (:char('n'), :ctrl) => {
      all = app.editor.flags
      first = in_turn(all).first_where(at => all[at].open.has(shown.reader)) else return true
      app.jump_to_flag(first)
    }
    else => return false
  }

  true
}

fn switch_reader(edit app: App, shown: Preview, step: Int) {
  readers = all_audiences(app.editor.report).map(audience => audience.reader())
  at = readers.find(shown.reader) else panic("bidders can't change during a preview")
  next = readers[(at + step).floor_mod(readers.size)]
  app.mode = :previewing(Preview.new(app.editor.report, next, shown.place()))
}

// The text has none of the editor's colors, apart from the flags that are open for this reader.
fn draw(edit frame: Frame, shown: Preview, area: Area) {
  for y, row in rows_from(shown.text, shown.top, area.width, area.height) {
    frame.put(area.margin - 2, y, "│", muted)
    sources = row.glyphs.filter_map(glyph => shown.sources[glyph.span.start])
    in_row = if sources.is_empty() {
      []
    } else {
      shown.flagged.filter(
        span => span.start <= sources[sources.size - 1] and sources[0] < span.end
      )
    }

    if not in_row.is_empty() { frame.put(area.margin - 2, y, "!", alarm) }
    for glyph in row.glyphs {
      is_flagged = shown.sources[glyph.span.start] is some(at)
        and in_row.any(span => span.start <= at < span.end)
      style = if is_flagged { Style { ..alarm, underline: true } } else { Style {} }
      draw_glyph(edit frame, shown.text, glyph, area.margin, y, style)
    }
  }
}

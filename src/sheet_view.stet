// The score sheet's screen, with a row for each criterion and a column for each bidder.
import extra/term_ui as ui
import extra/tui { Event, Style }
import ./app { App }
import ./labels { audience_style, muted }
import ./report { Report }
import ./scores { Criterion, score_text }
import ./sheet { weight_of }
import ./sheet_edits
import ./widgets { hints, reader_bar, show_notice, title_bar }

const figure_width = 6
const min_name_width = 16

// There's room for "excluded". A longer name is cut, but is given in full below the sheet.
const min_bidder_width = 8
const max_bidder_width = 12

// A name can be of any length, and mustn't push the sheet off the screen.
const max_caption_rows = 2

const bold = Style { bold: true }

// The bidders from `first` up to `end` are on the screen.
data Columns { first: Size, end: Size, name_width: Size, bidder_width: Size }

// Bidders who don't all fit are shown a screenful at a time.
fn columns_for(report: Report, chosen: Size, width: Size) -> Columns {
  widest = report.bidders.map(bidder => tui.display_width(bidder.name.text)).max() else 0
  bidder_width = widest.clamp(min_bidder_width, max_bidder_width)

  // The margins and the scroll bar take three columns.
  room = width - 3 - 2 * (figure_width + 2)
  count = max((room - min_name_width) / (bidder_width + 2), 1)
  first = chosen - chosen % count
  longest = report.sheet.criteria.map(criterion => tui.display_width(criterion.name)).max() else 0
  spare = room - min(count, report.bidders.size) * (bidder_width + 2)
  name_width = min(max(longest, min_name_width), max(spare, 1))
  Columns { first, end: min(first + count, report.bidders.size), name_width, bidder_width }
}

pub fn open(edit app: App) {
  app.open(:sheet)
  (app.sheet_row, app.sheet_column) = (0, 0)
}

pub fn screen(edit app: App) {
  title_bar(app, "", "Score sheet", Style {})
  reader_bar(app.editor)
  ui.separator()
  ui.on_event(event => handle(edit app, event))
  ui.with_size(
    (width, _) => grid(edit app, columns_for(app.editor.report, app.sheet_column, width))
  )
  ui.separator()
  caption(app)
  if app.notice is some(notice) { show_notice(notice) } else { ui.label("") }
  hints([
    ("Enter", "Score"),
    ("x", "Exclude or put back"),
    ("w", "Name the winner"),
    ("Esc", "Close"),
  ])
  hints([("a", "Add a criterion"), ("c", "Change it"), ("d", "Remove it")])
}

fn grid(edit app: App, columns: Columns) {
  report = app.editor.report
  sheet = report.sheet
  row(columns, ["Criterion", "Weight", "Out of"], bold, at => {
    bidder = report.bidders[at]
    (
      bidder.name.text,
      Style { ..audience_style(:bidder(bidder.id)), underline: at == app.sheet_column },
    )
  })

  if sheet.criteria.is_empty() {
    ui.text(" There are no criteria yet. Press a to add one.", style: muted)
  } else {
    app.sheet_row = ui.list("criteria", sheet.criteria.size, app.sheet_row, height: :fit, index => {
      Criterion { name, weight, top } = sheet.criteria[index]
      row(columns, [name, "{weight}%", "{top}"], Style {}, at => {
        score = score_text(sheet.tenders[at].scores[index])
        is_chosen = index == app.sheet_row and at == app.sheet_column
        if is_chosen { ("[{score}]", bold) } else { (score, Style {}) }
      })
    })
  }

  weights = weight_of(sheet.criteria)
  row(columns, ["Total", "{weights}%", "{weights}"], bold, at => (sheet.total(at).text(), bold))
  row(columns, ["", "", ""], bold, at => {
    standing = if sheet.tenders[at].is_excluded {
      "excluded"
    } else if sheet.winner == at {
      "winner"
    } else {
      ""
    }

    (Text(standing), bold)
  })
}

fn row(columns: Columns, heads: [Text], style: Style, cell: fn(Size) -> (Text, Style)) {
  ui.row(gap: 2, padding: (1, 0), () => {
    for at, head in heads {
      ui.label(
        head,
        style: style,
        width: :fixed(if at == 0 { columns.name_width } else { figure_width }),
      )
    }

    for at in columns.first..columns.end {
      (text, cell_style) = cell(at)
      ui.label(text, style: cell_style, width: :fixed(columns.bidder_width))
    }
  })
}

// Says whose the chosen score is, and what it's for.
fn caption(app: App) {
  report = app.editor.report
  if report.bidders.get(app.sheet_column) is some(bidder) {
    caption_line("Bidder {app.sheet_column + 1} of {report.bidders.size}: {bidder.name.text}")
  }

  criteria = report.sheet.criteria
  if criteria.get(app.sheet_row) is some(criterion) {
    caption_line("Criterion {app.sheet_row + 1} of {criteria.size}: {criterion.name}")
  }
}

fn caption_line(text: Str) {
  ui.column(height: :at_most(max_caption_rows), () => ui.text(text))
}

fn handle(edit app: App, event: Event) -> Bool {
  :key(key, :plain) = event else return false
  match key {
    :escape => app.mode = :editing
    :left => app.sheet_column = max(app.sheet_column - 1, 0)
    :right => if app.sheet_column + 1 < app.editor.report.bidders.size { app.sheet_column += 1 }
    else => return sheet_edits.handle(edit app, key)
  }

  true
}

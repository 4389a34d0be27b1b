// The words and the colors that stand for each audience, and names as a message has them.
import unicode
import extra/tui { Style }
import ./audience { Audience, Reader }
import ./report { Report }

pub const muted = Style { dim: true }
pub const alarm = Style { color: :numbered(231), background: :numbered(160), bold: true }

// Pale colors, none of them near the red of a flag.
const bidder_colors: [u8; 6] = [153, 157, 222, 183, 123, 229]

// A name can be of any length, and a pasted list can have hundreds of terms. A message that has
// them mustn't push the report off the screen.
const max_columns_in_message = 160

pub fn shortened(text: Str) -> Text { unicode.truncate(text, max_columns_in_message) }

pub fn audience_name(report: Report, audience: Audience) -> Text {
  match audience {
    :public => "Public"
    :panel => "Panel only"
    :bidder(id) => report.bidder(id).name.text
  }
}

pub fn reader_name(report: Report, reader: Reader) -> Text {
  if reader is :panel { "Panel" } else { audience_name(report, reader.own_audience()) }
}

// Restricted text is in italics too, for a terminal that has no color.
pub fn audience_style(audience: Audience) -> Style {
  shade: u8 = match audience {
    :public => return Style {}
    :panel => 250
    :bidder(id) => bidder_colors[Int(u32(id)) % bidder_colors.size]
  }

  Style { color: :numbered(16), background: :numbered(shade), italic: true }
}

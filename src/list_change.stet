// Puts into words what an undo or a redo has done to the bidders and their terms.
import unicode
import ./report { Bidder }

// A pasted list can have hundreds of terms, and the message mustn't push the report off the screen.
const max_quoted_columns = 160

// Returns none if both have the same bidders, names and terms.
pub fn describe(before: [Bidder], after: [Bidder]) -> Text? {
  sentences = renames(before, after)
    + extras(before, after, "no longer listed")
    + extras(after, before, "listed again")
  if sentences.is_empty() { none } else { sentences.join(" ") }
}

fn renames(before: [Bidder], after: [Bidder]) -> List<Text> {
  before.filter_map(was => {
    now = try after.first_where(other => other.id == was.id)
    if now.name == was.name { return none }
    "{quoted(was.name.text)} is renamed {quoted(now.name.text)}."
  })
}

// Says that the bidders and terms which `others` lacks are in this state.
fn extras(bidders: [Bidder], others: [Bidder], state: Str) -> List<Text> {
  var sentences = List<Text>(), terms = List<Text>()
  for bidder in bidders {
    if others.first_where(other => other.id == bidder.id) is some(twin) {
      kept = twin.listed()
      terms += bidder.listed().filter(term => not kept.has(term)).map(term => term.text)
    } else {
      sentences.push("{quoted(bidder.name.text)} is {state} as a bidder.")
      terms += bidder.terms.map(term => term.text)
    }
  }

  match terms {
    [] => {}
    [term] => sentences.push("{quoted(term)} is {state}.")
    else => sentences.push("{terms.size} terms are {state}: {quoted(terms.join("; "))}")
  }

  sentences
}

pub fn quoted(text: Str) -> Text { unicode.truncate(text, max_quoted_columns) }

// Puts into words what an undo or a redo has done to the bidders and their terms.
import ./labels { shortened }
import ./report { Bidder }

// Returns none if both have the same bidders, names and terms.
pub fn describe(before: [Bidder], after: [Bidder]) -> Text? {
  sentences = renames(before, after)
    + extras(before, after, "no longer listed")
    + extras(after, before, "listed again")
  if sentences.is_empty() { none } else { sentences.join(" ") }
}

fn renames(before: [Bidder], after: [Bidder]) -> List<Text> {
  before.filter_map(was => {
    now = try after.first_where(other => other.id == was.id)
    if now.name == was.name { return none }
    "{shortened(was.name.text)} is renamed {shortened(now.name.text)}."
  })
}

// Says that the bidders and terms which `others` lacks are in this state.
fn extras(bidders: [Bidder], others: [Bidder], state: Str) -> List<Text> {
  var sentences = List<Text>(), terms = List<Text>()
  for bidder in bidders {
    if others.first_where(other => other.id == bidder.id) is some(twin) {
      kept = twin.listed()
      terms += bidder.listed().filter(term => not kept.has(term)).map(term => term.text)
    } else {
      sentences.push("{shortened(bidder.name.text)} is {state} as a bidder.")
      terms += bidder.terms.map(term => term.text)
    }
  }

  match terms {
    [] => {}
    [term] => sentences.push("{shortened(term)} is {state}.")
    else => sentences.push("{terms.size} terms are {state}: {shortened(terms.join("; "))}")
  }

  sentences
}

// The only way that a copy leaves the program.
import io
import unicode
import ./audience { Reader }
import ./flags { covers, exposures, seen_by, still_covers }
import ./redact { copy_text }
import ./report { Bidder, Report }
import ./terms { letters_of }

// Copies are written here first, so that an export that's cut short can't pass for a whole one.
const unfinished = ".unfinished"

// Returns false while a bidder's copy shows another bidder's term without an exception.
pub fn is_clear(report: Report, bidder: Bidder) -> Bool {
  spec who = Reader.bidder(bidder.id)
  spec allowed = Set.of(report.exceptions.keys())
  claim if result {
    covers(allowed, report.bidders, letters_of(report.cells), who)
      and covers(allowed, report.bidders, seen_by(letters_of(report.cells), who), who)
  }

  letters = letters_of(report.cells)
  found = exposures(report.bidders, letters, :bidder(bidder.id))
  if found.any(exposure => not report.exceptions.has(exposure)) { return false }
  proof still_covers(found, allowed, report.bidders, letters, who)
  proof still_covers(found, allowed, report.bidders, seen_by(letters, who), who)
  true
}

// A copy is named after its bidder alone. A number could give away a ranking.
pub fn file_name(bidder: Bidder) -> Text {
  var words = ""
  for char in unicode.nfc(bidder.name.text).chars {
    is_kept =
      char is not ' ' and unicode.is_printable(char) and not unicode.is_punctuation_or_symbol(char)
    words.push_char(if is_kept { char } else { ' ' })
  }

  "{words.words().list().join("-")}.txt"
}

// `folder` is the new folder's name, or none if there was no copy to put in it. The lists have
// bidders' names.
pub data Outcome { folder: Text?, exported: List<Text>, held_back: List<Text> }

// Writes each copy that's clear into a new folder inside `parent`. Earlier exports may have been
// sent already, so they're never changed, and a stale copy never sits among fresh ones.
pub fn export_copies(report: Report, parent: Path) -> Outcome {
  claim never uses files except [
    save_copy,
    io.make_folders,
    io.lock,
    io.remove_tree,
    io.list_names,
    io.rename_new,
  ]

  clear = report.bidders.filter(bidder => is_clear(report, bidder))
  exported = clear.map(bidder => bidder.name.text)
  held_back = report.bidders.filter(bidder => not clear.has(bidder)).map(bidder => bidder.name.text)
  if clear.is_empty() { return Outcome { folder: none, exported, held_back } }

  io.make_folders(parent)
  _lock = io.lock("{parent}/", 5s)
  draft: Path = "{parent}/{unfinished}"
  io.remove_tree(draft)
  io.make_folders(draft)
  for bidder in clear { save_copy(report, bidder, draft) }

  folder = next_name(io.list_names(parent), "export-", "")
  io.rename_new(draft, "{parent}/{folder}")
  Outcome { folder, exported, held_back }
}

fn save_copy(report: Report, bidder: Bidder, folder: Path) {
  proved require is_clear(report, bidder)
  claim before io.save_new(_, contents, _) {
    contents == copy_text(report.cells, :bidder(bidder.id)).bytes
  }

  claim never uses files except [io.save_new]

  io.save_new("{folder}/{file_name(bidder)}", copy_text(report.cells, :bidder(bidder.id)))
}

// Returns a name whose number is above all those in use, so that the highest is always the latest.
pub fn next_name(names: [Text], prefix: Str, suffix: Str) -> Text {
  numbers =
    names.filter_map(name => (try (try name.strip_prefix(prefix)).strip_suffix(suffix)).to_u64())
  "{prefix}{i128(numbers.max() else 0) + 1}{suffix}"
}

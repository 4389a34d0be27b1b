// The only way that a copy leaves the program.
import codec
import io
import sha256
import unicode
import ./audience { Reader }
import ./copies { awaits_award, copy_for, filled_for, in_report }
import ./exposure { Exposure }
import ./flags {
  covers, covers_what_is_written, covers_written, exposures, flags_of, is_match, seen_by,
}
import ./report { Bidder, Report }
import ./score_lines { Filled }
import ./terms { letters_of, seen_outlines }

// Copies are written here first, so that an export that's cut short can't pass for a whole one.
const unfinished = ".unfinished"

// The longest name that common file systems allow.
const max_name_bytes = 255

// Returns false while a bidder's copy waits for a winner, or shows another bidder's term without an
// exception.
pub fn is_clear(report: Report, bidder: Bidder) -> Bool {
  spec who = Reader.bidder(bidder.id)
  claim if result { not awaits_award(report, who) }
  claim awaits_award(report, who) or result == shows_no_term(report, filled_for(report, who), who)

  reader = Reader.bidder(bidder.id)
  not awaits_award(report, reader) and shows_no_term(report, filled_for(report, reader), reader)
}

fn shows_no_term(report: Report, filled: Filled, who: Reader) -> Bool {
  spec whole = letters_of(filled.cells)
  spec seen = seen_by(whole, who)
  claim if result {
    any allowed: Set<Exposure> {
      (every exposure in allowed { report.exceptions.has(in_report(exposure, filled.slots)) })
        and covers(allowed, report.bidders, whole, who)
        and covers(allowed, report.bidders, seen, who)
        // The same rule in the characters of the report and its tables.
        and covers_written(allowed, report.bidders, filled.cells, who)
    }
  } else {
    any exposure: Exposure {
      not report.exceptions.has(in_report(exposure, filled.slots))
        and (is_match(exposure, report.bidders, whole, who)
          or is_match(exposure, report.bidders, seen, who))
    }
  }

  letters = letters_of(filled.cells)
  found = exposures(report.bidders, letters, who)
  if found.keys().first_where(each => not report.exceptions.has(in_report(each, filled.slots)))
      is some(open) {
    prove is_match(open, report.bidders, whole, who) or is_match(open, report.bidders, seen, who)
    return false
  }

  // All that either search found has an exception.
  prove every exposure in found { report.exceptions.has(in_report(exposure, filled.slots)) }
  proof seen_outlines(filled.cells, 0, filled.cells.size, who)
  proof covers_what_is_written(
    found,
    report.bidders,
    filled.cells,
    letters,
    seen_by(letters, who),
    who,
  )
  true
}

// Numbering makes no difference to the flags, or to which copies are held back.
pub proof fn numbering_holds_nothing_back(one: Report, other: Report, bidder: Bidder) {
  require one.cells == other.cells and one.bidders == other.bidders and one.sheet == other.sheet
  require identical(one.exceptions, other.exceptions) and one.bidders.has(bidder)
  claim is_clear(one, bidder) == is_clear(other, bidder)
  claim flags_of(one) == flags_of(other)
}

// A copy is named after its bidder alone. A number could give away a ranking. The name keeps all
// that tells one bidder from another, so no two copies need the same file.
pub fn file_name(bidder: Bidder) -> Text {
  // "Unit 1.00" isn't the same bidder as "Unit 1 00", so that point has to stay.
  name = bidder.name.text
  ending = if name.ends_with(".00") { ".00.txt" } else { ".txt" }
  var words = ""
  for char in unicode.nfc(name.trim_suffix(".00")).chars {
    is_kept =
      char is not ' ' and unicode.is_printable(char) and not unicode.is_punctuation_or_symbol(char)
    words.push_char(if is_kept { char } else { ' ' })
  }

  stem = words.words().list().join("-")
  if stem.size + ending.size <= max_name_bytes { return stem + ending }

  // A hash stands in for the part that doesn't fit.
  short_ending = "~{codec.hex(sha256.sha256(name)[..8])}.txt"
  "{stem.first_bytes(max_name_bytes - short_ending.size)}{short_ending}"
}

// `folder` is the new folder's name, or none if there was no copy to put in it. The lists have
// bidders' names.
pub data Outcome { folder: Text?, exported: List<Text>, held_back: List<Text> }

// Writes each copy that's clear into a new folder inside `parent`. Earlier exports may have been
// sent already, so they're never changed, and a stale copy never sits among fresh ones.
pub fn export_copies(report: Report, parent: Path) -> Outcome {
  claim never uses files except [
    save_copy,
    io.make_folders,
    io.lock,
    io.remove_tree,
    io.list_names,
    io.rename_new,
  ]

  // A folder appears only once it has the copy of every bidder who's clear, and no other.
  claim before save_copy(source, bidder, _) {
    identical(source, report) and report.bidders.has(bidder)
  }

  claim before io.rename_new(from, _, _) {
    every bidder in report.bidders {
      if is_clear(report, bidder) {
        any save_copy(_, saved, into) returned _ { saved == bidder and into.bytes == from.bytes }
      }
    }
  }

  claim if succeeds and report.bidders.any(bidder => is_clear(report, bidder)) {
    io.rename_new returned _
  }

  clear = report.bidders.filter(bidder => is_clear(report, bidder))
  exported = clear.map(bidder => bidder.name.text)
  held_back = report.bidders.filter(bidder => not clear.has(bidder)).map(bidder => bidder.name.text)
  if clear.is_empty() { return Outcome { folder: none, exported, held_back } }

  io.make_folders(parent)
  _lock = io.lock("{parent}/", 5s)
  draft: Path = "{parent}/{unfinished}"
  io.remove_tree(draft)
  io.make_folders(draft)
  for bidder in clear { save_copy(report, bidder, draft) }

  folder = next_name(io.list_names(parent), "export-", "")
  io.rename_new(draft, "{parent}/{folder}")
  Outcome { folder, exported, held_back }
}

fn save_copy(report: Report, bidder: Bidder, folder: Path) {
  proved require is_clear(report, bidder)
  claim before io.save_new(path, contents, _) {
    path.bytes == file_of(bidder, folder).bytes
      and contents == copy_for(report, :bidder(bidder.id)).bytes
  }

  claim if succeeds { io.save_new returned _ }
  claim never uses files except [io.save_new]

  io.save_new(file_of(bidder, folder), copy_for(report, :bidder(bidder.id)))
}

fn file_of(bidder: Bidder, folder: Path) -> Path { "{folder}/{file_name(bidder)}" }

// Returns a name whose number is above all those in use, so that the highest is always the latest.
pub fn next_name(names: [Text], prefix: Str, suffix: Str) -> Text {
  numbers =
    names.filter_map(name => (try (try name.strip_prefix(prefix)).strip_suffix(suffix)).to_u64())
  "{prefix}{i128(numbers.max() else 0) + 1}{suffix}"
}

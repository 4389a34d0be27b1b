// The list of bidders and their terms, and every change to it.
part of report

// `terms` are the firm's other names, and its confidential figures.
pub data Bidder { id: BidderId, name: Term, terms: List<Term> }

// A firm's name counts as a listed term too.
pub fn Bidder.listed(self) -> List<Term> { [@name] + @terms }

pub fn is_known(bidders: [Bidder], audience: Audience) -> Bool {
  if audience is :bidder(id) { bidders.any(bidder => bidder.id == id) } else { true }
}

pub fn Report.bidder(self, id: BidderId) -> read Bidder {
  @bidders.first_where(bidder => bidder.id == id) else panic("an id in use is a bidder's")
}

pub fn Report.add_bidder(edit self, typed_name: Str) -> BidderId {
  claim @cells == old @cells
  claim every exposure, _ in old @exceptions {
    @exceptions.has(exposure) or is_outdated(exposure, old self, @sheet, @bidders)
  }

  claim if Term.of(typed_name) is some(name)
      and every other in old @bidders { other.name.key != name.key } {
    succeeds and @bidders == old @bidders + [Bidder { id: result, name, terms: [] }]
  } else {
    fails
  }

  // A new bidder starts with only the public text.
  claim if succeeds {
    every cell in @cells {
      Reader.bidder(result).can_read(cell.audience) == (cell.audience is :public)
    }
  }

  // The others keep their scores, and none of them becomes the winner.
  claim @sheet.tenders[..old @bidders.size] == old @sheet.tenders
  claim @sheet.winner is none or @sheet.winner == old @sheet.winner

  name = Term.of(typed_name) else fail Refusal.no_letters
  if @bidders.any(other => other.name.key == name.key) { fail Refusal.name_taken }
  before = copy self
  id = BidderId(@next_id)
  @next_id += 1
  @bidders.push(Bidder { id, name, terms: [] })
  @sheet.add_tender()
  @drop_outdated(before)
  id
}

// The old name stays on the firm's list, since the text may still use it.
pub fn Report.rename_bidder(edit self, index: Size, typed_name: Str) {
  require index < @bidders.size
  spec was = (old @bidders)[index]
  claim @cells == old @cells

  // No passage changes hands, and no term stops being flagged.
  claim @bidders.size == old @bidders.size and @bidders[index].id == was.id
  claim every i, other in old @bidders { i == index or @bidders[i] == other }
  claim every term in [was.name] + was.terms {
    repeats(term, @bidders[index].name) or @bidders[index].terms.has(term)
  }

  name = Term.of(typed_name) else fail Refusal.no_letters
  id = @bidders[index].id
  if @bidders.any(other => other.id != id and other.name.key == name.key) {
    fail Refusal.name_taken
  }

  terms = @bidders[index].listed().filter(term => not repeats(term, name))
  @bidders[index] = Bidder { id, name, terms }
  drop_unlisted(edit @exceptions, @bidders)
}

// What was marked for this bidder becomes panel only, and its scores go.
pub fn Report.remove_bidder(edit self, index: Size) {
  require index < @bidders.size
  spec gone = Reader.bidder((old @bidders)[index].id)

  claim @bidders == (old @bidders).filter(bidder => gone != :bidder(bidder.id))

  // Every other reader can read just what they could before.
  claim @cells.size == old @cells.size
  claim every i, cell in old @cells {
    @cells[i].char == cell.char and every reader: Reader {
      reader == gone or reader.can_read(@cells[i].audience) == reader.can_read(cell.audience)
    }
  }

  // The others keep their own scores, and the award passes to nobody.
  claim @bidders == (old @bidders)[..index] + (old @bidders)[index + 1..]
  claim @sheet.tenders == (old @sheet.tenders)[..index] + (old @sheet.tenders)[index + 1..]
  claim if @sheet.winner is some(now) {
    old @sheet.winner is some(was) and @bidders[now] == (old @bidders)[was]
  }

  before = copy self
  id = @bidders[index].id
  @cells = @cells.map(cell => {
    if cell.audience == :bidder(id) { Cell { ..cell, audience: :panel } } else { cell }
  })

  @bidders.remove(index)
  @sheet.remove_tender(index)
  drop_unlisted(edit @exceptions, @bidders)
  @drop_outdated(before)
}

pub fn Report.add_term(edit self, index: Size, typed: Str) {
  require index < @bidders.size
  spec bidder = (old @bidders)[index]
  claim @cells == old @cells and identical(@exceptions, old @exceptions)
  claim if Term.of(typed) is some(term)
      and every other in [bidder.name] + bidder.terms { not repeats(term, other) } {
    succeeds
      and @bidders.size == old @bidders.size
      and @bidders[index].terms == bidder.terms + [term]
      and @bidders[index].id == bidder.id
      and @bidders[index].name == bidder.name
      and every i, other in old @bidders { i == index or @bidders[i] == other }
  } else {
    fails
  }

  term = Term.of(typed) else fail Refusal.no_letters
  if @bidders[index].listed().any(other => repeats(term, other)) { fail Refusal.already_listed }
  @bidders[index].terms.push(term)
}

pub fn Report.remove_term(edit self, index: Size, term_index: Size) {
  require index < @bidders.size and term_index < @bidders[index].terms.size
  spec was = (old @bidders)[index]
  claim @cells == old @cells

  // Every other term stays listed.
  claim @bidders.size == old @bidders.size
  claim @bidders[index]
    == Bidder { ..was, terms: was.terms[..term_index] + was.terms[term_index + 1..] }
  claim every i, other in old @bidders { i == index or @bidders[i] == other }

  @bidders[index].terms.remove(term_index)
  drop_unlisted(edit @exceptions, @bidders)
}

pub spec fn are_distinct(bidders: [Bidder]) -> Bool {
  every i, one in bidders {
    every j, other in bidders {
      i == j or (one.id != other.id and one.name.key != other.name.key)
    }
  }
}

pub spec fn lists_each_once(bidder: Bidder) -> Bool {
  every i, one in bidder.terms {
    not repeats(one, bidder.name) and every j in 0..i { not repeats(one, bidder.terms[j]) }
  }
}

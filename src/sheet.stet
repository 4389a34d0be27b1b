// The score sheet and the award. It knows a bidder only by its position in the report's list.
import ./scores { BadEntry, Criterion, Points, Score, Tender, total }

// Why an award would be refused. The numbers are positions, apart from the weights' sum.
pub type Obstacle = excluded | weights(Int) | blank(bidder: Size, criterion: Size) | beaten_by(Size)

pub type Sheet {
  pub readonly criteria: List<Criterion> = [],
  pub readonly tenders: List<Tender> = [],
  pub readonly winner: Size? = none,
}
  claim every tender in @tenders { fits(tender, @criteria) }
  // An award never outlasts the scores that it was made on.
  claim if @winner is some(winner) { may_win(@criteria, @tenders, winner) }
  // Nothing but an award names a winner, and no change ends one that would still be accepted.
  claim every pub method except [award, remove_tender] {
    @winner
      == if old @winner is some(was) and may_win(@criteria, @tenders, was) { was } else { none }
  }

pub spec fn fits(tender: Tender, criteria: [Criterion]) -> Bool {
  tender.scores.size == criteria.size and every i, score in tender.scores {
    if score is some(given) { given.units <= criteria[i].top * 100 }
  }
}

pub spec fn may_win(criteria: [Criterion], tenders: [Tender], bidder: Int) -> Bool {
  0 <= bidder < tenders.size
    and not tenders[bidder].is_excluded
    and criteria.sum(criterion => Int(criterion.weight)) == 100
    and every tender in tenders {
      tender.is_excluded
        or (not tender.scores.has(none)
          and total(criteria, tender.scores) <= total(criteria, tenders[bidder].scores))
    }
}

pub fn Sheet.new() -> Sheet { Sheet {} }

// Returns none if a score doesn't fit its criterion, or the award would be refused.
pub fn Sheet.of(criteria: [Criterion], tenders: [Tender], winner: Size?) -> Sheet? {
  claim every sheet: Sheet {
    if sheet.criteria == criteria and sheet.tenders == tenders and sheet.winner == winner {
      result == sheet
    }
  }

  for tender in tenders {
    if tender.scores.size != criteria.size { return none }
    for at, score in tender.scores {
      if is_above(score, criteria[at]) { return none }
    }
  }

  if winner is some(bidder)
      and (bidder >= tenders.size or obstacle_to(criteria, tenders, bidder) is not none) {
    return none
  }

  Sheet { criteria, tenders, winner }
}

pub fn Sheet.total(self, bidder: Size) -> Points { total(@criteria, @tenders[bidder].scores) }

pub fn weight_of(criteria: [Criterion]) -> Int { criteria.sum(criterion => Int(criterion.weight)) }

pub fn obstacle_to(criteria: [Criterion], tenders: [Tender], bidder: Size) -> Obstacle? {
  require bidder < tenders.size
  require tenders.all(tender => tender.scores.size == criteria.size)
  claim (result is none) == may_win(criteria, tenders, bidder)

  if tenders[bidder].is_excluded { return :excluded }
  if weight_of(criteria) != 100 { return :weights(weight_of(criteria)) }
  for at, tender in tenders {
    if not tender.is_excluded and tender.scores.find(none) is some(blank) {
      return :blank(bidder: at, criterion: blank)
    }
  }

  own = total(criteria, tenders[bidder].scores)
  for at, tender in tenders {
    if not tender.is_excluded and total(criteria, tender.scores) > own { return :beaten_by(at) }
  }

  none
}

pub fn Sheet.award(edit self, bidder: Size) {
  require bidder < @tenders.size
  claim @criteria == old @criteria and @tenders == old @tenders
  claim succeeds == may_win(@criteria, @tenders, bidder)
  claim @winner == if succeeds { bidder } else { old @winner }

  if obstacle_to(@criteria, @tenders, bidder) is some(obstacle) { fail obstacle }
  @winner = bidder
}

// Every change ends with this, since it may leave a winner who'd now be refused.
fn still_winning(criteria: [Criterion], tenders: [Tender], winner: Size?) -> Size? {
  proved require every tender in tenders { fits(tender, criteria) }
  claim result == if winner is some(at) and may_win(criteria, tenders, at) { winner } else { none }

  bidder = try winner
  if obstacle_to(criteria, tenders, bidder) is none { bidder } else { none }
}

pub fn Sheet.add_criterion(edit self, criterion: Criterion) {
  @criteria.push(criterion)
  @tenders = @tenders.map(tender => Tender { ..tender, scores: tender.scores + [none] })
  @winner = still_winning(@criteria, @tenders, @winner)
}

pub fn Sheet.change_criterion(edit self, index: Size, criterion: Criterion) {
  require index < @criteria.size

  if @tenders.any(tender => is_above(tender.scores[index], criterion)) { fail BadEntry.below_score }
  @criteria[index] = criterion
  @winner = still_winning(@criteria, @tenders, @winner)
}

pub fn Sheet.remove_criterion(edit self, index: Size) {
  require index < @criteria.size

  @criteria.remove(index)
  @tenders = @tenders.map(tender => {
    Tender { ..tender, scores: tender.scores[..index] + tender.scores[index + 1..] }
  })

  @winner = still_winning(@criteria, @tenders, @winner)
}

pub fn Sheet.set_score(edit self, bidder: Size, criterion: Size, score: Score?) {
  require bidder < @tenders.size and criterion < @criteria.size

  if is_above(score, @criteria[criterion]) { fail BadEntry.above_top }
  @tenders[bidder].scores[criterion] = score
  @winner = still_winning(@criteria, @tenders, @winner)
}

fn is_above(score: Score?, criterion: Criterion) -> Bool {
  score is some(given) and given > Points(criterion.top)
}

pub fn Sheet.set_excluded(edit self, bidder: Size, is_excluded: Bool) {
  require bidder < @tenders.size

  @tenders[bidder].is_excluded = is_excluded
  @winner = still_winning(@criteria, @tenders, @winner)
}

pub fn Sheet.add_tender(edit self) {
  claim @criteria == old @criteria
  claim @tenders.size == old @tenders.size + 1 and @tenders[..@tenders.size - 1] == old @tenders

  @tenders.push(Tender { scores: @criteria.map(_ => none), is_excluded: false })
  @winner = still_winning(@criteria, @tenders, @winner)
}

pub fn Sheet.remove_tender(edit self, bidder: Size) {
  require bidder < @tenders.size
  claim @criteria == old @criteria
  claim @tenders == (old @tenders)[..bidder] + (old @tenders)[bidder + 1..]

  // The award stays with its own bidder, and doesn't pass to the one who takes its place.
  claim @winner
    == if old @winner is some(was) and was != bidder {
      if was < bidder { was } else { was - 1 }
    } else {
      none
    }

  @tenders.remove(bidder)
  if @winner is some(winner) and winner >= bidder {
    @winner = if winner == bidder { none } else { winner - 1 }
  }
}

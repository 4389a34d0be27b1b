// Puts into words what has happened to the score sheet and the award.
import ./labels { shortened }
import ./report { Bidder, Report }
import ./scores { score_text }
import ./sheet { Obstacle, obstacle_to }

fn winner_of(report: Report) -> Bidder? { report.sheet.winner.map(at => report.bidders[at]) }

fn name_at(report: Report, bidder: Size) -> Text { shortened(report.bidders[bidder].name.text) }

// Says why this bidder can't be the winner.
pub fn explain(report: Report, bidder: Size, obstacle: Obstacle) -> Text {
  match obstacle {
    :excluded => "{name_at(report, bidder)} is excluded."
    :weights(sum) => "The weights add up to {sum}, not 100."
    :blank(other, criterion) => {
      "{name_at(report, other)} has no score for {shortened(report.sheet.criteria[criterion].name)}."
    }
    :beaten_by(other) => "{name_at(report, other)} has a higher total."
  }
}

// Returns none unless there was a winner, and now there isn't.
pub fn ended_award(before: Report, after: Report) -> Text? {
  winner = try winner_of(before)
  if after.sheet.winner is not none { return none }
  ended = "The award to {shortened(winner.name.text)} has ended."
  at = after.bidders.find_where(bidder => bidder.id == winner.id) else return ended
  obstacle = obstacle_to(after.sheet.criteria, after.sheet.tenders, at) else return ended
  "{ended} {explain(after, at, obstacle)}"
}

// Says what an undo or a redo has done. Returns none if it has left the sheet alone.
pub fn describe(before: Report, after: Report) -> Text? {
  var sentences = if before.sheet.criteria == after.sheet.criteria {
    tender_changes(before, after)
  } else {
    [Text("The sheet's criteria have changed.")]
  }

  if ended_award(before, after) is some(ended) { sentences.push(ended) }
  if winner_of(after) is some(winner) and winner_of(before)?.id != winner.id {
    sentences.push("{shortened(winner.name.text)} is the winner again.")
  }

  if sentences.is_empty() { none } else { sentences.join(" ") }
}

fn tender_changes(before: Report, after: Report) -> List<Text> {
  var sentences = List<Text>()
  for at, now in after.sheet.tenders {
    earlier = before.bidders.find_where(bidder => bidder.id == after.bidders[at].id) else continue
    was = before.sheet.tenders[earlier]
    name = name_at(after, at)
    if now.is_excluded != was.is_excluded {
      sentences.push("{name} is {if now.is_excluded { "excluded again" } else { "put back" }}.")
    }

    for index, criterion in after.sheet.criteria {
      score = now.scores[index]
      if score == was.scores[index] { continue }
      shown = if score is none { Text("blank") } else { score_text(score) }
      sentences.push("{name}'s score for {shortened(criterion.name)} is {shown} again.")
    }
  }

  sentences
}

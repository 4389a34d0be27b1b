// The difference between two versions of a report, which is what undo and redo keep.
part of report

// The way from one version of a report to another: `cells` go in place of `span`. It has only what
// differs, since undo keeps one for every word that's typed.
pub type Patch {
  span: Span,
  cells: List<Cell>,
  bidders: List<Bidder>?,
  sheet: Sheet?,
  is_numbered: Bool,
  lost_exceptions: Set<Exposure>,
  new_exceptions: Exceptions,
  // The two versions, which only proofs keep.
  pub readonly source: ProofOnly<Report>,
  pub readonly target: ProofOnly<Report>,
}
  claim @span.end <= @source.cells.size
    and @source.cells[..@span.start] + @cells + @source.cells[@span.end..] == @target.cells
  claim (@bidders else @source.bidders) == @target.bidders
  claim (@sheet else @source.sheet) == @target.sheet
  claim @is_numbered == @target.is_numbered
  claim every exposure, reason in @new_exceptions { @target.exceptions.get(exposure) == reason }
  claim every exposure in @lost_exceptions { not @target.exceptions.has(exposure) }
  claim every now, _ in @target.exceptions {
    @new_exceptions.has(now)
      or any was, _ in @source.exceptions { becomes(was, now, @span, @cells.size) }
  }
  claim every was, reason in @source.exceptions {
    every now: Exposure {
      if becomes(was, now, @span, @cells.size) {
        @lost_exceptions.has(now)
          or @new_exceptions.has(now)
          or @target.exceptions.get(now) == reason
      }
    }
  }

// True if the two have the same text, marks, bidders, terms, sheet, numbering and exceptions.
pub spec fn is_same_version(one: Report, other: Report) -> Bool {
  one.cells == other.cells
    and one.bidders == other.bidders
    and one.sheet == other.sheet
    and one.is_numbered == other.is_numbered
    and every exposure: Exposure {
      one.exceptions.get(exposure) == other.exceptions.get(exposure)
    }
}

pub fn Report.patch_to(self, other: Report) -> Patch {
  claim identical(result.source, self) and identical(result.target, other)

  shortest = min(@cells.size, other.cells.size)
  var head = 0, tail = 0
  while head < shortest and @cells[head] == other.cells[head] { head += 1 }
  while head + tail < shortest
      and @cells[@cells.size - 1 - tail] == other.cells[other.cells.size - 1 - tail] {
    tail += 1
  }

  span = Span { start: head, end: @cells.size - tail }
  inserted = other.cells[head..other.cells.size - tail]
  carried = after_edit(@exceptions, span, inserted.size)
  Patch {
    span,
    cells: copy inserted,
    bidders: if other.bidders == @bidders { none } else { other.bidders },
    sheet: if other.sheet == @sheet { none } else { other.sheet },
    is_numbered: other.is_numbered,
    lost_exceptions: Set.of(carried.keys().filter(exposure => not other.exceptions.has(exposure))),
    new_exceptions: Map.of_pairs(other.exceptions.filter_map((exposure, reason) => {
      if carried.get(exposure) == reason { none } else { (exposure, reason) }
    })),
    source: proof_only(self),
    target: proof_only(other),
  }
}

// Ids that were given out stay used.
pub fn Report.patched(self, patch: Patch) -> Report {
  proved require is_same_version(self, patch.source)
  claim is_same_version(result, patch.target)

  text = spliced(@cells, patch.span, patch.cells)
  bidders = patch.bidders else @bidders
  if bidders.any(bidder => u32(bidder.id) >= @next_id) { panic("an id was never given out") }

  prove every exposure, reason in @exceptions { patch.source.exceptions.get(exposure) == reason }
  prove every exposure, reason in patch.source.exceptions { @exceptions.get(exposure) == reason }
  var exceptions = after_edit(@exceptions, patch.span, patch.cells.size)
  prove every exposure, _ in patch.target.exceptions {
    patch.new_exceptions.has(exposure) or exceptions.has(exposure)
  }

  exceptions.retain((exposure, _) => not patch.lost_exceptions.has(exposure))
  prove every now, reason in exceptions {
    any was, given in patch.source.exceptions {
      becomes(was, now, patch.span, patch.cells.size) and given == reason
    }
  }

  prove every exposure, reason in exceptions {
    patch.new_exceptions.has(exposure) or patch.target.exceptions.get(exposure) == reason
  }

  prove every exposure, _ in patch.target.exceptions {
    patch.new_exceptions.has(exposure) or exceptions.has(exposure)
  }

  for added, why in patch.new_exceptions {
    invariant every exposure, reason in exceptions {
      _rest.has(exposure) or patch.target.exceptions.get(exposure) == reason
    }

    invariant every exposure, _ in patch.target.exceptions {
      _rest.has(exposure) or exceptions.has(exposure)
    }

    exceptions[added] = why
  }

  prove every exposure, reason in exceptions { patch.target.exceptions.get(exposure) == reason }
  prove every exposure, _ in patch.target.exceptions { exceptions.has(exposure) }
  Report {
    cells: text,
    bidders,
    exceptions,
    sheet: patch.sheet else @sheet,
    is_numbered: patch.is_numbered,
    next_id: @next_id,
  }
}

// Who may read a passage, and who is reading.

// A bidder keeps its id when it's renamed, and no id is given out twice.
pub type BidderId = distinct u32

// The mark on a passage.
pub type Audience = public | panel | bidder(BidderId)

// Someone who reads the report. `public` is anyone who's neither on the panel nor a bidder.
pub type Reader = public | panel | bidder(BidderId)

pub fn Reader.can_read(self, audience: Audience) -> Bool {
  claim if self is :panel or audience is :public { result }
  claim if audience is :panel and self is not :panel { not result }
  claim if audience is :bidder(id) and self is not :panel { result == (self == :bidder(id)) }

  match audience {
    :public => true
    :panel => self is :panel
    :bidder(id) => self is :panel or self == :bidder(id)
  }
}

// Returns the audience of those who belong to both. Two different bidders have only the panel in
// common.
pub fn stricter(first: Audience, second: Audience) -> Audience {
  claim every reader: Reader {
    reader.can_read(result) == (reader.can_read(first) and reader.can_read(second))
  }

  if first is :public {
    second
  } else if second is :public or second == first {
    first
  } else {
    :panel
  }
}

// Returns the mark for text that's meant for this reader.
pub fn Reader.own_audience(self) -> Audience {
  match self {
    :public => :public
    :panel => :panel
    :bidder(id) => :bidder(id)
  }
}

// Returns the reader that text with this mark is meant for.
pub fn Audience.reader(self) -> Reader {
  match self {
    :public => :public
    :panel => :panel
    :bidder(id) => :bidder(id)
  }
}

// All that a tuner knows of its pieces. The marks decide where a report goes: into the record if
// its piece is settled, and otherwise among the waiting reports.

import ./channel { Fate }
import ./marks { BadMarks, Marks }
import ./record { Memory, Record }
import ./reports { BadSpan, PieceNumber, Receipt, fate_after_span }
import ./settling { settle }
import ./waiting { Waiting }

pub type History { pub readonly marks: Marks?, pub readonly record: Record, waiting: Waiting }
  // Nothing is ever known of a piece that hasn't been sent.
  claim every piece: PieceNumber {
    if @record.has(piece) or @waiting.fate_of(piece) is not none { @has_sent(piece) }
  }

  // The tally and the fit mustn't see a piece while more news of it is expected.
  claim every piece: PieceNumber {
    if @record.has(piece) { @is_settled(piece) }
  }

  // Nor may a report be left waiting once the mark has passed it.
  claim every piece: PieceNumber {
    if @is_settled(piece) { @waiting.fate_of(piece) is none }
  }

  // Only a settled piece is ever let go.
  claim @record.floor == 0 or @is_settled(@record.floor)

pub fn History.new(memory: Memory) -> History {
  claim result.record.memory == memory and result.marks is none and result.record.floor == 0
  claim every piece: PieceNumber {
    result.fate_of(piece) is none and not result.is_too_old(piece)
  }

  History { marks: none, record: Record(memory), waiting: Waiting() }
}

// Returns none for a piece that hasn't been reported, or has been forgotten.
pub fn History.fate_of(self, piece: PieceNumber) -> Fate? {
  if @marks is some(marks) and piece >= marks.settled { return @waiting.fate_of(piece) }
  @record.fate_of(piece)
}

pub fn History.report(edit self, piece: PieceNumber, fate: Fate) -> ignorable Receipt {
  // A report of a sent piece is taken unless it's been heard before, and from then on it has been.
  claim if (old self).has_heard(piece, fate) or not (old self).has_sent(piece) {
    identical(self, old self) and result is :repeated | :too_old | :not_sent
  } else if (old self).is_too_old(piece) {
    @has_turned_away(old self, piece)
  } else {
    @fate_of(piece) == fate and result is :recorded | :corrected
  }

  claim result == (old self).receipt_for(piece, fate)
  claim @has_heard_all_of(old self) and @marks == old @marks
  claim @record.only_forgets_when_full(old @record)
  claim if @record.highest_let_go_since(old @record) is some(gone) {
    gone == piece or (old self).fate_of(gone) is not none
  }

  claim if not (old self).is_settled(piece) { identical(@record, old @record) }

  // No other piece gains a fate or changes it, and only one that's too old loses it.
  claim every other: PieceNumber {
    other == piece
      or @fate_of(other) == (old self).fate_of(other)
      or (@fate_of(other) is none and other < @record.floor)
  }

  if @marks is some(marks) and piece >= marks.settled {
    return if piece >= marks.sent { :not_sent } else { @waiting.add(piece, fate) }
  }

  @record.add(piece, fate)
}

// Records that of the pieces from `first` to `last`, just those in `arrived` got through.
pub fn History.report_span(edit self, first: PieceNumber, last: PieceNumber, arrived: [Int])
    fails BadSpan {
  claim fails
    == (last < first
      or arrived.any(piece => piece < first or piece > last)
      or not (old self).has_sent(last))
  claim if fails { identical(self, old self) }
  claim if succeeds { @has_heard_span(first, last, arrived) }
  claim if (old self).has_heard_span(first, last, arrived) { identical(self, old self) }
  claim @has_heard_all_of(old self)
  claim @record.only_forgets_when_full(old @record)
  claim if @record.highest_let_go_since(old @record) is some(gone) {
    first <= gone <= last or (old self).fate_of(gone) is not none
  }

  claim if succeeds { @has_counted_span(old self, first, last, arrived) }

  if last < first { fail :backward }
  if arrived.first_where(piece => piece < first or piece > last) is some(stray) {
    fail :arrival_outside(stray)
  }

  marks = @marks else return @record.add_span(first, last, arrived)
  if last >= marks.sent { fail :not_sent }

  // The record and the waiting reports each ignore the arrivals on the other side of the mark.
  if first < marks.settled {
    @record.add_span(first, min(last, marks.settled - 1), arrived)
  }

  if last >= marks.settled { @waiting.add_span(max(first, marks.settled), last, arrived) }
}

pub fn History.set_marks(edit self, sent: PieceNumber, settled: PieceNumber) fails BadMarks {
  claim fails == (old self).refuses_marks(sent, settled)
  claim if fails { identical(self, old self) } else { @has_moved_marks(old self, sent, settled) }
  claim @has_heard_all_of(old self) and @keeps_fates_of(old self)
  claim @record.only_forgets_when_full(old @record)
  claim if @record.highest_let_go_since(old @record) is some(gone) {
    (old self).fate_of(gone) is not none
  }

  if settled > sent { fail :settled_above_sent }
  if @marks is none and not @record.is_empty() { fail :after_reports }

  before = @marks else Marks { sent: 0, settled: 0 }
  after = Marks { sent: max(sent, before.sent), settled: max(settled, before.settled) }
  settle(edit @record, edit @waiting, before.settled, after.settled)
  @marks = after
}

// Forgets the lowest-numbered settled reports until the rest fit.
pub fn History.set_memory(edit self, memory: Memory) {
  claim @record.memory == memory and @marks == old @marks
  claim if memory == old @record.memory { identical(self, old self) }
  claim @has_heard_all_of(old self) and @keeps_fates_of(old self)
  claim @record.has_forgotten_lowest(old @record, max(0, (old @record).as_list().size - memory))

  @record.set_memory(memory)
}

// The claims are written in terms of these definitions.

pub spec fn History.refuses_marks(self, sent: Int, settled: Int) -> Bool {
  settled > sent or (@marks is none and @record.count_of(:arrived) + @record.count_of(:lost) > 0)
}

// Whether each mark is now the number that was given, unless it was higher before.
pub spec fn History.has_moved_marks(self, before: History, sent: Int, settled: Int) -> Bool {
  now = @marks else return false
  was = before.marks else return now.sent == sent and now.settled == settled
  now.sent == max(was.sent, sent) and now.settled == max(was.settled, settled)
}

// Without marks, every piece is taken as sent.
pub spec fn History.has_sent(self, piece: PieceNumber) -> Bool {
  marks = @marks else return true
  piece < marks.sent
}

// Without marks, every piece is taken as settled.
pub spec fn History.is_settled(self, piece: PieceNumber) -> Bool {
  marks = @marks else return true
  piece < marks.settled
}

// Whether this report is known already, is overruled by an arrival, or is below the floor.
pub spec fn History.has_heard(self, piece: PieceNumber, fate: Fate) -> Bool {
  @fate_of(piece) == fate or @fate_of(piece) == Fate.arrived or piece < @record.floor
}

// Whether this piece has a fate, or is below the floor, where it can't be told from one that had.
pub spec fn History.counts_as_reported(self, piece: PieceNumber) -> Bool {
  @fate_of(piece) is not none or piece < @record.floor
}

// Whether the floor is now just above this piece, and nothing else has changed.
pub spec fn History.has_turned_away(self, before: History, piece: PieceNumber) -> Bool {
  @record.has_turned_away(before.record, piece)
    and @marks == before.marks
    and identical(@waiting, before.waiting)
}

pub spec fn History.receipt_for(self, piece: PieceNumber, fate: Fate) -> Receipt {
  if not @has_sent(piece) { return :not_sent }
  if @is_too_old(piece) { return :too_old }
  if @fate_of(piece) is none { return :recorded }
  if @fate_of(piece) == Fate.lost and fate is :arrived { :corrected } else { :repeated }
}

pub spec fn History.is_too_old(self, piece: PieceNumber) -> Bool {
  @is_settled(piece) and @record.is_too_old(piece)
}

// Whether repeating this span would add nothing. `has_counted_span` says what it recorded.
pub spec fn History.has_heard_span(self, first: Int, last: Int, arrived: [Int]) -> Bool {
  every piece: PieceNumber {
    if first <= piece <= last {
      @has_heard(piece, if arrived.has(piece) { :arrived } else { :lost })
    }
  }
}

pub spec fn History.has_heard_all_of(self, before: History) -> Bool {
  @record.floor >= before.record.floor and every piece: PieceNumber {
    every fate: Fate {
      if before.has_heard(piece, fate) { @has_heard(piece, fate) }
    }
  }
}

// Whether no piece has gained a fate or changed it, and only those below the floor have lost it.
pub spec fn History.keeps_fates_of(self, before: History) -> Bool {
  every piece: PieceNumber {
    @fate_of(piece) == before.fate_of(piece) or (@fate_of(piece) is none and piece < @record.floor)
  }
}

// Whether each piece from the floor up has the fate that this span should leave it with.
pub spec fn History.has_counted_span(
  self,
  before: History,
  first: Int,
  last: Int,
  arrived: [Int],
) -> Bool {
  every piece: PieceNumber {
    if piece >= @record.floor {
      @fate_of(piece) == fate_after_span(before.fate_of(piece), piece, first, last, arrived)
    }
  }
}

// The fates of the highest-numbered settled pieces that have been reported, and of all those that
// are waiting to be settled.

import sorted { SortedMap }
import ./channel { Fate }
import ./marks { BadMarks, Marks }
import ./reports { BadSpan, PieceNumber, Receipt, Report, Tally }
import ./waiting { Waiting }

// The most settled reports that are kept.
pub type Memory = Int where it >= 1

// Reports that are further apart than this say too little about how long a burst is.
const widest_close_gap = 8

// The memory counts reports and not a span of numbers, so one stray report from far ahead can't
// push out all the others. A stray span could, which is what the sent mark is for.
pub type History {
  pub readonly memory: Memory,
  pub readonly marks: Marks?,
  // Just above the highest piece that's been forgotten, or turned away as too old. Nothing below it
  // is taken again, or a repeat could count twice once the memory is raised.
  pub readonly floor: PieceNumber,
  fates: SortedMap<PieceNumber, Fate>,
  waiting: Waiting,
}
  claim @fates.is_valid() and @fates.size <= @memory

  // The floor is below all that's kept, and only rises to make way for a later settled piece.
  claim @floor == 0 or (@fates.size > 0 and @is_settled(@floor))
  claim every piece: PieceNumber {
    if @fates.has(piece) { piece >= @floor }
  }

  // Nothing is ever known of a piece that hasn't been sent.
  claim every piece: PieceNumber {
    if @fates.has(piece) or @waiting.fate_of(piece) is not none { @has_sent(piece) }
  }

  // The tally and the fit read `fates`, and mustn't see a piece while more news of it is expected.
  claim every piece: PieceNumber {
    if @fates.has(piece) { @is_settled(piece) }
  }

  // Nor may a report be left waiting once the mark has passed it.
  claim every piece: PieceNumber {
    if @is_settled(piece) { @waiting.fate_of(piece) is none }
  }

pub fn History.new(memory: Memory) -> History {
  claim result.memory == memory and result.marks is none and result.floor == 0
  claim every piece: PieceNumber {
    result.fate_of(piece) is none and not result.is_too_old(piece)
  }

  History { memory, marks: none, floor: 0, fates: SortedMap.new(), waiting: Waiting() }
}

// Returns none for a piece that hasn't been reported, or has been forgotten.
pub fn History.fate_of(self, piece: PieceNumber) -> Fate? {
  // This ties the fates that the other claims speak of to the entries that are counted.
  claim every fate: Fate {
    (result == fate and @is_settled(piece))
      == @fates.entries().any(entry => entry.key == piece and entry.value == fate)
  }

  if @marks is some(marks) and piece >= marks.settled { return @waiting.fate_of(piece) }
  try @fates.get(piece)
}

pub fn History.report(edit self, piece: PieceNumber, fate: Fate) -> ignorable Receipt {
  // A report of a sent piece is taken unless it's been heard before, and from then on it has been.
  claim if (old self).has_heard(piece, fate) or not (old self).has_sent(piece) {
    identical(self, old self) and result is :repeated | :too_old | :not_sent
  } else if (old self).is_too_old(piece) {
    @has_turned_away(old self, piece)
  } else {
    @fate_of(piece) == fate and result is :recorded | :corrected
  }

  claim result == (old self).receipt_for(piece, fate)
  claim @has_heard_all_of(old self) and @marks == old @marks
  claim @only_forgets_when_full(old self)
  claim if @highest_let_go_since(old self) is some(gone) {
    gone == piece or (old self).fate_of(gone) is not none
  }

  claim if not (old self).is_settled(piece) { identical(@fates, old @fates) }

  // No other piece gains a fate or changes it, and only one that's too old loses it.
  claim every other: PieceNumber {
    other == piece
      or @fate_of(other) == (old self).fate_of(other)
      or (@fate_of(other) is none and other < @floor)
  }

  if @marks is some(marks) and piece >= marks.sent { return :not_sent }

  known = @fate_of(piece)
  if known == fate or known == Fate.arrived { return :repeated }

  if @marks is some(marks) and piece >= marks.settled {
    match fate {
      :arrived => @waiting.add_arrival(piece)
      :lost => @waiting.add_losses(piece, piece)
    }
  } else {
    if piece < @floor { return :too_old }
    if known is none and @fates.size == @memory {
      if @fates.first() is some(oldest) and piece < oldest.key {
        @floor = piece + 1
        return :too_old
      }

      if @fates.pop_first() is some(oldest) { @floor = oldest.key + 1 }
    }

    _ = @fates.put(piece, fate)
  }

  if known is none { :recorded } else { :corrected }
}

// Records that of the pieces from `first` to `last`, just those in `arrived` got through.
pub fn History.report_span(edit self, first: PieceNumber, last: PieceNumber, arrived: [Int])
    fails BadSpan {
  claim fails
    == (last < first
      or arrived.any(piece => piece < first or piece > last)
      or not (old self).has_sent(last))
  claim if fails { identical(self, old self) }
  claim if succeeds { @has_heard_span(first, last, arrived) }
  claim if (old self).has_heard_span(first, last, arrived) { identical(self, old self) }
  claim @has_heard_all_of(old self)
  claim @only_forgets_when_full(old self)
  claim if @highest_let_go_since(old self) is some(gone) {
    first <= gone <= last or (old self).fate_of(gone) is not none
  }

  claim if succeeds { @has_counted_span(old self, first, last, arrived) }

  if last < first { fail :backward }
  if arrived.first_where(piece => piece < first or piece > last) is some(stray) {
    fail :arrival_outside(stray)
  }

  marks = @marks else return @report_settled_span(first, last, arrived)
  if last >= marks.sent { fail :not_sent }
  if first < marks.settled {
    @report_settled_span(first, min(last, marks.settled - 1), arrived)
  }

  if last >= marks.settled {
    @report_waiting_span(max(first, marks.settled), last, arrived)
  }
}

// This and the next each record one side of a span, and ignore the arrivals on the other.
fn History.report_settled_span(edit self, first: PieceNumber, last: PieceNumber, arrived: [Int]) {
  proved require first <= last and @is_settled(last)

  claim @has_taken_span(old self, first, last, arrived)
  claim if (old self).has_heard_span(first, last, arrived) { identical(self, old self) }

  if last < @floor { return }

  // Any pieces before `start` are too old already, or would be pushed out by the rest of the span.
  start = max(max(first, @floor), last - (@memory - 1))
  arrivals = Set.of(arrived)
  for piece in start..=last {
    invariant every done in start..piece { @has_heard(done, fate_in(arrived, done)) }
    invariant @has_counted_span(old self, start, piece - 1, arrived)
    invariant @only_forgets_when_full(old self)
    invariant if @highest_let_go_since(old self) is some(gone) {
      start <= gone < piece or (old self).fate_of(gone) is not none
    }

    @report(piece, if arrivals.has(piece) { :arrived } else { :lost })
  }

  if start > first and start > @floor {
    proof earlier_pieces_are_too_old(self, start, last)
    @floor = start
  }
}

fn History.report_waiting_span(edit self, first: PieceNumber, last: PieceNumber, arrived: [Int]) {
  proved require first <= last and not @is_settled(first) and @has_sent(last)

  claim @has_taken_span(old self, first, last, arrived) and identical(@fates, old @fates)
  claim if (old self).has_heard_span(first, last, arrived) { identical(self, old self) }

  @waiting.add_span(first, last, arrived)
}

pub fn History.set_marks(edit self, sent: PieceNumber, settled: PieceNumber) fails BadMarks {
  claim fails == (old self).refuses_marks(sent, settled)
  claim if fails { identical(self, old self) } else { @has_moved_marks(old self, sent, settled) }
  claim @has_heard_all_of(old self) and @keeps_fates_of(old self)
  claim @only_forgets_when_full(old self)
  claim if @highest_let_go_since(old self) is some(gone) { (old self).fate_of(gone) is not none }

  if settled > sent { fail :settled_above_sent }
  if @marks is none and not @fates.is_empty() { fail :after_reports }

  before = @marks else Marks { sent: 0, settled: 0 }
  after = Marks { sent: max(sent, before.sent), settled: max(settled, before.settled) }
  @marks = Marks { ..after, settled: before.settled }

  // A run is settled a piece at a time, so those that would only be pushed out are dropped first.
  // More than the memory is left, so the floor still ends where settling them all would leave it.
  // On a move of up to twice the memory, finding them would cost more than it saves.
  is_long_move = (after.settled - before.settled) / 2 > @memory
  start = if is_long_move { @waiting.drop_surplus(@memory, after.settled) } else { 0 }
  spec trimmed = self
  while @settle_run(after) {
    invariant @has_heard_all_of(trimmed) and @keeps_fates_of(trimmed)
    invariant @only_forgets_when_full(trimmed)
    invariant if @highest_let_go_since(trimmed) is some(gone) { trimmed.fate_of(gone) is not none }
    decreases after.settled - (@marks else after).settled
  }

  prove start <= @floor by {
    if start > @floor {
      no_more_are_kept_than_fit(self, (old @waiting).pieces_between(start, after.settled))
    }
  }
}

// Moves the settled mark past the next waiting run, which then counts like any other report. If
// there's none on the way, it moves to the goal and returns false.
fn History.settle_run(edit self, goal: Marks) -> Bool {
  proved require @marks is some(now) and now.sent == goal.sent and now.settled <= goal.settled

  claim @has_heard_all_of(old self) and @keeps_fates_of(old self)
  claim @only_forgets_when_full(old self)
  claim if @highest_let_go_since(old self) is some(gone) { (old self).fate_of(gone) is not none }
  claim @marks is some(now) and now.sent == goal.sent and now.settled <= goal.settled
  claim if result {
    @marks is some(now) and old @marks is some(was) and now.settled > was.settled
  } else {
    @marks == goal
  }

  run = @waiting.pop_below(goal.settled) else {
    @marks = goal
    return false
  }

  @marks = Marks { ..goal, settled: run.last + 1 }
  if run.first == run.last {
    @report(run.last, run.fate)
  } else {
    @report_settled_span(run.first, run.last, [])
  }

  true
}

// Forgets the lowest-numbered settled reports until the rest fit.
pub fn History.set_memory(edit self, memory: Memory) {
  claim @memory == memory and @marks == old @marks
  claim if memory == old @memory { identical(self, old self) }
  claim @has_heard_all_of(old self) and @keeps_fates_of(old self)
  claim @has_forgotten_lowest(old self, max(0, (old self).as_record().size - memory))

  spec entries = @fates.entries()
  while @fates.size > memory {
    invariant @fates.is_valid() and min(entries.size, memory) <= @fates.size <= entries.size
    invariant @fates.entries() == entries[entries.size - @fates.size..]
    invariant if @fates.size == entries.size {
      identical(self, old self)
    } else {
      @floor == entries[entries.size - @fates.size - 1].key + 1
    }

    invariant @floor >= old @floor and every piece: PieceNumber {
      @fates.get(piece) == if piece < @floor { none } else { (old @fates).get(piece) }
    }

    invariant @floor == 0 or (old self).is_settled(@floor)
    decreases @fates.size

    // A later piece is left, so the floor stays below the settled mark, and can't overflow.
    prove @fates.has(@fates.entries()[1].key)
      and sorted.lt(@fates.entries()[0].key, @fates.entries()[1].key)
    if @fates.pop_first() is some(oldest) { @floor = oldest.key + 1 }
  }

  @memory = memory
}

// Returns the settled reports that are kept, in order of piece number.
pub fn History.reports(self) -> List<Report> {
  claim every report in result {
    @fate_of(report.piece) == report.fate and @is_settled(report.piece)
  }

  claim every at in 1..result.size { result[at - 1].piece < result[at].piece }
  claim result.size == @fates.size and result == @as_record()

  spec entries = @fates.entries()
  prove every at in 1..entries.size { sorted.lt(entries[at - 1].key, entries[at].key) }

  @fates.iter().map((piece, fate) => Report { piece, fate })
}

pub fn History.tally(self) -> Tally {
  claim result.arrived == @count_of(:arrived) and result.lost == @count_of(:lost)

  fates = @fates.iter().map((_, fate) => fate)
  Tally { arrived: fates.count(fate => fate is :arrived), lost: fates.count(fate => fate is :lost) }
}

// Whether any two of the settled reports that are kept are close together.
pub fn History.has_close_reports(self) -> Bool {
  claim result == @is_measured()

  var before: PieceNumber? = none
  for entry in @fates.iter() {
    // The pieces that are done end at `before`, and no two of them are close.
    invariant if before is some(latest) { @learns_from(latest) }
    invariant every piece: PieceNumber {
      if @fates.has(piece) {
        (before is some(latest) and piece <= latest)
          != _rest.entries().any(next => next.key == piece)
      }
    }

    invariant every a: PieceNumber {
      every b: PieceNumber {
        if before is some(latest) and @fates.has(a) and @fates.has(b) and a < b <= latest {
          b - a > widest_close_gap
        }
      }
    }

    if before is some(earlier) and entry.key - earlier <= widest_close_gap { return true }

    before = entry.key
  }

  false
}

// The claims are written in terms of these definitions.

// The record: the reports that the tally, the fit and a replay go by.
pub spec fn History.as_record(self) -> [Report] {
  @fates.entries().map(entry => Report { piece: entry.key, fate: entry.value })
}

pub spec fn History.count_of(self, fate: Fate) -> Int {
  @fates.entries().count(entry => entry.value == fate)
}

// Whether this piece has a part in the tally and the fit.
pub spec fn History.learns_from(self, piece: PieceNumber) -> Bool {
  @is_settled(piece) and @fate_of(piece) is not none
}

// Whether some two of those pieces are close enough together to show a burst.
pub spec fn History.is_measured(self) -> Bool {
  any earlier: PieceNumber {
    any later: PieceNumber {
      @learns_from(earlier) and @learns_from(later) and 1 <= later - earlier <= 8
    }
  }
}

pub spec fn History.refuses_marks(self, sent: Int, settled: Int) -> Bool {
  settled > sent or (@marks is none and @count_of(:arrived) + @count_of(:lost) > 0)
}

// Whether each mark is now the number that was given, unless it was higher before.
pub spec fn History.has_moved_marks(self, before: History, sent: Int, settled: Int) -> Bool {
  now = @marks else return false
  was = before.marks else return now.sent == sent and now.settled == settled
  now.sent == max(was.sent, sent) and now.settled == max(was.settled, settled)
}

// Without marks, every piece is taken as sent.
pub spec fn History.has_sent(self, piece: PieceNumber) -> Bool {
  marks = @marks else return true
  piece < marks.sent
}

// Without marks, every piece is taken as settled.
pub spec fn History.is_settled(self, piece: PieceNumber) -> Bool {
  marks = @marks else return true
  piece < marks.settled
}

// Whether this report is known already, is overruled by an arrival, or is below the floor.
pub spec fn History.has_heard(self, piece: PieceNumber, fate: Fate) -> Bool {
  @fate_of(piece) == fate or @fate_of(piece) == Fate.arrived or piece < @floor
}

// Whether this piece has a fate, or is below the floor, where it can't be told from one that had.
pub spec fn History.counts_as_reported(self, piece: PieceNumber) -> Bool {
  @fate_of(piece) is not none or piece < @floor
}

// Whether the floor is now just above this piece, and nothing else has changed.
pub spec fn History.has_turned_away(self, before: History, piece: PieceNumber) -> Bool {
  @floor == piece + 1
    and @memory == before.memory
    and @marks == before.marks
    and identical(@fates, before.fates)
    and identical(@waiting, before.waiting)
}

pub spec fn History.receipt_for(self, piece: PieceNumber, fate: Fate) -> Receipt {
  if not @has_sent(piece) { return :not_sent }
  if @is_too_old(piece) { return :too_old }
  if @fate_of(piece) is none { return :recorded }
  if @fate_of(piece) == Fate.lost and fate is :arrived { :corrected } else { :repeated }
}

pub spec fn History.is_too_old(self, piece: PieceNumber) -> Bool {
  if piece < @floor { return true }
  @is_settled(piece) and @is_full() and every later: PieceNumber {
    if @fates.has(later) { piece < later }
  }
}

pub spec fn History.is_full(self) -> Bool { @fates.size == @memory }

// Whether the memory is as it was, no fewer reports are kept, and the floor has risen only if the
// history is now full.
pub spec fn History.only_forgets_when_full(self, before: History) -> Bool {
  @memory == before.memory
    and @fates.size >= before.fates.size
    and (@floor == before.floor or (@floor > before.floor and @is_full()))
}

// The piece just below the floor, if the floor has risen.
pub spec fn History.highest_let_go_since(self, before: History) -> PieceNumber? {
  if @floor > before.floor { @floor - 1 } else { none }
}

// Whether repeating this span would add nothing. `has_counted_span` says what it recorded.
pub spec fn History.has_heard_span(self, first: Int, last: Int, arrived: [Int]) -> Bool {
  every piece: PieceNumber {
    if first <= piece <= last { @has_heard(piece, fate_in(arrived, piece)) }
  }
}

pub spec fn History.has_heard_all_of(self, before: History) -> Bool {
  @floor >= before.floor and every piece: PieceNumber {
    every fate: Fate {
      if before.has_heard(piece, fate) { @has_heard(piece, fate) }
    }
  }
}

// Whether no piece has gained a fate or changed it, and only those below the floor have lost it.
pub spec fn History.keeps_fates_of(self, before: History) -> Bool {
  every piece: PieceNumber {
    @fate_of(piece) == before.fate_of(piece) or (@fate_of(piece) is none and piece < @floor)
  }
}

// Whether the record has lost just its `count` lowest reports, and the floor has just cleared them.
pub spec fn History.has_forgotten_lowest(self, before: History, count: Int) -> Bool {
  record = before.as_record()
  0 <= count <= record.size
    and @as_record() == record[count..]
    and @floor == if count == 0 { before.floor } else { record[count - 1].piece + 1 }
}

spec fn History.has_taken_span(
  self,
  before: History,
  first: Int,
  last: Int,
  arrived: [Int],
) -> Bool {
  @marks == before.marks
    and @has_heard_span(first, last, arrived)
    and @has_heard_all_of(before)
    and @has_counted_span(before, first, last, arrived)
    and @only_forgets_when_full(before)
    and (@floor == before.floor
      or first <= @floor - 1 <= last
      or before.fate_of(@floor - 1) is not none)
}

// Whether each piece from the floor up has the fate that this span should leave it with.
pub spec fn History.has_counted_span(
  self,
  before: History,
  first: Int,
  last: Int,
  arrived: [Int],
) -> Bool {
  every piece: PieceNumber {
    if piece >= @floor {
      if piece < first or piece > last {
        @fate_of(piece) == before.fate_of(piece)
      } else if arrived.has(piece) or before.fate_of(piece) == Fate.arrived {
        @fate_of(piece) == Fate.arrived
      } else {
        @fate_of(piece) == Fate.lost
      }
    }
  }
}

spec fn fate_in(arrived: [Int], piece: Int) -> Fate {
  if arrived.has(piece) { :arrived } else { :lost }
}

// A run of reports that's as long as the memory leaves no room for any piece before it.
proof fn earlier_pieces_are_too_old(history: History, start: PieceNumber, last: PieceNumber) {
  require last - start + 1 == history.memory and history.is_settled(last)
  require history.floor < start
  require every piece in start..=last { history.counts_as_reported(piece) }

  claim history.is_full()
  claim every piece: PieceNumber {
    if piece < start { history.is_too_old(piece) }
  }

  if every piece in start..=last { history.fates.has(piece) } {
    run = range_list(start, last + 1)
    kept = history.fates.entries().map(entry => Int(entry.key))
    pigeonhole(run, piece => piece, kept)
  }
}

proof fn no_more_are_kept_than_fit(history: History, pieces: [Int]) {
  require pieces.all_distinct(piece => piece)
  require every piece in pieces {
    PieceNumber.of(piece) is some(number) and history.fates.has(number)
  }

  claim pieces.size <= history.memory

  pigeonhole(pieces, piece => piece, history.fates.entries().map(entry => Int(entry.key)))
}

// Whether each report that `other` learns from is one that this learns from too, or has let go. The
// same goes for the highest piece that `other` has let go, which it did because it's full.
pub spec fn History.has_seen_all_of(self, other: History) -> Bool {
  (other.floor <= @floor or (other.is_full() and @learns_from(other.floor - 1)))
    and every piece: PieceNumber {
      if other.learns_from(piece) {
        piece < @floor or (@learns_from(piece) and @fate_of(piece) == other.fate_of(piece))
      }
    }
}

// Whether the tally and the fit have the same reports to read in both, above the same floor.
pub spec fn History.learns_as(self, other: History) -> Bool {
  @fates.entries() == other.fates.entries() and @floor == other.floor
}

// Two histories of one size that have seen the same reports have let the same ones go.
pub proof fn the_same_reports_are_kept(a: History, b: History) {
  require a.memory == b.memory and a.has_seen_all_of(b) and b.has_seen_all_of(a)

  claim a.learns_as(b)
  claim every fate: Fate { a.count_of(fate) == b.count_of(fate) }

  has_let_as_much_go(a, b)
  has_let_as_much_go(b, a)
  prove every piece: PieceNumber { a.fates.get(piece) == b.fates.get(piece) }

  sorted.same_lookups_mean_same_entries(a.fates.entries(), b.fates.entries())
}

// If `b` had the higher floor, `a` would have the piece just below it and all that fills `b`, which
// wouldn't fit.
proof fn has_let_as_much_go(a: History, b: History) {
  require a.memory == b.memory and a.has_seen_all_of(b)

  claim b.floor <= a.floor

  if b.floor > a.floor {
    in_a = a.fates.entries().map(entry => Int(entry.key))
    in_b = b.fates.entries().map(entry => Int(entry.key))
    prove every other: PieceNumber { a.fates.has(other) == in_a.has(other) }
    prove a.fates.has(b.floor - 1)

    pigeonhole(in_b, key => key, in_a)
  }
}

// The record has no waiting or forgotten report, and misses no other.
pub proof fn the_record_is_what_is_learned(history: History, piece: PieceNumber, fate: Fate) {
  claim history.as_record().any(report => report.piece == piece and report.fate == fate)
    == (history.is_settled(piece) and history.fate_of(piece) == fate)
}

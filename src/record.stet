// The record: the highest-numbered settled reports, which the tally, the fit and a replay go by.

import sorted { SortedMap }
import ./channel { Fate }
import ./reports { PieceNumber, Receipt, Report, Tally, fate_after_span, receipt_given }

// The most reports that a record keeps.
pub type Memory = Int where it >= 1

// Reports that are further apart than this say too little about how long a burst is.
const widest_close_gap = 8

// The memory counts reports and not a span of numbers, so one stray report from far ahead can't
// push out all the others. A stray span could, which is what the sent mark is for.
pub type Record {
  pub readonly memory: Memory,
  // Just above the highest piece that's been let go, by being forgotten or turned away as too old.
  // Nothing below it is taken again, or a repeat could count twice once the memory is raised.
  pub readonly floor: PieceNumber,
  fates: SortedMap<PieceNumber, Fate>,
}
  claim @fates.is_valid() and @fates.size <= @memory

  // The floor only rises to make way for a later piece, so there's then a lowest one.
  claim @floor == 0 or (@fates.size > 0 and @has(@fates.entries()[0].key))

  // Nothing below the floor is kept.
  claim every piece: PieceNumber {
    if @fates.has(piece) { piece >= @floor }
  }

pub fn Record.new(memory: Memory) -> Record { Record { memory, floor: 0, fates: SortedMap.new() } }

pub fn Record.is_empty(self) -> Bool { @fates.is_empty() }

pub fn Record.fate_of(self, piece: PieceNumber) -> Fate? {
  // This ties the fates that the other claims speak of to the entries that are counted.
  claim every fate: Fate {
    (result == fate) == @fates.entries().any(entry => entry.key == piece and entry.value == fate)
  }

  try @fates.get(piece)
}

// If the record is full, a new piece pushes out the lowest report, unless it's lower still.
pub fn Record.add(edit self, piece: PieceNumber, fate: Fate) -> ignorable Receipt {
  spec is_news = (old self).fate_of(piece) != fate and (old self).fate_of(piece) != Fate.arrived

  claim if not is_news or piece < old @floor {
    identical(self, old self)
  } else if (old self).is_too_old(piece) {
    @has_turned_away(old self, piece)
  } else {
    @fate_of(piece) == fate
  }

  claim every other: PieceNumber {
    other == piece or other < @floor or @fate_of(other) == (old self).fate_of(other)
  }

  claim @only_forgets_when_full(old self)
  claim if @highest_let_go_since(old self) is some(gone) { gone == piece or (old self).has(gone) }

  known = @fate_of(piece)
  receipt = receipt_given(known, fate)
  if receipt is :repeated { return receipt }
  if piece < @floor { return :too_old }

  if known is none and @fates.size == @memory {
    if @fates.first() is some(lowest) and piece < lowest.key {
      @floor = piece + 1
      return :too_old
    }

    forget_lowest(edit @fates, edit @floor)
  }

  _ = @fates.put(piece, fate)
  receipt
}

// Adds the arrivals that are from `first` to `last`, and counts the other pieces there as lost.
pub fn Record.add_span(edit self, first: PieceNumber, last: PieceNumber, arrived: [Int]) {
  proved require first <= last

  claim @has_counted_span(old self, first, last, arrived)
  claim if (old self).has_counted_span(old self, first, last, arrived) { identical(self, old self) }
  claim @only_forgets_when_full(old self)
  claim if @highest_let_go_since(old self) is some(gone) {
    first <= gone <= last or (old self).has(gone)
  }

  if last < @floor { return }

  // Any pieces before `start` are too old already, or would be pushed out by the rest of the span.
  start = max(max(first, @floor), last - (@memory - 1))
  arrivals = Set.of(arrived)
  for piece in start..=last {
    invariant @has_counted_span(old self, start, piece - 1, arrived)
    invariant if (old self).has_counted_span(old self, first, last, arrived) {
      identical(self, old self)
    }

    invariant @only_forgets_when_full(old self)
    invariant if @highest_let_go_since(old self) is some(gone) {
      start <= gone < piece or (old self).has(gone)
    }

    @add(piece, if arrivals.has(piece) { :arrived } else { :lost })
  }

  if start > first and start > @floor {
    proof earlier_pieces_are_too_old(self, start, last)
    @floor = start
  }
}

// Forgets the lowest-numbered reports until the rest fit.
pub fn Record.set_memory(edit self, memory: Memory) {
  claim @memory == memory and @floor >= old @floor
  claim if memory == old @memory { identical(self, old self) }
  claim @has_forgotten_lowest(old self, max(0, (old self).as_list().size - memory))
  claim every piece: PieceNumber {
    @fate_of(piece) == if piece < @floor { none } else { (old self).fate_of(piece) }
  }

  spec entries = @fates.entries()
  while @fates.size > memory {
    invariant @fates.is_valid() and min(entries.size, memory) <= @fates.size <= entries.size
    invariant @fates.entries() == entries[entries.size - @fates.size..]
    invariant if @fates.size == entries.size {
      identical(self, old self)
    } else {
      @floor == entries[entries.size - @fates.size - 1].key + 1
    }

    invariant @floor >= old @floor and every piece: PieceNumber {
      @fates.get(piece) == if piece < @floor { none } else { (old @fates).get(piece) }
    }

    decreases @fates.size

    // A later piece is left, so the floor can't overflow.
    prove @fates.has(@fates.entries()[1].key)
      and sorted.lt(@fates.entries()[0].key, @fates.entries()[1].key)
    forget_lowest(edit @fates, edit @floor)
  }

  @memory = memory
}

// This takes the two fields, since the type's claims needn't hold until its caller has finished.
inline fn forget_lowest(edit fates: SortedMap<PieceNumber, Fate>, edit floor: PieceNumber) {
  if fates.pop_first() is some(lowest) { floor = lowest.key + 1 }
}

// Returns the reports in order of piece number.
pub fn Record.list(self) -> List<Report> {
  claim every report in result { @fate_of(report.piece) == report.fate }
  claim every at in 1..result.size { result[at - 1].piece < result[at].piece }
  claim result.size == @fates.size and result == @as_list()

  spec entries = @fates.entries()
  prove every at in 1..entries.size { sorted.lt(entries[at - 1].key, entries[at].key) }

  @fates.iter().map((piece, fate) => Report { piece, fate })
}

pub fn Record.tally(self) -> Tally {
  claim result.arrived == @count_of(:arrived) and result.lost == @count_of(:lost)

  fates = @fates.iter().map((_, fate) => fate)
  Tally { arrived: fates.count(fate => fate is :arrived), lost: fates.count(fate => fate is :lost) }
}

// Whether any two of the reports are close together.
pub fn Record.has_close_reports(self) -> Bool {
  claim result == @is_measured()

  var before: PieceNumber? = none
  for entry in @fates.iter() {
    // The pieces that are done end at `before`, and no two of them are close.
    invariant if before is some(latest) { @has(latest) }
    invariant every piece: PieceNumber {
      if @fates.has(piece) {
        (before is some(latest) and piece <= latest)
          != _rest.entries().any(next => next.key == piece)
      }
    }

    invariant every a: PieceNumber {
      every b: PieceNumber {
        if before is some(latest) and @fates.has(a) and @fates.has(b) and a < b <= latest {
          b - a > widest_close_gap
        }
      }
    }

    if before is some(earlier) and entry.key - earlier <= widest_close_gap { return true }

    before = entry.key
  }

  false
}

// The claims are written in terms of these definitions.

// What `list` has to return.
pub spec fn Record.as_list(self) -> [Report] {
  @fates.entries().map(entry => Report { piece: entry.key, fate: entry.value })
}

pub spec fn Record.count_of(self, fate: Fate) -> Int {
  @fates.entries().count(entry => entry.value == fate)
}

pub spec fn Record.has(self, piece: PieceNumber) -> Bool { @fates.has(piece) }

pub spec fn Record.is_full(self) -> Bool { @fates.size == @memory }

// Whether some two of the reports are close enough together to show a burst.
pub spec fn Record.is_measured(self) -> Bool {
  any earlier: PieceNumber {
    any later: PieceNumber { @has(earlier) and @has(later) and 1 <= later - earlier <= 8 }
  }
}

// Whether this piece is below the floor, or the record is full of later ones.
pub spec fn Record.is_too_old(self, piece: PieceNumber) -> Bool {
  if piece < @floor { return true }
  @is_full() and every later: PieceNumber {
    if @has(later) { piece < later }
  }
}

// Whether the floor is now just above this piece, and nothing else has changed.
pub spec fn Record.has_turned_away(self, before: Record, piece: PieceNumber) -> Bool {
  @floor == piece + 1 and @memory == before.memory and identical(@fates, before.fates)
}

// Whether each piece from the floor up has the fate that this span should leave it with.
spec fn Record.has_counted_span(
  self,
  before: Record,
  first: Int,
  last: Int,
  arrived: [Int],
) -> Bool {
  every piece: PieceNumber {
    if piece >= @floor {
      @fate_of(piece) == fate_after_span(before.fate_of(piece), piece, first, last, arrived)
    }
  }
}

// Whether the memory is as it was, the record is no shorter, and the floor has risen only if the
// record is now full.
pub spec fn Record.only_forgets_when_full(self, before: Record) -> Bool {
  @memory == before.memory
    and @fates.size >= before.fates.size
    and (@floor == before.floor or (@floor > before.floor and @is_full()))
}

// The piece just below the floor, if the floor has risen.
pub spec fn Record.highest_let_go_since(self, before: Record) -> PieceNumber? {
  if @floor > before.floor { @floor - 1 } else { none }
}

// Whether the record has lost just its `count` lowest reports, and the floor has just cleared them.
pub spec fn Record.has_forgotten_lowest(self, before: Record, count: Int) -> Bool {
  listed = before.as_list()
  0 <= count <= listed.size
    and @as_list() == listed[count..]
    and @floor == if count == 0 { before.floor } else { listed[count - 1].piece + 1 }
}

// Whether each report of `other` is one that this has too, or has let go. The same goes for the
// highest piece that `other` has let go, which it did because it's full.
pub spec fn Record.has_seen_all_of(self, other: Record) -> Bool {
  (other.floor <= @floor or (other.is_full() and @has(other.floor - 1)))
    and every piece: PieceNumber {
      if other.has(piece) { piece < @floor or @fate_of(piece) == other.fate_of(piece) }
    }
}

// Whether both have the same reports, above the same floor.
pub spec fn Record.is_same_as(self, other: Record) -> Bool {
  @fates.entries() == other.fates.entries() and @floor == other.floor
}

// The lemmas each count pieces, to show that no more are kept than fit.

// A run of reports that's as long as the memory leaves no room for any piece before it.
proof fn earlier_pieces_are_too_old(record: Record, start: PieceNumber, last: PieceNumber) {
  require last - start + 1 == record.memory
  require every piece: PieceNumber {
    if start <= piece <= last { record.has(piece) }
  }

  claim record.is_full()
  claim every piece: PieceNumber {
    if piece < start { record.is_too_old(piece) }
  }

  run = range_list(start, last + 1)
  kept = record.fates.entries().map(entry => Int(entry.key))
  pigeonhole(run, piece => piece, kept)
}

pub proof fn no_more_are_kept_than_fit(record: Record, pieces: [Int]) {
  require pieces.all_distinct(piece => piece)
  require every piece in pieces { PieceNumber.of(piece) is some(number) and record.has(number) }

  claim pieces.size <= record.memory

  pigeonhole(pieces, piece => piece, record.fates.entries().map(entry => Int(entry.key)))
}

// Two records with one memory that have seen the same reports have let the same ones go.
pub proof fn the_same_reports_are_kept(a: Record, b: Record) {
  require a.memory == b.memory and a.has_seen_all_of(b) and b.has_seen_all_of(a)

  claim a.is_same_as(b)
  claim every fate: Fate { a.count_of(fate) == b.count_of(fate) }

  has_let_as_much_go(a, b)
  has_let_as_much_go(b, a)
  prove every piece: PieceNumber { a.fates.get(piece) == b.fates.get(piece) }

  sorted.same_lookups_mean_same_entries(a.fates.entries(), b.fates.entries())
}

// If `b` had the higher floor, `a` would have the piece just below it and all that fills `b`, which
// wouldn't fit.
proof fn has_let_as_much_go(a: Record, b: Record) {
  require a.memory == b.memory and a.has_seen_all_of(b)

  claim b.floor <= a.floor

  if b.floor > a.floor {
    in_a = a.fates.entries().map(entry => Int(entry.key))
    in_b = b.fates.entries().map(entry => Int(entry.key))
    prove every other: PieceNumber { a.fates.has(other) == in_a.has(other) }
    prove a.fates.has(b.floor - 1)

    pigeonhole(in_b, key => key, in_a)
  }
}

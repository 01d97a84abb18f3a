// The reports that are waiting for the settled mark to pass them.
//
// The memory doesn't limit them, so a span's losses are kept as runs. Otherwise one call could ask
// for an entry for each of billions of pieces. A run stays until the mark passes it.

import sorted { SortedMap }
import ./channel { Fate }
import ./reports { PieceNumber, Receipt, fate_after_span, receipt_given }

// One arrival, or the losses from `first` to `last` inclusive.
pub data Run { first: PieceNumber, last: PieceNumber, fate: Fate }
  where first <= last and (fate is :lost or first == last)

// Each run is filed under its last piece, and no two overlap.
pub type Waiting { runs: SortedMap<PieceNumber, Run> }
  claim @runs.is_valid()
  claim every last: PieceNumber {
    if @runs.get(last) is some(run) {
      run.last == last and every other: PieceNumber {
        if run.first <= other < last { not @runs.has(other) }
      }
    }
  }

pub fn Waiting.new() -> Waiting {
  claim every piece: PieceNumber { result.fate_of(piece) is none }

  Waiting { runs: SortedMap.new() }
}

pub fn Waiting.fate_of(self, piece: PieceNumber) -> Fate? {
  claim every fate: Fate { (result == fate) == @has_run_over(piece, fate) }

  run = try @run_from(piece)
  if run.first <= piece { run.fate } else { none }
}

pub fn Waiting.add(edit self, piece: PieceNumber, fate: Fate) -> Receipt {
  receipt = receipt_given(@fate_of(piece), fate)
  if receipt is :repeated { return receipt }

  match fate {
    :arrived => @add_arrival(piece)
    :lost => @add_losses(piece, piece)
  }

  receipt
}

// An arrival overrules a loss.
fn Waiting.add_arrival(edit self, piece: PieceNumber) {
  claim every other: PieceNumber {
    @fate_of(other) == if other == piece { Fate.arrived } else { (old self).fate_of(other) }
  }

  claim if (old self).fate_of(piece) == Fate.arrived { identical(self, old self) }

  if @run_from(piece) is some(run) and run.first <= piece {
    if run.fate is :arrived { return }
    @remove(run)
    if run.first < piece { @put(Run { ..run, last: piece - 1 }) }
    if piece < run.last { @put(Run { ..run, first: piece + 1 }) }
  }

  @put(Run { first: piece, last: piece, fate: :arrived })
}

// Adds the arrivals that are from `first` to `last`, and counts the other pieces there as lost.
pub fn Waiting.add_span(edit self, first: PieceNumber, last: PieceNumber, arrived: [Int]) {
  proved require first <= last

  claim every piece: PieceNumber {
    @fate_of(piece) == fate_after_span((old self).fate_of(piece), piece, first, last, arrived)
  }

  claim if every piece: PieceNumber { @fate_of(piece) == (old self).fate_of(piece) } {
    identical(self, old self)
  }

  for at, piece in arrived {
    invariant every other: PieceNumber {
      @fate_of(other)
        == if first <= other <= last and arrived[..at].has(other) {
          Fate.arrived
        } else {
          (old self).fate_of(other)
        }
    }

    invariant if every other: PieceNumber {
      if first <= other <= last and arrived.has(other) { (old self).fate_of(other) == Fate.arrived }
    } {
      identical(self, old self)
    }

    if first <= piece <= last { @add_arrival(piece) }
  }

  @add_losses(first, last)
}

// Counts as lost each piece from `first` to `last` that has no fate yet.
fn Waiting.add_losses(edit self, first: PieceNumber, last: PieceNumber) {
  proved require first <= last

  claim @has_filled(old self, first, last)
  claim if every piece in first..=last { (old self).fate_of(piece) is not none } {
    identical(self, old self)
  }

  var at = first
  loop {
    invariant first <= at <= last and @has_filled(old self, first, at - 1)
    decreases last - at

    done = @fill_from(at, last)
    if done >= last { return }
    at = done + 1
  }
}

// Fills the gap that starts at `at`, as far as `last`. Returns where the run that has `at` ends.
fn Waiting.fill_from(edit self, at: PieceNumber, last: PieceNumber) -> PieceNumber {
  proved require at <= last

  claim result >= at and @has_filled(old self, at, min(result, last))
  claim if (old self).fate_of(at) is not none { identical(self, old self) }

  var end = last
  if @run_from(at) is some(next) {
    if next.first <= at { return next.last }
    end = min(last, next.first - 1)
  }

  @put(Run { first: at, last: end, fate: :lost })
  end
}

// Removes and returns the lowest run, or the part of it that's below the mark, if there is any.
pub fn Waiting.pop_below(edit self, mark: PieceNumber) -> Run? {
  claim if result is some(run) {
    run.last < mark and every piece: PieceNumber {
      if piece <= run.last {
        @fate_of(piece) is none
          and (old self).fate_of(piece) == if piece >= run.first { run.fate } else { none }
      } else {
        @fate_of(piece) == (old self).fate_of(piece)
      }
    }
  } else {
    identical(self, old self) and every piece: PieceNumber {
      if piece < mark { @fate_of(piece) is none }
    }
  }

  lowest = try @run_from(0)
  if lowest.first >= mark { return none }
  @remove(lowest)
  if lowest.last >= mark { @put(Run { ..lowest, first: mark }) }
  Run { ..lowest, last: min(lowest.last, mark - 1) }
}

// Removes every report of a piece below `start`.
pub fn Waiting.drop_below(edit self, start: PieceNumber) {
  claim every piece: PieceNumber {
    @fate_of(piece) == if piece < start { none } else { (old self).fate_of(piece) }
  }

  while @pop_below(start) is not none {
    invariant every piece: PieceNumber {
      @fate_of(piece) == (old self).fate_of(piece) or (@fate_of(piece) is none and piece < start)
    }
  }
}

// Walks down from the mark until it has passed more than `count` pieces, and returns the start of
// the run that it's in. Returns none if the runs below the mark don't have that many.
pub fn Waiting.start_of_highest(self, count: Int, mark: PieceNumber) -> PieceNumber? {
  proved require count >= 0

  claim if result is some(start) { start < mark and @pieces_between(start, mark).size > count }

  var start = mark, room = count
  while @run_before(start) is some(run) {
    invariant start <= mark and room >= 0 and @pieces_between(start, mark).size >= count - room
    decreases start

    prove every piece in run.first..=run.last { @has_run_over(piece, run.fate) }
    prove range_list(run.first, mark)
      == range_list(run.first, run.last + 1)
        + range_list(run.last + 1, start)
        + range_list(start, mark)
    prove @pieces_between(run.first, run.last + 1).size == run.last - run.first + 1
    prove @pieces_between(run.first, mark).size
      >= run.last - run.first + 1 + @pieces_between(start, mark).size

    size = run.last - run.first + 1
    if size > room { return run.first }
    start = run.first
    room -= size
  }

  none
}

// Only `put` and `remove` edit the map, so the other proofs can speak of fates alone.
fn Waiting.put(edit self, run: Run) {
  proved require every piece: PieceNumber {
    if run.first <= piece <= run.last { @fate_of(piece) is none }
  }

  claim every piece: PieceNumber {
    @fate_of(piece)
      == if run.first <= piece <= run.last { run.fate } else { (old self).fate_of(piece) }
  }

  prove every last: PieceNumber {
    if @runs.get(last) is some(other) {
      @has_run_over(last, other.fate) and @fate_of(last) is not none
    }
  }

  prove every last: PieceNumber {
    if @runs.get(last) is some(other) and other.first <= run.last <= last {
      @has_run_over(run.last, other.fate)
    }
  }

  prove @fate_of(run.last) is none
  _ = @runs.put(run.last, run)
  prove every piece: PieceNumber {
    every fate: Fate {
      if (old self).has_run_over(piece, fate) { @has_run_over(piece, fate) }
    }
  }

  prove every piece: PieceNumber {
    every fate: Fate {
      if @has_run_over(piece, fate) {
        (old self).has_run_over(piece, fate)
          or (run.first <= piece <= run.last and fate == run.fate)
      }
    }
  }

  prove every piece: PieceNumber {
    if run.first <= piece <= run.last { @has_run_over(piece, run.fate) }
  }
}

fn Waiting.remove(edit self, run: Run) {
  proved require @runs.get(run.last) == run

  claim every piece: PieceNumber {
    if run.first <= piece <= run.last {
      @fate_of(piece) is none and (old self).fate_of(piece) == run.fate
    } else {
      @fate_of(piece) == (old self).fate_of(piece)
    }
  }

  prove every piece: PieceNumber {
    if run.first <= piece <= run.last { @has_run_over(piece, run.fate) }
  }

  _ = @runs.remove(run.last)
  prove every piece: PieceNumber {
    every fate: Fate {
      if (piece < run.first or piece > run.last) and (old self).has_run_over(piece, fate) {
        @has_run_over(piece, fate)
      }
    }
  }

  prove every piece: PieceNumber {
    every fate: Fate {
      if @has_run_over(piece, fate) {
        (old self).has_run_over(piece, fate) and (piece < run.first or piece > run.last)
      }
    }
  }
}

// Returns the run that has this piece, or else the next one.
fn Waiting.run_from(self, piece: PieceNumber) -> Run? {
  claim if result is some(run) { run.last >= piece and @runs.get(run.last) == run }
  claim every last: PieceNumber {
    if last >= piece and @runs.has(last) { result is some(run) and run.last <= last }
  }

  // No piece before that run has a fate, from this one on.
  claim every other: PieceNumber {
    every fate: Fate {
      if other >= piece and @has_run_over(other, fate) {
        result is some(run) and run.first <= other
      }
    }
  }

  var later = @runs.iter().at_least(piece)
  (try later.next()).value
}

// Returns the highest run that ends below this piece.
fn Waiting.run_before(self, piece: PieceNumber) -> Run? {
  claim if result is some(run) { run.last < piece and @runs.get(run.last) == run }

  var earlier = @runs.iter().less_than(piece).descending()
  (try earlier.next()).value
}

// The pieces that have a fate, from `start` up to but not including `end`.
pub spec fn Waiting.pieces_between(self, start: PieceNumber, end: Int) -> [Int] {
  range_list(start, end)
    .filter(piece => PieceNumber.of(piece) is some(number) and @fate_of(number) is not none)
}

spec fn Waiting.has_run_over(self, piece: PieceNumber, fate: Fate) -> Bool {
  any last: PieceNumber {
    @runs.get(last) is some(run) and run.first <= piece <= last and run.fate == fate
  }
}

// Whether just the pieces in this range that had no fate have gained one, and are lost.
pub spec fn Waiting.has_filled(self, before: Waiting, first: Int, last: Int) -> Bool {
  every piece: PieceNumber {
    if first <= piece <= last and before.fate_of(piece) is none {
      @fate_of(piece) == Fate.lost
    } else {
      @fate_of(piece) == before.fate_of(piece)
    }
  }
}

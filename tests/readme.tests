// Follows the README's directions, as a sender would. Each line of its code is also in this file.

import redundancy { Fate, Limits, PieceNumber, Tuner }
import system { FakeLog, FakeStdout }
import ./helpers { summary, tally_of }
import ./readme_link { better_fate, lost_if, readme_fate, readme_limits, report_readme_link }

const limits = Limits {
  block_sizes: [8, 16, 32],            // Data pieces in a block.
  repair_counts: [0, 1, 2, 4, 8, 16],  // Repair pieces in a block.
  depths: [1, 2, 4, 8],                // Blocks in a group.
  max_overhead_percent: 50,            // Repair pieces for each 100 data pieces.
  max_delay: 300ms,                    // The longest that a group may take to send.
  piece_interval: 1ms,                 // The time from one piece to the next.
}

fn main() {
  // At most one block in a thousand may fail.
  var tuner = Tuner(limits, 0.001)

  // This link loses the last 3 pieces of each 100.
  for piece in 0..10_000 {
    tuner.report(piece, if piece % 100 < 97 { :arrived } else { :lost })
  }

  match tuner.advise() {
    :adequate(cheapest) => Console.print("use {cheapest.plan}")
    :unreachable(closest) => Console.print("the target is out of reach, even by {closest.plan}")
    :unmeasured(cautious) => Console.print("too little is known, so start with {cautious}")
  }
}

test "the README's example runs as it says" {
  var stdout = FakeStdout.new()
  code = with Console = edit stdout, Log = FakeLog.new() { main() }
  expect code == 0 and stdout.out.utf8_lossy() == "use 32+8 at depth 4\n"
  expect readme.contains("It prints `use 32+8 at depth 4`.")
}

// The other tests' limits are the README's.
expect limits == readme_limits

// Of a deadline of 500 ms, this is what's left once a group has had 300 ms to be sent.
const max_transit = 200ms

fn pass_on(edit tuner: Tuner, piece: PieceNumber, transit: Duration) {
  tuner.report(piece, if transit <= max_transit { :arrived } else { :lost })
}

// Uses marks, `pass_on` and checked advice together, and then sends a group.
fn send_with_marks() {
  // Confirming a plan takes a long memory.
  var tuner = Tuner(limits, 0.001, memory: 300_000)

  // 201,000 pieces have been sent, and those below 200,000 have arrived or timed out.
  (sent, settled) = (201_000, 200_000)
  tuner.set_marks(sent, settled)

  // Pass on what the receiver says of each piece, and report a loss when one times out. Here the
  // last 3 pieces of each 100 time out, and then turn up too late, so they stay lost.
  for piece in 0..sent {
    if piece % 100 < 97 {
      pass_on(edit tuner, piece, 40ms)
    } else if piece < settled {
      tuner.report(piece, :lost)
      pass_on(edit tuner, piece, 900ms)
    }
  }

  :confirmed(cheapest) = tuner.advise_checked() else panic("{summary(tuner)}")
  plan = cheapest.plan
  Console.print("{plan}")

  group = tuner.start_group(plan)
  for at, slot in group.sending_order() {
    // Encode and send the piece here, under the channel's next piece number.
    Console.print("number {sent + at} is piece {slot.index} of block {slot.block}")
    tuner.set_marks(sent + at + 1, settled)
  }

  for block in group.blocks() { tuner.finish_block(block) }
}

test "a sender with marks and late pieces gets the same plan confirmed, and sends its group" {
  var stdout = FakeStdout.new()
  with Console = edit stdout { send_with_marks() }
  lines = stdout.out.utf8_lossy().lines()
  expect lines[0] == "32+8 at depth 4" and lines.size == 1 + 160
}

const readme: Str = embed "../README.md"
const this_file: Str = embed "readme.tests"

test "the README's code is the code that's tested here" {
  tested = this_file.lines().map(line => line.trim())
  var is_code = false
  for line in readme.lines() {
    if line.starts_with("```") {
      is_code = not is_code
    } else if is_code and not line.starts_with("import ") {
      expect tested.has(line.trim())
    }
  }
}

fn tuner_on_readme_link() -> Tuner {
  var tuner = Tuner(readme_limits, 0.001, memory: 300_000)
  tuner.set_marks(300_000, 300_000)
  report_readme_link(edit tuner, 0, 300_000)
  tuner
}

test "pieces that turn up too late to be used don't weaken the plan" {
  var tuner = tuner_on_readme_link()
  for piece in 0..300_000 {
    if readme_fate(piece) is :lost { pass_on(edit tuner, piece, max_transit + 1us) }
  }

  expect summary(tuner) == "confirmed: 32+8 at depth 4, (299844, 0, 0)"
}

test "late news of a piece that came in time still overrules its loss" {
  var tuner = tuner_on_readme_link()
  expect summary(tuner) == "confirmed: 32+8 at depth 4, (299844, 0, 0)"
  expect tuner.report(97, :arrived) == :corrected
  expect tuner.tally() == tally_of(291_001, 8_999)
}

type Millis = Int where 0 <= it <= 400
type Piece = Int where 0 <= it < 4
type News = timed_out(Piece) | came(Piece)

test "a piece counts as arrived just if it came in time, whenever the sender hears of it" (
  transits: [Millis; 4],
  news: List<News>,
) {
  var tuner = Tuner(readme_limits, 0.001)
  tuner.set_marks(4, each(0, 4))
  for item in news {
    match item {
      :timed_out(piece) => tuner.report(piece, :lost)
      :came(piece) => pass_on(edit tuner, piece, Duration.from_ms(transits[piece]))
    }
  }

  for piece in 0..4 {
    if news.has(:came(piece)) {
      expect tuner.fate_of(piece) == lost_if(transits[piece] > 200)
    }
  }
}

// What a sender does next: it moves the settled mark, or it reports a piece or a span.
type Step =
  | settle(PieceNumber)
  | report(PieceNumber, Fate)
  | span(PieceNumber, PieceNumber, List<Int>)

// Follows the README's way to change route. Pieces from `first_new` to `end` go by the new one.
fn change_route(edit tuner: Tuner, first_new: PieceNumber, end: PieceNumber, steps: [Step]) {
  var sent = first_new

  // The route has changed, and the next piece is the first on the new one.
  changed_at = sent
  var watched: PieceNumber? = none
  tuner.set_memory(1)

  // All the new route's pieces are sent at once. A mark never goes back, so the 0 leaves the
  // settled mark where it was, for the steps to move.
  sent = end
  tuner.set_marks(sent, 0)
  for step in steps {
    piece = match step {
      :settle(settled) => {
        tuner.set_marks(sent, settled)
        continue
      }
      :report(reported, fate) => {
        tuner.report(reported, fate)
        reported
      }
      :span(lowest, highest, arrived) => {
        tuner.report_span(lowest, highest, arrived)

        // A span that crosses the change stands for its first piece on the new route.
        if lowest < changed_at <= highest { changed_at } else { lowest }
      }
    }

    // Later, after each report. For a span that's accepted, take its first piece on the new route.
    if watched is none and changed_at <= piece < sent { watched = piece }
    if watched is some(first) and tuner.fate_of(first) is none { tuner.set_memory(300_000) }
  }
}

type Order = report_first | settle_first

// The new route's first `count` pieces, in batches of 1,000.
fn batches(
  count: Size,
  order: Order,
  in_spans: Bool,
  fate_of: fn(PieceNumber) -> Fate,
) -> List<Step> {
  var steps = List<Step>()
  for first in 300_000..300_000 + count by 1_000 {
    if order is :settle_first { steps.push(:settle(first + 1_000)) }
    pieces = List.filled_by(1_000, at => first + at)
    if in_spans {
      steps.push(:span(first, first + 999, pieces.filter(piece => fate_of(piece) is :arrived)))
    } else {
      for piece in pieces { steps.push(:report(piece, fate_of(piece))) }
    }

    if order is :report_first { steps.push(:settle(first + 1_000)) }
  }

  steps
}

test "a change to a worse route isn't advised on the old route's reports" {
  var tuner = Tuner(readme_limits, 0.001, memory: 300_000)
  tuner.set_marks(300_000, 300_000)
  for piece in 0..300_000 { tuner.report(piece, :arrived) }

  var unreported = copy tuner
  change_route(edit unreported, 300_000, 310_000, [])
  expect summary(unreported) == "unmeasured: 32+16 at depth 4"

  change_route(
    edit tuner,
    300_000,
    310_000,
    batches(10_000, each(Order.all), each(false, true), readme_fate),
  )
  expect summary(tuner).starts_with("provisional: 32+8 at depth 4,")
}

test "a change to a better route ends at that route's plan, in either order" {
  // A first batch that settles all at once does so while the memory is 1, and leaves less to go by.
  (order, in_spans) = (each(Order.all), each(false, true))
  first_depth = if order is :report_first or in_spans { 4 } else { 2 }
  (count, expected) = each(
    (10_000, "provisional: 32+1 at depth {first_depth},"),
    (70_000, "confirmed: 32+1 at depth 1,"),
    (100_000, "confirmed: 32+1 at depth 1,"),
  )
  var tuner = tuner_on_readme_link()
  steps = batches(count, order, in_spans, better_fate)
  change_route(edit tuner, 300_000, 400_000, steps)
  expect summary(tuner).starts_with(expected)
}

// The route changes at piece 6.
type Nearby = Int where 0 <= it < 12

test "after a change of route, no advice rests on the old one, whatever is still to come of it" (
  before: List<(Nearby, Fate)>,
  settled: Nearby,
  after: List<(Nearby, Fate?)>,
) {
  var tuner = Tuner(readme_limits, 0.001, memory: 300_000)
  tuner.set_marks(6, min(settled, 6))
  for (piece, fate) in before { tuner.report(piece, fate) }

  // Reports of either route come in any order, on either side of the mark. Piece 11 is never sent.
  var steps = List<Step>()
  for (piece, reported) in after {
    steps.push(if reported is some(fate) { :report(piece, fate) } else { :settle(piece) })
  }

  change_route(edit tuner, 6, 11, steps)
  if tuner.advise_checked() is not :unmeasured(_) {
    for piece in 0..6 { expect tuner.fate_of(piece) is none }
  }
}

test "an old route that ended in silence leaves no hole" {
  var tuner = Tuner(readme_limits, 0.001, memory: 300_000)
  tuner.set_marks(300_000, 290_000)
  report_readme_link(edit tuner, 0, 295_000)
  steps = batches(100_000, each(Order.all), each(false, true), better_fate)
  change_route(edit tuner, 300_000, 400_000, steps)
  expect summary(tuner).starts_with("confirmed: 32+1 at depth 1,")
}

// A sender on a simulated link, which is calm, then bursty, then nearly down, and then calm again.
// A second link, whose bursts lose only some of their pieces, shows what checked advice is for.
import random
import redundancy { Advice, Channel, CheckedAdvice, Limits, Plan, Tuner }

// `burst_share` of the pieces are sent in a burst, which loses `burst_loss` of them.
data Weather { name: Str, burst_share: F64, mean_burst: F64, burst_loss: F64 = 1.0 }

const calm = Weather { name: "calm", burst_share: 0.005, mean_burst: 1.5 }
const bursty = Weather { name: "bursty", burst_share: 0.04, mean_burst: 5.0 }
const stormy = Weather { name: "stormy", burst_share: 0.3, mean_burst: 20.0 }
const patchy = Weather { name: "patchy", burst_share: 0.02, mean_burst: 15.0, burst_loss: 0.4 }

const limits = Limits {
  block_sizes: [8, 16, 32],
  repair_counts: List.filled_by(17, count => count),
  depths: [1, 2, 4, 8, 16],
  max_overhead_percent: 50,
  max_delay: 300ms,
  piece_interval: 1ms,
}

const target = 0.001

type Link { rng: random.Rng, sent: Int = 0, is_in_burst: Bool = false }

// Sends the next piece, and returns whether it arrived.
fn Link.send(edit self, weather: Weather) -> Bool {
  ends_burst = 1.0 / weather.mean_burst
  starts_burst = ends_burst * weather.burst_share / (1.0 - weather.burst_share)
  if @rng.chance(if @is_in_burst { ends_burst } else { starts_burst }) {
    @is_in_burst = not @is_in_burst
  }

  @sent += 1
  not @is_in_burst or (weather.burst_loss < 1.0 and not @rng.chance(weather.burst_loss))
}

// Sends one group of blocks, and returns how many of them lost too many pieces to be rebuilt.
fn send_group(edit tuner: Tuner, edit link: Link, weather: Weather, plan: Plan) -> Int {
  group = tuner.start_group(plan)
  group_start = link.sent
  var losses = Map<Int, Int>()
  for slot in group.sending_order() {
    // A real sender would encode piece slot.index of block slot.block here, and report its fate
    // later, on hearing from the receiver.
    piece = link.sent
    has_arrived = link.send(weather)
    tuner.set_marks(link.sent, group_start)
    tuner.report(piece, if has_arrived { :arrived } else { :lost })
    if not has_arrived { losses.increment(slot.block) }
  }

  // The group's reports have been waiting, and now they're all in. A sender that finds losses by a
  // timeout would keep its settled mark that far behind.
  tuner.set_marks(link.sent, link.sent)
  for block in group.blocks() { tuner.finish_block(block) }
  losses.count((_, lost) => lost > plan.repair_count)
}

fn percent(share: F64) -> Text { "{(100.0 * share).to_fixed(2)}%" }

fn describe_channel(channel: Channel) -> Text {
  "{percent(channel.loss_rate)} lost, in bursts of {channel.mean_burst().to_fixed(1)}"
}

fn describe_advice(advice: Advice) -> Text {
  match advice {
    :adequate(cheapest) =>
      "{cheapest.plan}, which fails {percent(cheapest.failure_chance)} of blocks"
    :unreachable(closest) => "target unreachable; at best {percent(closest.failure_chance)} fail"
    :unmeasured(plan) => "{plan}, until there are reports"
  }
}

fn describe_checked(advice: CheckedAdvice) -> Text {
  match advice {
    :confirmed(cheapest) => "{cheapest.plan}, confirmed, with a risk of {percent(cheapest.risk)}"
    :provisional(cheapest) =>
      "{cheapest.plan}, provisional, with a risk of {percent(cheapest.risk)}"
    :unreachable(closest) => "target unreachable; the least risk is {percent(closest.risk)}"
    :unmeasured(plan) => "{plan}, until there are reports"
  }
}

// This sender carries on when the target is out of reach. Another might slow down or stop.
fn advised_plan(advice: Advice) -> Plan {
  match advice {
    :adequate(rating) | :unreachable(rating) => rating.plan
    :unmeasured(cautious) => cautious
  }
}

fn checked_plan(advice: CheckedAdvice) -> Plan {
  match advice {
    :confirmed(rating) | :provisional(rating) | :unreachable(rating) => rating.plan
    :unmeasured(cautious) => cautious
  }
}

fn follow_the_weather() {
  var tuner = Tuner(limits, target), link = Link { rng: random.new(7) }
  Console.print("start: {describe_advice(tuner.advise())}")

  for weather in [calm, bursty, stormy, calm] {
    until = link.sent + 100_000
    var blocks = 0, failed = 0
    while link.sent < until {
      plan = advised_plan(tuner.advise())
      failed += send_group(edit tuner, edit link, weather, plan)
      blocks += plan.depth
    }

    Console.print("{weather.name}: {failed} of {blocks} blocks failed")
    if tuner.channel() is some(channel) { Console.print("  fitted: {describe_channel(channel)}") }
    Console.print("  advice: {describe_advice(tuner.advise())}")
  }
}

// Sends a million more pieces by one plan. The tuner and the link are copies, so each plan meets
// the same losses, and none that its advice was based on.
fn try_plan(trained: Tuner, start: Link, plan: Plan) -> Text {
  var tuner = copy trained, link = copy start
  until = link.sent + 1_000_000
  var blocks = 0, failed = 0
  while link.sent < until {
    failed += send_group(edit tuner, edit link, patchy, plan)
    blocks += plan.depth
  }

  "{failed} of {blocks} blocks really failed, or {percent(F64(failed) / F64(blocks))}"
}

fn compare_advice() {
  // Confirming a plan takes about 1,000 reports at this target for each piece in its group.
  memory = 310_000
  var tuner = Tuner(limits, target, memory: memory), link = Link { rng: random.new(7) }
  cautious = checked_plan(tuner.advise_checked())
  while link.sent < memory { _ = send_group(edit tuner, edit link, patchy, cautious) }

  Console.print("{patchy.name}: bursts lose only {percent(patchy.burst_loss)} of their pieces")
  (advice, checked) = (tuner.advise(), tuner.advise_checked())
  Console.print("  advice: {describe_advice(advice)}")
  Console.print("    {try_plan(tuner, link, advised_plan(advice))}")
  Console.print("  checked advice: {describe_checked(checked)}")
  Console.print("    {try_plan(tuner, link, checked_plan(checked))}")
  Console.print("  the target is {percent(target)}, and \"confirmed\" speaks only of the record")
}

fn main() {
  follow_the_weather()
  compare_advice()
}

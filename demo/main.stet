// A sender on a simulated link, which is calm, then bursty, then nearly down, and then calm again.
import random
import redundancy { Advice, Channel, Limits, Plan, Tuner }

data Weather { name: Str, loss_rate: F64, mean_burst: F64 }

const calm = Weather { name: "calm", loss_rate: 0.005, mean_burst: 1.5 }
const bursty = Weather { name: "bursty", loss_rate: 0.04, mean_burst: 5.0 }
const stormy = Weather { name: "stormy", loss_rate: 0.3, mean_burst: 20.0 }

type Link { rng: random.Rng, sent: Int = 0, is_in_burst: Bool = false }

// Sends the next piece, and returns whether it arrived.
fn Link.send(edit self, weather: Weather) -> Bool {
  ends_burst = 1.0 / weather.mean_burst
  starts_burst = ends_burst * weather.loss_rate / (1.0 - weather.loss_rate)
  if @rng.chance(if @is_in_burst { ends_burst } else { starts_burst }) {
    @is_in_burst = not @is_in_burst
  }

  @sent += 1
  not @is_in_burst
}

// Sends one group of blocks, and returns how many of them lost too many pieces to be rebuilt.
fn send_group(edit tuner: Tuner, edit link: Link, weather: Weather, plan: Plan) -> Int {
  group = tuner.start_group(plan)
  group_start = link.sent
  var losses = Map<Int, Int>()
  for slot in group.sending_order() {
    // A real sender would encode piece slot.index of block slot.block here, and report its fate
    // later, on hearing from the receiver.
    piece = link.sent
    has_arrived = link.send(weather)
    tuner.set_marks(link.sent, group_start)
    tuner.report(piece, if has_arrived { :arrived } else { :lost })
    if not has_arrived { losses.increment(slot.block) }
  }

  // The group's reports have been waiting, and now they're all in. A sender that finds losses by a
  // timeout would keep its settled mark that far behind.
  tuner.set_marks(link.sent, link.sent)
  for block in group.blocks() { tuner.finish_block(block) }
  losses.count((_, lost) => lost > plan.repair_count)
}

fn percent(share: F64) -> Text { "{(100.0 * share).to_fixed(2)}%" }

fn describe_channel(channel: Channel) -> Text {
  "{percent(channel.loss_rate)} lost, in bursts of {channel.mean_burst().to_fixed(1)}"
}

fn describe_advice(advice: Advice) -> Text {
  match advice {
    :adequate(cheapest) =>
      "{cheapest.plan}, which fails {percent(cheapest.failure_chance)} of blocks"
    :unreachable(closest) => "target unreachable; at best {percent(closest.failure_chance)} fail"
    :unmeasured(plan) => "{plan}, until there are reports"
  }
}

fn main() {
  limits = Limits {
    block_sizes: [8, 16, 32],
    repair_counts: List.filled_by(17, count => count),
    depths: [1, 2, 4, 8, 16],
    max_overhead_percent: 50,
    max_delay: 300ms,
    piece_interval: 1ms,
  }

  var tuner = Tuner(limits, 0.001), link = Link { rng: random.new(7) }
  Console.print("start: {describe_advice(tuner.advise())}")

  for weather in [calm, bursty, stormy, calm] {
    until = link.sent + 100_000
    var blocks = 0, failed = 0
    while link.sent < until {
      // This sender carries on when the target is out of reach. Another might slow down or stop.
      plan = match tuner.advise() {
        :adequate(rating) | :unreachable(rating) => rating.plan
        :unmeasured(cautious) => cautious
      }

      failed += send_group(edit tuner, edit link, weather, plan)
      blocks += plan.depth
    }

    Console.print("{weather.name}: {failed} of {blocks} blocks failed")
    if tuner.channel() is some(channel) { Console.print("  fitted: {describe_channel(channel)}") }
    Console.print("  advice: {describe_advice(tuner.advise())}")
  }
}

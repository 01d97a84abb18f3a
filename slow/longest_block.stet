// Rates a block that's as long as the types allow. This takes seconds if it's built, and over a
// minute if it's run without optimizing.
import redundancy { Channel, Plan, failure_chance }

// An odd number of pieces, each as likely to be lost as not, lose their majority half of the time.
fn main() {
  coin = Channel { loss_rate: 0.5, correlation: 0.8 }
  chance = failure_chance(coin, Plan { block_size: 65_535, repair_count: 65_534, depth: 1 })
  if not chance.is_near(0.5, 1e-9) { panic("the longest block fails with chance {chance}") }
}

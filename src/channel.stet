// The two-state (Gilbert) model of a channel. Every piece arrives during a good spell and is lost
// during a burst, and the state for each piece depends only on the state for the one before.

pub type Chance = F64 where 0.0 <= it <= 1.0

pub type Fate = arrived | lost

pub data Channel {
  // The share of pieces that are lost in the long run.
  loss_rate: Chance,
  // How much a piece's fate follows the one before. At 0, losses are independent, and toward 1,
  // both bursts and good spells get longer.
  correlation: Chance,
}

// The mean number of pieces in a burst of losses.
pub fn Channel.mean_burst(self) -> F64 { 1.0 / @step(1).chance(:lost, :arrived) }

// The mean number of pieces in a good spell.
pub fn Channel.mean_good_spell(self) -> F64 { 1.0 / @step(1).chance(:arrived, :lost) }

// How the fate of one piece bears on that of a later one.
pub type Step { chances: [[F64; 2]; 2] }

// Returns the step between two pieces whose numbers are `distance` apart.
internal fn Channel.step(self, distance: Int) -> Step {
  // This model is the same as one that either keeps its state, or else draws it afresh.
  kept = @correlation.pow(F64(distance))
  drawn_good = (1.0 - kept) * (1.0 - @loss_rate)
  drawn_burst = (1.0 - kept) * @loss_rate
  Step { chances: [[kept + drawn_good, drawn_burst], [drawn_good, kept + drawn_burst]] }
}

pub fn Step.chance(self, earlier: Fate, later: Fate) -> F64 { @chances[Int(earlier)][Int(later)] }

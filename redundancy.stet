// Learns how losses cluster on a channel, and chooses the cheapest mix of repair pieces and
// interleaving that meets a delivery target in time. The encoding itself is left to the caller.

pub module

import ./src/channel
import ./src/history
import ./src/planner
import ./src/plans
import ./src/ratings

must only panic explicitly

pub type BlockSize = plans.BlockSize
pub type RepairCount = plans.RepairCount
pub type Depth = plans.Depth
pub type Percent = plans.Percent
pub type Interval = plans.Interval
pub type Plan = plans.Plan
pub type Limits = plans.Limits
pub type Chance = channel.Chance
pub type Channel = channel.Channel
pub type Rating = ratings.Rating
pub type Target = planner.Target
pub type Advice = planner.Advice
pub type NoPlanFits = planner.NoPlanFits
pub type Planner = planner.Planner
pub type PieceNumber = history.PieceNumber
pub type Fate = channel.Fate
pub type Receipt = history.Receipt
pub type Tally = history.Tally

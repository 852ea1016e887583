// Chooses a plan that stays cheapest when up to a stated number of its estimates go wrong.

pub module

import ./plan

pub type Overrun = plan.Overrun
pub type Estimate = plan.Estimate
pub type Plan = plan.Plan
pub type BadPlan = plan.BadPlan

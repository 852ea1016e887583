// The exact chance that a plan's bill is above an amount. This file is only for proofs, and none of
// it is compiled.

import ./chance { are_chances, million }
import ./plan { Estimate, Plan, overruns_of, usual_total }

// All that a plan's bill depends on. The lists have an item for each of its elements.
pub spec data Odds { usual: Int, overruns: List<Int>, chances: List<Int> }

pub spec fn odds_of(estimates: [Estimate], chances: [Int], elements: [Int]) -> Odds {
  Odds {
    usual: usual_total(estimates, elements),
    overruns: overruns_of(estimates, elements),
    chances: chances_of(chances, elements),
  }
}

pub spec fn odds_of_plan(plan: Plan, chances: [Int]) -> Odds {
  Odds {
    usual: plan.usual_cost,
    overruns: plan.overruns,
    chances: chances_of(chances, plan.elements),
  }
}

pub spec fn chances_of(chances: [Int], elements: [Int]) -> [Int] {
  elements.map(element => chances.get(element) else 0)
}

pub spec fn Odds.is_valid(self) -> Bool {
  are_chances(@overruns.size, @chances) and every overrun in @overruns { overrun >= 0 }
}

// The chance that the bill is above `amount`, rounded up to a millionth.
pub spec fn Odds.true_risk(self, amount: Int) -> Int {
  opaque

  count = @overruns.size
  (million * @weight_above(count, amount)).ceil_div(million.power(count))
}

// The chance that the bill is above `amount` if only the first `count` elements can overrun, times
// a million for each of them. The last one either overruns or doesn't, whatever the others do.
pub spec fn Odds.weight_above(self, count: Int, amount: Int) -> Int {
  decreases count

  if count <= 0 {
    return if @usual > amount { 1 } else { 0 }
  }

  overrun = @overruns.get(count - 1) else 0
  chance = @chances.get(count - 1) else 0
  chance * @weight_above(count - 1, amount - overrun)
    + (million - chance) * @weight_above(count - 1, amount)
}

// The overruns, with 0 in place of each that has no chance.
pub spec fn Odds.possible(self) -> [Int] {
  range_list(0, @overruns.size).map(at => {
    if (@chances.get(at) else 0) > 0 { @overruns.get(at) else 0 } else { 0 }
  })
}

// The highest bill that can occur.
pub spec fn Odds.highest_bill(self) -> Int { @usual + @possible().sum() }

// A stated risk may be that of an amount which is lower by this much: a 100,000th of the overruns'
// total for each element, if that total is above 100,000.
pub spec fn Odds.slack(self) -> Int { @slack_for(@overruns.sum()) }

// The same, if only overruns with this total count.
pub spec fn Odds.slack_for(self, total: Int) -> Int {
  if total > 100_000 { @overruns.size * (total / 100_000) } else { 0 }
}

// The total of the overruns that are smaller than this one.
pub spec fn Odds.total_below(self, overrun: Int) -> Int {
  @overruns.sum(other => if other < overrun { other } else { 0 })
}

pub spec fn Odds.is_huge(self, overrun: Int) -> Bool { overrun > 10 * @total_below(overrun) }

// The same plan, with each cost multiplied by this.
pub spec fn Odds.times(self, factor: Int) -> Odds {
  Odds { ..self, usual: factor * @usual, overruns: @overruns.map(overrun => factor * overrun) }
}

// The true risk is certain below the usual cost, and is 0 exactly from the highest bill up.
pub proof fn Odds.true_risk_at_the_ends(self, amount: Int) {
  require @is_valid()
  claim 0 <= @true_risk(amount) <= million
  claim if amount < @usual { @true_risk(amount) == million }
  claim (@true_risk(amount) == 0) == (amount >= @highest_bill())

  @weight_at_the_ends(@overruns.size, amount)
}

pub proof fn Odds.weight_at_the_ends(self, count: Int, amount: Int) {
  require @is_valid(), 0 <= count <= @overruns.size
  claim 0 <= @weight_above(count, amount) <= million.power(count)
  claim if amount < @usual { @weight_above(count, amount) == million.power(count) }
  claim (@weight_above(count, amount) == 0) == (amount >= @usual + @possible()[..count].sum())

  if count > 0 {
    last = count - 1
    left = amount - @overruns[last]
    @weight_at_the_ends(last, left)
    @weight_at_the_ends(last, amount)
    weighted_sum(
      @chances[last],
      million.power(last),
      @weight_above(last, left),
      @weight_above(last, amount),
    )
  }
}

proof fn weighted_sum(chance: Int, whole: Int, late: Int, other: Int) {
  require 0 <= chance <= million, 0 <= late <= whole, 0 <= other <= whole

  spec sum = chance * late + (million - chance) * other
  claim 0 <= sum <= million * whole
  claim if late == whole and other == whole { sum == million * whole }
  claim (sum == 0) == ((chance == 0 or late == 0) and (chance == million or other == 0))
}

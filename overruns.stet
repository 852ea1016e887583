// Chooses a plan that stays cheapest when up to a stated number of its estimates go wrong, or one
// that can promise a low bill at a stated risk.
//
// You give an estimate for each element, and a solver. The solver is passed a cost for each
// element, in the order of the estimates, and returns the positions of the elements in a cheapest
// plan. It has to choose among the same plans on every call. If it fails, as it might when there's
// no plan at all, its failure is passed on to you.
//
// Each call has its own claims, since those are what an importer can rely on, and Stet has no way
// to share them. A spec function can't hold a `before` rule or ask whether the call succeeds, nor
// can one both look at the calls of `ask` and be passed the solver. So a few short lines repeat.

pub module

must only panic explicitly

// The search ends as long as each call of the solver does. A `claim terminates` would have to cover
// the solver too, and this line asks nothing of an importer's code.
must terminate

import ./chance { are_chances, check_chances, checked_risk, million }
import ./forecast
import ./odds
import ./plan
import ./quote
import ./search { most_calls }
import ./solver { ask, gives_only_plans, has_given_only_plans, may_ask }
import ./unit { checked_unit }

pub type Overrun = plan.Overrun
pub type Estimate = plan.Estimate
pub type Plan = plan.Plan
pub type BadPlan = plan.BadPlan
pub type Choice = search.Choice
pub type Millionths = chance.Millionths
pub type BadChance = chance.BadChance
pub type BadUnit = unit.BadUnit
pub type Forecast = forecast.Forecast
pub type Promise = forecast.Promise
pub type Quote = quote.Quote
pub type HighestLevel = quote.HighestLevel

// This is only for proofs about a forecast.
pub type Odds = odds.Odds

// Returns the plan whose cost is lowest when up to `allowed` of its estimates go wrong.
pub fn choose<E>(
  estimates: [Estimate],
  allowed: Size,
  solve: fn([Int]) -> List<Int> fails E,
) -> Choice fails BadPlan | E {
  claim if succeeds { result.allowed == allowed and result.is_priced_by(estimates) }

  // The plan is the best that the solver returned, and if the solver is exact, the best of all.
  claim if succeeds { search.is_best_answer(estimates, result) }
  claim if succeeds { search.is_best_from(solve, estimates, result) }

  // The solver is called at most twice for each different overrun, and the call succeeds exactly
  // when it returns only plans.
  claim ask called and ask.calls.size <= most_calls(estimates)
  claim before ask(given, _) { may_ask(estimates, given) }
  claim succeeds == has_given_only_plans(estimates)
  claim if gives_only_plans(solve, estimates) { succeeds }

  [choice] = search.best_choices(estimates, [allowed], solve) else panic("one level has one choice")
  choice
}

// Returns a choice for each level of caution from 0 to `max_allowed`, at that position in the list.
// The levels share the solver's answers, which saves calls over a `choose` for each.
pub fn choose_up_to<E>(
  estimates: [Estimate],
  max_allowed: Size,
  solve: fn([Int]) -> List<Int> fails E,
) -> List<Choice> fails BadPlan | E {
  claim if succeeds {
    result.size == max_allowed + 1 and every allowed, choice in result {
      choice.allowed == allowed and choice.is_priced_by(estimates)
    }
  }

  // Allowing more overruns never lowers the worst cost.
  claim if succeeds {
    every more in 0..result.size {
      every fewer in 0..more { result[fewer].worst_cost <= result[more].worst_cost }
    }
  }

  claim if succeeds {
    every choice in result { search.is_best_answer(estimates, choice) }
  }

  claim if succeeds {
    every choice in result { search.is_best_from(solve, estimates, choice) }
  }

  claim ask called and ask.calls.size <= most_calls(estimates)
  claim before ask(given, _) { may_ask(estimates, given) }
  claim succeeds == has_given_only_plans(estimates)
  claim if gives_only_plans(solve, estimates) { succeeds }

  search.best_choices(estimates, search.levels_up_to(max_allowed), solve)
}

// Returns the solver's answer that can promise the least, at a risk of at most `accepted`
// millionths. The solver gets the calls that `choose_up_to` makes, and then one at average costs. A
// plan that it didn't return may be better.
pub fn choose_by_risk<E>(
  estimates: [Estimate],
  chances: [Int],
  accepted: Int,
  highest_level: HighestLevel,
  solve: fn([Int]) -> List<Int> fails E,
) -> Quote fails BadChance | BadPlan | E {
  spec is_good_input = are_chances(estimates.size, chances) and 0 <= accepted <= million

  // The promise is the plan's own, and no plan that the solver returned has a better one.
  claim if succeeds { result.is_right_for(estimates, chances, accepted) }
  claim if succeeds {
    quote.is_best_answer(estimates, chances, accepted, 1, result)
  }

  claim if succeeds {
    quote.is_best_from(solve, estimates, chances, accepted, 1, result)
  }

  // Bad input never reaches the solver, and with good input only the solver can fail the call.
  claim (ask called) == is_good_input and ask.calls.size <= most_calls(estimates) + 1
  claim before ask(given, _) { may_ask(estimates, given) }
  claim succeeds == (is_good_input and has_given_only_plans(estimates))

  check_chances(estimates.size, chances)
  quote.best_quote(estimates, chances, checked_risk(accepted), highest_level, 1, solve)
}

// The same as `choose_by_risk`, with the same calls of the solver, but it compares the answers'
// promises after rounding them as `Forecast.promise_rounded` does.
pub fn choose_by_risk_rounded<E>(
  estimates: [Estimate],
  chances: [Int],
  accepted: Int,
  highest_level: HighestLevel,
  unit: Int,
  solve: fn([Int]) -> List<Int> fails E,
) -> Quote fails BadChance | BadUnit | BadPlan | E {
  spec is_good_input =
    are_chances(estimates.size, chances) and 0 <= accepted <= million and unit >= 1

  claim if succeeds { result.is_rounded_for(estimates, chances, accepted, unit) }
  claim if succeeds and unit == 1 { result.is_right_for(estimates, chances, accepted) }
  claim if succeeds {
    quote.is_best_answer(estimates, chances, accepted, unit, result)
  }

  claim if succeeds {
    quote.is_best_from(solve, estimates, chances, accepted, unit, result)
  }

  claim (ask called) == is_good_input and ask.calls.size <= most_calls(estimates) + 1
  claim before ask(given, _) { may_ask(estimates, given) }
  claim succeeds == (is_good_input and has_given_only_plans(estimates))

  check_chances(estimates.size, chances)
  quote.best_quote(
    estimates,
    chances,
    checked_risk(accepted),
    highest_level,
    checked_unit(unit),
    solve,
  )
}

// Chooses a plan that stays cheapest when up to a stated number of its estimates go wrong, or one
// that can promise a low bill at a stated risk.
//
// You give an estimate for each element, and a solver. The solver is passed a cost for each
// element, in the order of the estimates, and returns the positions of the elements in a cheapest
// plan. It has to choose among the same plans on every call. If it fails, as it might when there's
// no plan at all, its failure is passed on to you.
//
// Each call has its own claims, since those are what an importer can rely on, and Stet has no way
// to share them. A spec function can't hold a `before` rule or ask whether the call succeeds, nor
// can one both look at the calls of `ask` and be passed the solver. So a few short lines repeat.

pub module

must only panic explicitly

// The search ends as long as each call of the solver does. A `claim terminates` would have to cover
// the solver too, and this line asks nothing of an importer's code.
must terminate

import ./candidates { are_average }
import ./chance { are_chances, check_chances, checked_risk, million }
import ./forecast { lowest_amount, rounded_amount }
import ./odds { odds_of }
import ./plan
import ./quote
import ./search { most_calls, usual_costs }
import ./solver {
  answers, ask, can_return, gives_only_plans, has_answered, has_given_only_plans, has_never_missed,
  may_ask, never_misses,
}
import ./unit { Unit, checked_unit }

pub type Overrun = plan.Overrun
pub type Estimate = plan.Estimate
pub type Plan = plan.Plan
pub type BadPlan = plan.BadPlan
pub type Choice = search.Choice
pub type Millionths = chance.Millionths
pub type BadChance = chance.BadChance
pub type BadUnit = unit.BadUnit
pub type Forecast = forecast.Forecast
pub type Promise = forecast.Promise
pub type Quote = quote.Quote

// This is only for proofs about a forecast.
pub type Odds = odds.Odds

// This isn't a Size, so that `Int.max_value()` can stand for every level.
pub type HighestLevel = Int where it >= 0

// Returns the plan whose cost is lowest when up to `allowed` of its estimates go wrong.
pub fn choose<E>(
  estimates: [Estimate],
  allowed: Size,
  solve: fn([Int]) -> List<Int> fails E,
) -> Choice fails BadPlan | E {
  claim if succeeds { result.allowed == allowed and result.is_priced_by(estimates) }
  claim if succeeds { search.is_best_answer(estimates, result) }
  claim if succeeds { search.is_best_from(solve, estimates, result) }

  // The solver is called at most twice for each different overrun, and the call succeeds exactly
  // when it returns only plans.
  claim ask called and ask.calls.size <= most_calls(estimates)
  claim before ask(given, _) { may_ask(estimates, given) }
  claim succeeds == has_given_only_plans(estimates)
  claim if gives_only_plans(solve, estimates) { succeeds }

  [choice] = search.best_choices(estimates, [allowed], solve) else panic("one level has one choice")
  choice
}

// Returns a choice for each level of caution from 0 to `max_allowed`, at that position in the list.
// The levels share the solver's answers, which saves calls over a `choose` for each.
pub fn choose_up_to<E>(
  estimates: [Estimate],
  max_allowed: Size,
  solve: fn([Int]) -> List<Int> fails E,
) -> List<Choice> fails BadPlan | E {
  claim if succeeds {
    result.size == max_allowed + 1 and every allowed, choice in result {
      choice.allowed == allowed and choice.is_priced_by(estimates)
    }
  }

  // Allowing more overruns never lowers the worst cost.
  claim if succeeds {
    every more in 0..result.size {
      every fewer in 0..more { result[fewer].worst_cost <= result[more].worst_cost }
    }
  }

  claim if succeeds {
    every choice in result { search.is_best_answer(estimates, choice) }
  }

  claim if succeeds {
    every choice in result { search.is_best_from(solve, estimates, choice) }
  }

  claim ask called and ask.calls.size <= most_calls(estimates)
  claim before ask(given, _) { may_ask(estimates, given) }
  claim succeeds == has_given_only_plans(estimates)
  claim if gives_only_plans(solve, estimates) { succeeds }

  search.best_choices(estimates, levels_up_to(max_allowed), solve)
}

// Returns the solver's answer that can promise the least, at a risk of at most `accepted`
// millionths. The solver gets the calls that `choose_up_to` makes, and then one at average costs. A
// plan that it didn't return may be better.
pub fn choose_by_risk<E>(
  estimates: [Estimate],
  chances: [Int],
  accepted: Int,
  highest_level: HighestLevel,
  solve: fn([Int]) -> List<Int> fails E,
) -> Quote fails BadChance | BadPlan | E {
  spec is_good_input = are_chances(estimates.size, chances) and 0 <= accepted <= million

  claim if succeeds { result.is_right_for(estimates, chances, accepted) }

  // Bad input never reaches the solver. It gets the usual costs first and the average ones last,
  // and never a cost that couldn't occur.
  claim (ask called) == is_good_input
  claim before ask(given, _) { may_ask(estimates, given) }
  claim if succeeds {
    last ask(given, _) returned _ and are_average(estimates, chances, given)
  }

  claim ask.calls.size <= most_calls(estimates) + 1

  // With good input, it succeeds exactly when the solver returns only plans.
  claim succeeds == (is_good_input and has_given_only_plans(estimates))

  // The plan is one that the solver returned.
  claim if succeeds { has_answered(result.plan.elements) }

  // Its promise is never above that of the plan that ignores overruns.
  claim if succeeds {
    answers().first() is some(usual)
      and result.promise.amount <= lowest_amount(odds_of(estimates, chances, usual), accepted)
  }

  // Nor does it lose to any other plan that the solver returned.
  claim if succeeds {
    every answer in answers() {
      not result.loses_to(odds_of(estimates, chances, answer), accepted)
    }
  }

  // In a tie, the plan that the solver returned first is kept.
  claim if succeeds {
    result.is_first_best_of(estimates, chances, accepted, 1, answers())
  }

  // For a solver that only computes, in terms that an importer's proof can use.
  claim if succeeds {
    solve(usual_costs(estimates)) returns usual
      and result.promise.amount <= lowest_amount(odds_of(estimates, chances, usual), accepted)
  }

  claim if succeeds { can_return(solve, result.plan.elements) }

  check_chances(estimates.size, chances)
  best_quote(estimates, chances, checked_risk(accepted), highest_level, 1, solve)
}

// The same as `choose_by_risk`, with the same calls of the solver, but it compares the answers'
// promises after rounding them as `Forecast.promise_rounded` does.
pub fn choose_by_risk_rounded<E>(
  estimates: [Estimate],
  chances: [Int],
  accepted: Int,
  highest_level: HighestLevel,
  unit: Int,
  solve: fn([Int]) -> List<Int> fails E,
) -> Quote fails BadChance | BadUnit | BadPlan | E {
  spec is_good_input =
    are_chances(estimates.size, chances) and 0 <= accepted <= million and unit >= 1

  claim if succeeds { result.is_rounded_for(estimates, chances, accepted, unit) }
  claim if succeeds and unit == 1 { result.is_right_for(estimates, chances, accepted) }

  // Bad input never reaches the solver. It gets the usual costs first and the average ones last,
  // and never a cost that couldn't occur.
  claim (ask called) == is_good_input
  claim before ask(given, _) { may_ask(estimates, given) }
  claim if succeeds {
    last ask(given, _) returned _ and are_average(estimates, chances, given)
  }

  claim ask.calls.size <= most_calls(estimates) + 1

  // With good input, it succeeds exactly when the solver returns only plans.
  claim succeeds == (is_good_input and has_given_only_plans(estimates))

  // The plan is one that the solver returned.
  claim if succeeds { has_answered(result.plan.elements) }

  // Its figure is never above that of the plan that ignores overruns.
  claim if succeeds {
    answers().first() is some(usual)
      and result.promise.amount
        <= rounded_amount(odds_of(estimates, chances, usual), accepted, unit)
  }

  // Nor does it lose to any other plan that the solver returned.
  claim if succeeds {
    every answer in answers() {
      not result.loses_to_rounded(odds_of(estimates, chances, answer), accepted, unit)
    }
  }

  // In a tie, the plan that the solver returned first is kept.
  claim if succeeds {
    result.is_first_best_of(estimates, chances, accepted, unit, answers())
  }

  // For a solver that only computes, in terms that an importer's proof can use.
  claim if succeeds {
    solve(usual_costs(estimates)) returns usual
      and result.promise.amount
        <= rounded_amount(odds_of(estimates, chances, usual), accepted, unit)
  }

  claim if succeeds { can_return(solve, result.plan.elements) }

  check_chances(estimates.size, chances)
  best_quote(estimates, chances, checked_risk(accepted), highest_level, checked_unit(unit), solve)
}

// Both ways of choosing by risk, once their input is checked. They explain these claims.
fn best_quote<E>(
  estimates: [Estimate],
  chances: [Int],
  accepted: Millionths,
  highest_level: HighestLevel,
  unit: Unit,
  solve: fn([Int]) -> List<Int> fails E,
) -> Quote fails BadPlan | E {
  proved require are_chances(estimates.size, chances)
  claim if succeeds { result.is_rounded_for(estimates, chances, accepted, unit) }
  claim if succeeds and unit == 1 { result.is_right_for(estimates, chances, accepted) }
  claim ask called
  claim before ask(given, _) { may_ask(estimates, given) }
  claim if succeeds {
    last ask(given, _) returned _ and are_average(estimates, chances, given)
  }

  claim ask.calls.size <= most_calls(estimates) + 1
  claim succeeds == has_given_only_plans(estimates)
  claim if succeeds { has_answered(result.plan.elements) }
  claim if succeeds {
    answers().first() is some(usual)
      and result.promise.amount
        <= rounded_amount(odds_of(estimates, chances, usual), accepted, unit)
  }

  claim if succeeds {
    every answer in answers() {
      not result.loses_to_rounded(odds_of(estimates, chances, answer), accepted, unit)
    }
  }

  claim if succeeds {
    result.is_first_best_of(estimates, chances, accepted, unit, answers())
  }

  claim if succeeds {
    solve(usual_costs(estimates)) returns usual
      and result.promise.amount
        <= rounded_amount(odds_of(estimates, chances, usual), accepted, unit)
  }

  claim if succeeds { can_return(solve, result.plan.elements) }

  levels = levels_up_to(min(highest_level, estimates.size))
  returned = candidates.collect(estimates, chances, levels, solve)
  quote.best_of(proof_only(estimates), returned, chances, accepted, unit)
}

fn levels_up_to(max_allowed: Size) -> List<Size> {
  List.filled_by(max_allowed + 1, allowed => Size(allowed))
}

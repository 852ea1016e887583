#!/bin/sh
# Adds the package to a new project, as a user would. An importer checks the generic code again for
# its own solver, and can be refused or warned where this project's own proofs pass.
# Run it from the project's top. With nothing cached, it takes a minute or two.
set -eu

package=$PWD
project=$(mktemp -d)
trap 'rm -rf "$project"' EXIT
cd "$project"
stet new . tool empty > /dev/null

added=$(stet add "$package" local/overruns 2>&1) || { echo "$added"; exit 1; }
case $added in
  *"may not terminate"*) echo "$added"; exit 1 ;;
esac

# README.md's example prints the block that follows it.
readme_block() {
  awk -v wanted="$1" '/^```/ { fences++; next } fences == 2 * wanted - 1' "$package/README.md"
}

readme_block 1 > src/main.stet
printed=$(stet run)
[ "$printed" = "$(readme_block 2)" ] || { echo "$printed"; exit 1; }

cat > src/main.stet <<'END'
import local/overruns { Estimate }
import tasks

// This solver uses a port and tasks, has a loop that nothing shows to end, and calls the package
// itself. None of that may stop a program from using the package.
fn cheapest_one(costs: [Int]) -> List<Int> {
  while Random.below(2) == 0 {}
  certain = tasks.map(costs, cost => Estimate { usual: cost, overrun: 0 })
  inner = overruns.choose(certain, 0, same => [same.find_min_by(cost => cost) else panic("empty")])
  inner.plan.elements
}

fn main() {
  estimates = [Estimate { usual: 10, overrun: 30 }, Estimate { usual: 12, overrun: 9 }]
  var calls = 0
  choices = overruns.choose_up_to(estimates, 1, costs => {
    calls += 1
    cheapest_one(costs)
  })

  Console.print("{choices.map(choice => choice.worst_cost)} after {calls} calls")
  quote = overruns.choose_by_risk(estimates, [100_000, 100_000], 50_000, 1, cheapest_one)
  Console.print("promising {quote.promise.amount}")
  rounded = overruns.choose_by_risk_rounded(estimates, [100_000, 0], 50_000, 1, 5, cheapest_one)
  Console.print("or {rounded.promise.amount}")
}
END

stet prove
printed=$(stet run)
[ "$printed" = "[10, 21] after 4 calls
promising 21
or 15" ] || { echo "$printed"; exit 1; }

cat > src/main.stet <<'END'
import local/overruns { Choice, Estimate, Forecast, Plan, Quote }

// This solver only computes, so a program's own claims can rest on the package's.
fn cheapest_one(costs: [Int]) -> List<Int> {
  if costs.find_min_by(cost => cost) is some(element) { [element] } else { [] }
}

// The call succeeds, with one of the solver's plans.
fn chosen(estimates: [Estimate], allowed: Size) -> List<Int> {
  claim succeeds and result.size <= 1

  overruns.choose(estimates, allowed, cheapest_one).plan.elements
}

// The choice is no worse than the plan that ignores overruns.
fn against_usual(estimates: [Estimate], allowed: Size) -> (Int, Int) {
  claim if succeeds { result.0 <= result.1 }

  usual = Plan(estimates, cheapest_one(estimates.map(estimate => estimate.usual)))
  (overruns.choose(estimates, allowed, cheapest_one).worst_cost, usual.worst_cost(allowed))
}

// No other plan is better, whichever call made the choice.
fn against_rival(estimates: [Estimate], allowed: Size, element: Int) -> (Int, Int) {
  claim if succeeds { result.0 <= result.1 }

  rival = Plan(estimates, [element])
  (overruns.choose(estimates, allowed, cheapest_one).worst_cost, rival.worst_cost(allowed))
}

fn listed_against_rival(estimates: [Estimate], allowed: Size, element: Int) -> (Int, Int) {
  claim if succeeds { result.0 <= result.1 }

  rival = Plan(estimates, [element])
  choices = overruns.choose_up_to(estimates, allowed, cheapest_one)
  (choices[allowed].worst_cost, rival.worst_cost(allowed))
}

// The promise's risk is accepted, and it's no higher than that of the plan that ignores overruns.
fn promise_against_usual(estimates: [Estimate], chances: [Int], accepted: Int) -> (Int, Int, Int) {
  claim if succeeds { result.0 <= accepted and result.1 <= result.2 }

  usual = Plan(estimates, cheapest_one(estimates.map(estimate => estimate.usual)))
  promise = overruns.choose_by_risk(estimates, chances, accepted, 1, cheapest_one).promise
  (promise.risk, promise.amount, Forecast(usual, chances).promise(accepted).amount)
}

// The same holds of round figures, for any unit.
fn rounded_against_usual(estimates: [Estimate], chances: [Int], unit: Int) -> (Int, Int, Int) {
  claim if succeeds { result.0 <= 50_000 and result.1 <= result.2 }

  usual = Plan(estimates, cheapest_one(estimates.map(estimate => estimate.usual)))
  quote = overruns.choose_by_risk_rounded(estimates, chances, 50_000, 1, unit, cheapest_one)
  usual_promise = Forecast(usual, chances).promise_rounded(50_000, unit)
  (quote.promise.risk, quote.promise.amount, usual_promise.amount)
}

// A claim may name the terms that the package's types have as methods.
fn named_choice(estimates: [Estimate]) -> Choice {
  claim if succeeds { result.is_priced_by(estimates) }
  claim if succeeds { result.is_no_worse_than_any_answer(estimates) }

  overruns.choose(estimates, 1, cheapest_one)
}

fn named_quote(estimates: [Estimate], chances: [Int]) -> (Quote, Forecast) {
  claim if succeeds { result.0.is_right_for(estimates, chances, 50_000) }
  claim if succeeds { result.0.promise.is_right_for(result.1.odds, 50_000) }
  claim if succeeds { result.0.plan.elements.size <= 1 }
  claim if succeeds { not result.0.beats(result.1.odds, 50_000) }
  claim if succeeds { not result.0.loses_to(result.1.odds, 50_000) }

  quote = overruns.choose_by_risk(estimates, chances, 50_000, 1, cheapest_one)
  (quote, Forecast(quote.plan, chances))
}

// A program that gives no unit doesn't have to handle a BadUnit.
fn unrounded(estimates: [Estimate], chances: [Int]) -> Int
    fails overruns.BadChance | overruns.BadPlan {
  quote = overruns.choose_by_risk(estimates, chances, 50_000, 1, cheapest_one)
  Forecast(quote.plan, chances).promise(50_000).amount
}

fn main() {
  estimates = [Estimate { usual: 10, overrun: 30 }, Estimate { usual: 12, overrun: 9 }]
  Console.print("{chosen(estimates, 1)} {against_usual(estimates, 1)}")
  Console.print("{against_rival(estimates, 1, 0)} {listed_against_rival(estimates, 1, 0)}")
  Console.print("{promise_against_usual(estimates, [100_000, 100_000], 50_000)}")
  Console.print("{rounded_against_usual(estimates, [0, 0], 5)} {unrounded(estimates, [0, 0])}")
  Console.print("{named_choice(estimates).worst_cost} {named_quote(estimates, [0, 0]).0.promise}")
}
END

stet prove

# overruns
This package chooses a plan that stays cheap when some of its estimates go wrong. A plan is a set of elements, such as the roads of a route or the members of a team. You give each element a usual cost and a possible overrun, and you supply your ordinary solver, which finds the cheapest plan at fixed costs. The package calls that solver a few times, by the method of Bertsimas and Sim, and returns the plan with the lowest worst cost. If you know how likely each overrun is, it can also give you a figure to quote.

## Choosing a plan
Add the package with `stet add DIR local/overruns`, where DIR is this folder. This program picks two of four suppliers, first by how many overruns it allows for, and then by the risk that it accepts.

```stet
import local/overruns { Estimate, Forecast, Plan }

// An ordinary solver, which picks the two cheapest suppliers.
fn cheapest_two(costs: [Int]) -> List<Int> {
  var suppliers = List.filled_by(costs.size, supplier => supplier)
  suppliers.sort_by(supplier => costs[supplier])
  suppliers.truncate(2)
  suppliers
}

fn main() {
  estimates = [
    Estimate { usual: 10, overrun: 30 },
    Estimate { usual: 12, overrun: 9 },
    Estimate { usual: 14, overrun: 9 },
    Estimate { usual: 22, overrun: 0 },
  ]

  for choice in overruns.choose_up_to(estimates, 2, cheapest_two) {
    Console.print("{choice.allowed}: {choice.plan.elements} costs at most {choice.worst_cost}")
  }

  // Each supplier overruns 10% of the time. I accept a risk of 5%, and try the levels up to 2.
  chances = [100_000, 100_000, 100_000, 100_000]
  quote = overruns.choose_by_risk(estimates, chances, 50_000, 2, cheapest_two)
  Console.print("{quote.plan.elements} promises {quote.promise.amount}")
  Console.print("  with a risk of {quote.promise.risk} in a million")

  tens = overruns.choose_by_risk_rounded(estimates, chances, 50_000, 2, 10, cheapest_two)
  Console.print("in tens, {tens.plan.elements} promises {tens.promise.amount}")

  // Any plan has risks and promises, including one of my own.
  mine = Forecast(Plan(estimates, [0, 1]), chances)
  Console.print("[0, 1] promises {mine.promise(50_000).amount}")
  Console.print("  and its risk of costing over 35 is {mine.risk(35)}")
}
```
```
0: [0, 1] costs at most 22
1: [1, 2] costs at most 35
2: [1, 3] costs at most 43
[1, 2] promises 35
  with a risk of 10000 in a million
in tens, [1, 2] promises 40
[0, 1] promises 52
  and its risk of costing over 35 is 100000
```

The number of overruns that you allow for is called the *level*. A plan's *worst cost* at a level is its usual cost plus that many of its largest overruns. Costs are Ints, so count in a small unit such as cents. A usual cost may be negative.

Your solver is passed a cost for each element, and returns the positions of the elements in a cheapest plan. It has to choose among the same plans each time, and it may keep state or use ports. If it fails, you get its failure. If any of its answers has an unknown or repeated element, the call fails with `BadPlan`. demo/main.stet uses a shortest path as its solver.

| Call | What it does |
|-|-|
| `choose(estimates, allowed, solve)` | It returns the `Choice` for one level, which has `allowed`, `plan` and `worst_cost`. |
| `choose_up_to(estimates, max_allowed, solve)` | It returns a `Choice` for each level from 0 to `max_allowed`. Levels above the largest plan's size add nothing. |
| `Plan(estimates, elements)` | It prices a plan of your own. Every plan has its `elements`, in the order given, and a `usual_cost`. |
| `plan.worst_cost(allowed)` | It returns the plan's worst cost at any level. |
| `plan.worst_elements(allowed)` | It lists the elements that overrun in that case, largest overrun first. |

## Promising a figure
Chances and risks are in millionths, so 50,000 is 5%. Give a chance for every estimate, even those that aren't in the plan. Elements are taken to overrun independently, and by their whole overrun.

The *risk* of an amount is the chance that the bill is above it. A plan's *promise* is the lowest `amount`, from its usual cost up, whose risk you accept. It comes with that `risk`, and with the lowest `level` whose worst cost covers it.

| Call | What it does |
|-|-|
| `choose_by_risk(estimates, chances, accepted, highest_level, solve)` | It returns a `Quote`, which has a `plan` and its `promise`. |
| `choose_by_risk_rounded(estimates, chances, accepted, highest_level, unit, solve)` | It does the same, but compares round figures. |
| `Forecast(plan, chances)` | It works out any plan's risks. You can then ask for its `risk(amount)`, `promise(accepted)` or `promise_rounded(accepted, unit)`. |

To choose by risk, the package makes the calls that `choose_up_to` makes for `highest_level`, and then one at average costs. An average cost is the usual cost plus the overrun times its chance, rounded down. Of all the solver's answers, the lowest figure wins, then the lower risk, and then the earlier answer. A `highest_level` above the number of elements counts as that number, so `Int.max_value()` means every level.

A *round figure* is the multiple of your unit that's closest to the promise, among those whose risk you accept, or the higher if two are as close. So it can only round down if you accept a risk of 1,000,000. It has its own risk and level. It may pass the cost with every overrun by less than one unit, and then has no risk and that cost's level. Zero and negative multiples count, and a unit of 1 changes nothing.

The wrong number of chances, or a chance or accepted risk outside 0 to 1,000,000, fails with `BadChance`. A unit below 1 fails with `BadUnit`. The solver isn't called in either case.

## Limits
**What you pass in**
- An `Estimate` panics if its overrun is negative or its highest cost doesn't fit in an Int, so check numbers from outside first.
- A plan whose total doesn't fit in an Int, either as usual or with every overrun, is a `BadPlan` however few overruns you allow. So don't use a number near `Int.max_value()` for an overrun that has no limit.
- A level outside 0 to 2^56 panics. Only `highest_level` may be higher.
- If no multiple of the unit both fits in an Int and has a risk that you accept, the promise is given and compared unrounded.
- Nothing checks that your solver is exact. If it isn't, the worst costs are still right, but a better plan may be missed.
- A program that says `must not panic` can't choose or make a forecast.

**A stated risk can be too high,** though it's never too low. So a promise is safe, but it may be higher than it need be, and a plan that's truly better may lose.
- A stated risk is the true risk rounded up to a millionth, or one millionth more. That extra millionth can cost a whole overrun. For 21 overruns of 1,000 with even chances, the risk of 10,000 is stated as 500,001, so accepting 500,000 promises 11,000.
- If a plan's overruns total more than 100,000, you may be told the risk of a lower amount, or something in between. That amount is lower by at most a 100,000th of the total for each of the plan's elements. This matters most when the total is over 100,000 times the overruns' greatest common divisor. A round figure can then be a whole unit too high, and a plan of over 100,000 elements can promise two or three times what's needed.
- An overrun is *huge* if it's over ten times the total of the plan's smaller ones. For an amount that it would break alone, only those smaller overruns count toward the total above. So a bridge that almost never fails doesn't blur the risks of the roads.

**Choosing by risk only compares the solver's answers.**
- A plan that the solver never returned may be better, even if the solver is exact.
- More levels aren't always better, since another `highest_level` may lead the solver to other plans.
- The unit that you count in changes no plan's risks, but it can change which plan is chosen, since average costs round down. Of two elements that both take 10 minutes and may take 9 more, the riskier can win in minutes and the safer in seconds.

**Time and memory**
- Most searches are quick. For routes among a million streets (bench/main.stet), one level took 13 to 22 calls of the solver and 0.1 s besides, and the levels up to 100 took 188 calls and 0.5 s. The levels up to 10 among ten million streets took 1.1 s.
- Where many plans tie or nearly tie, a search can take two calls for each different overrun. So one level under a price cap can take a minute. Picking 10 of 100,000 elements that all have the same highest cost, and allowing 10 overruns, took 78 s and about 131,000 calls.
- Every level of a large plan can take gigabytes, and a call or two for each level. Picking 30,000 of 60,000 with `choose_up_to` took 90 s and 4.3 GB.
- A forecast of 1,000 elements takes about 0.2 s at most, however large the overruns, and questions to it take almost no time. Its time grows in step with the plan's size up to 100,000 elements, and with the square beyond that.
- Choosing by risk keeps each different answer until it ends, but rules most of them out without a forecast. Every level took 5 s for routes among half a million streets, and 12 s and 0.3 GB to pick 5,000 of 10,000.
- Large plans that tie on a very coarse figure can take minutes, since each may need a forecast. Picking 5,000 of 10,000, with a shared overrun of 3,000,000,000 and a unit of 2,000,000,000, was stopped after 280 s.

## What's proved
The compiler proves these for every input, and for any solver that doesn't itself call this package. Those about a result are for calls that return one.

**Choosing for a level**
- A plan's worst cost is exactly its usual cost plus its largest overruns, up to the allowed number. If no more estimates go wrong than that, and none by more than its overrun, the bill is never higher.
- Each chosen plan is one that the solver returned during the call. No other answer has a lower worst cost, not even the plan that ignores overruns, and in a tie the earliest is kept.
- If the solver is exact, no plan that it could choose has a lower worst cost.
- Allowing more overruns never lowers the worst cost in the list from `choose_up_to`. With an exact solver, that holds across separate calls of `choose` too.

**Risks and promises**
- A stated risk is never below the true risk or above 1,000,000. It's only too high by the extra millionth and the lower amount that the limits describe. It never rises as the amount rises, and it's 0 exactly when no bill that can occur is above the amount.
- Promises and round figures, with their risks and levels, are as described above, going by stated risks. Their true risk is never more than you accepted, and accepting less risk never lowers them. A promise without a unit is never above the cost with every overrun.
- Multiplying a plan's costs and an amount by the same positive whole number leaves the risk as it was, and multiplies the promise by that number, so long as everything fits in an Int.
- The plan that's chosen by risk is the winner among the solver's answers, and the promise is that plan's own.

**The solver's calls, and failures**
- The first call has the usual costs, and the last has the average costs if you choose by risk. Each cost is between the element's usual cost and that plus its overrun.
- There are at most two calls for each different overrun above 0, or one if there's none. Choosing by risk may take one more. The search ends as long as each call does.
- Choosing and forecasting fail exactly when the chances, the risk or the unit are bad, the solver fails, or an answer is a `BadPlan`. The solver isn't called after that.
- No sum of costs overflows, and no index is out of range.

Your own proofs can build on the claims about the choice if your solver edits nothing and uses no ports. In that form they leave out ties, and compare a choice by risk only with the plan that ignores overruns.

## What's only tested
- The tests check which failure you get, and which elements `worst_elements` names, in what order.
- They check that choosing by risk makes the calls of `choose_up_to` before its last, that a unit changes no call, and that a unit of 1 chooses the same plan.
- They check that a promise's level and its round figures don't depend on the unit that you count in.
- They check that the choice is still the best when the solver calls this package.
- The proofs only see the solver's calls that go through `ask` in solver.stet, so the tests also watch the calls from inside the solver.
- The scripts in test/ check that large inputs get the right answers, in few calls or little time.
- slow/importer.sh checks that another project can add the package, run the example above, and build proofs on it. The gate doesn't run it, so run it by hand after changing generic code, a claim or a proof.

The tests also compare the answers with slow models, which try every threshold, every plan and every outcome.

## Where the code is
The public calls are in overruns.stet. search.stet finds the plan for each level, and thresholds.stet explains its method. forecast.stet states risks, from the tables in tiers.stet and tail.stet. quote.stet chooses by risk among the answers that candidates.stet collects, and skips those that the quick lower bound in floor.stet rules out. proved.stet has the rules that span several calls, and proofs/ has the lemmas.

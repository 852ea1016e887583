# overruns
Chooses a plan that stays cheapest when up to a stated number of its estimates go wrong. You give each element (a road, a person, a supplier) a usual cost and a possible overrun, and an exact solver for ordinary costs. You get a plan for each level of caution, with its worst case. If you also know each element's chance of overrunning, you can name the risk that you accept, and get a plan and a figure to quote.

Add the package with `stet add DIR local/overruns`, where DIR is this folder.

```stet
import local/overruns { Estimate }

// An ordinary solver, which picks the two cheapest suppliers.
fn cheapest_two(costs: [Int]) -> List<Int> {
  var suppliers = List.filled_by(costs.size, supplier => supplier)
  suppliers.sort_by(supplier => costs[supplier])
  suppliers.truncate(2)
  suppliers
}

fn main() {
  estimates = [
    Estimate { usual: 10, overrun: 30 },
    Estimate { usual: 12, overrun: 9 },
    Estimate { usual: 14, overrun: 9 },
    Estimate { usual: 22, overrun: 0 },
  ]

  for choice in overruns.choose_up_to(estimates, 2, cheapest_two) {
    Console.print("{choice.allowed}: {choice.plan.elements} costs at most {choice.worst_cost}")
  }
}
```
```
0: [0, 1] costs at most 22
1: [1, 2] costs at most 35
2: [1, 3] costs at most 43
```
demo/main.stet picks a route in the same way, with the graph library's shortest path as its solver.

| Call | What it returns |
|-|-|
| `choose(estimates, allowed, solve)` | The `Choice` whose cost is lowest when up to `allowed` estimates go wrong. It has `allowed`, `plan` and `worst_cost`. |
| `choose_up_to(estimates, max_allowed, solve)` | A list with a `Choice` for each level from 0 to `max_allowed`. Each takes memory, and levels above the largest plan's size add nothing. |
| `plan.elements`, `plan.usual_cost` | The elements in the solver's order, and their cost if nothing goes wrong. |
| `plan.worst_cost(allowed)` | The plan's worst cost at any level. |
| `plan.worst_elements(allowed)` | The elements that overrun in that worst case, largest overrun first. |
| `Plan(estimates, elements)` | A plan of your own, priced in the same way, to compare with. |

**Costs** are Ints, so count in a small unit such as cents or seconds. A usual cost may be negative. An overrun may not, and the two together have to fit in an Int. Building an `Estimate` that breaks either rule panics, so check numbers from outside first.

**The solver** is passed a cost for each element, between its usual cost and that plus its overrun. It returns the positions of the elements in a cheapest plan, and has to choose among the same plans each time. It may use ports, and if it fails, as it might when there's no plan, you get its failure. An answer with an unknown or repeated element fails with `BadPlan`. So does one whose total doesn't fit in an Int, either as usual or with all of its overruns, however few you allow. So don't use a number near `Int.max_value()` for an overrun that has no limit. A solver that isn't exact goes unnoticed: the worst costs are still right, but a better plan may be missed.

## What you can promise
Give each element a chance of overrunning, in millionths. Elements overrun independently, and by their whole overrun. Risks are in millionths too, so 50,000 is 5%.

```stet
import local/overruns { Estimate, Forecast, Plan }

fn cheapest_two(costs: [Int]) -> List<Int> {
  var suppliers = List.filled_by(costs.size, supplier => supplier)
  suppliers.sort_by(supplier => costs[supplier])
  suppliers.truncate(2)
  suppliers
}

fn main() {
  estimates = [
    Estimate { usual: 10, overrun: 30 },
    Estimate { usual: 12, overrun: 9 },
    Estimate { usual: 14, overrun: 9 },
    Estimate { usual: 22, overrun: 0 },
  ]

  // Each supplier overruns 10% of the time. I accept a risk of 5%, and try the levels up to 2.
  chances = [100_000, 100_000, 100_000, 100_000]
  quote = overruns.choose_by_risk(estimates, chances, 50_000, 2, cheapest_two)
  promise = quote.promise
  Console.print("{quote.plan.elements} promises {promise.amount}")
  Console.print("  with a risk of {promise.risk}, at level {promise.level}")

  // Any plan has risks and promises, including one of my own.
  cheapest = Forecast(Plan(estimates, [0, 1]), chances)
  Console.print("[0, 1] promises {cheapest.promise(50_000).amount}")
  Console.print("  and its risk of costing over 35 is {cheapest.risk(35)}")
}
```
```
[1, 2] promises 35
  with a risk of 10000, at level 1
[0, 1] promises 52
  and its risk of costing over 35 is 100000
```

| Call | What it returns |
|-|-|
| `Forecast(plan, chances)` | The risks of any plan. There's a chance for each estimate, including those that aren't in the plan. |
| `forecast.risk(amount)` | The chance that the bill is above `amount`. |
| `forecast.promise(accepted)` | A `Promise`. Its `amount` is the lowest, from the usual cost up, whose risk is at most `accepted`. It also has that `risk`, and the lowest `level` at which the plan's worst cost is at least the amount. |
| `choose_by_risk(estimates, chances, accepted, highest_level, solve)` | A `Quote`, which has the best candidate as `plan`, and its `promise`. |

**A risk** is rounded up, and may be one millionth higher than that, but is never above 1,000,000. It's 0 exactly when no bill that can occur is above the amount, and it never rises as the amount rises. If the plan's overruns total more than 100,000, it may be as high as the risk of a lower amount: lower by at most a 100,000th of that total for each of the plan's elements. So a promise can be that much higher than it need be, but is never above the cost with every overrun.

**A huge overrun** is one that's over ten times the total of the plan's smaller overruns. For an amount that it would break alone, it and every overrun at least as large are left out of the total above. So a bridge that almost never fails doesn't blur the risks of the roads.

**Dollars or cents** make no difference to a plan. If you multiply its costs, an amount and any unit by the same positive whole number, its risks and levels stay the same and its promise is multiplied by that number, so long as everything fits in an Int.

**The candidates** are all the plans that the solver returns. It gets the calls that `choose_up_to` makes for `highest_level`, and then one more, at average costs. An element's average cost is its usual cost plus its overrun times its chance, rounded down. The lowest promise wins, then the lower risk, then the plan that was returned first. **A plan outside the candidates may be better,** even if the solver is exact. **More levels aren't always better,** since another `highest_level` may lead the solver to other plans. A `highest_level` above the number of elements counts as that number, so `Int.max_value()` means every level.

**Bad input** fails with `BadChance`, and the solver isn't called. That's `wrong_count(given, expected)`, `chance_out_of_range(element, chance)` for the first such element, or `risk_out_of_range(accepted)`. The solver's own failures and `BadPlan` are as above.

**Time.** Making a `Forecast` of 1,000 elements takes about 0.2 s at most, however large the overruns, and asking it questions takes almost none. That time grows in step with the plan's size up to 100,000 elements, and with its square beyond. `choose_by_risk` rules out nearly every candidate by a quick bound on its risks, so it only makes a few. For routes of 1,400 streets among a million, it took 0.2 s with a highest level of 10, and 0.5 s with 100. Every level took 5 s among half a million streets, and 12 s and 0.3 GB to pick 5,000 of 10,000. It keeps each different plan that the solver returns until the end, and makes a forecast of any that ties on the figure with a risk that the bound can't tell from the best.

## Round figures
Give a unit, such as 300 seconds or 10,000 cents, to get a figure that you can quote, with its own risk and level.

```stet
import local/overruns { Estimate, Forecast, Plan }

fn cheapest_one(costs: [Int]) -> List<Int> {
  [costs.find_min_by(cost => cost) else panic("there are no suppliers")]
}

fn main() {
  estimates = [Estimate { usual: 18, overrun: 20 }, Estimate { usual: 19, overrun: 5 }]
  chances = [40_000, 10_000]

  // I accept a risk of 5%, and try the levels up to 1. In tens, both suppliers promise 20.
  for unit in [1, 10] {
    quote = overruns.choose_by_risk_rounded(estimates, chances, 50_000, 1, unit, cheapest_one)
    promise = quote.promise
    Console.print("in {unit}s, {quote.plan.elements} promises {promise.amount}")
    Console.print("  with a risk of {promise.risk}, at level {promise.level}")
  }

  // Supplier 1 never costs more than 24, so a figure of 25 has no risk.
  second = Forecast(Plan(estimates, [1]), chances).promise_rounded(50_000, 25)
  Console.print("in 25s, [1] promises {second.amount}, with a risk of {second.risk}")
}
```
```
in 1s, [0] promises 18
  with a risk of 40000, at level 0
in 10s, [1] promises 20
  with a risk of 10000, at level 1
in 25s, [1] promises 25, with a risk of 0
```

| Call | What it returns |
|-|-|
| `forecast.promise_rounded(accepted, unit)` | A `Promise` whose `amount` is a multiple of `unit`, with the `risk` and `level` of that amount. |
| `choose_by_risk_rounded(estimates, chances, accepted, highest_level, unit, solve)` | A `Quote`, from the same candidates and calls as `choose_by_risk`. The lowest figure wins, then the lower risk, then the plan that was returned first. |

**The figure** is the multiple that's closest to the unrounded promise, among those whose risk is accepted. If two are as close, it's the higher. Zero and negative multiples count, and a unit of 1 changes nothing.
- **It rounds up,** even if a lower multiple is closer, because its stated risk is more than you accepted. Only accepting 1,000,000 lets it round down.
- **It may be above the plan's cost with every overrun,** by less than one unit. Its risk is then 0, and its level is the lowest whose worst cost is that cost.
- **It's always round,** unless no such multiple fits in an Int. Then you get the unrounded promise, and choosing compares that with the other candidates' figures.

**A unit below 1** fails with `BadUnit`, which has that `unit`, and the solver isn't called. A `BadChance` is reported ahead of it.

## How it works
Bertsimas and Sim ("Robust discrete optimization and network flows", 2003) showed that the best plan is the cheapest one at some threshold, where each element pays the part of its overrun that's above the threshold. Trying them all takes a call of the solver for each different overrun. This package bounds a whole range of thresholds with one call, skips it if it can't improve any level, and otherwise splits it.

These are for routes across a grid where nearly every street has a different overrun (bench/main.stet). The times leave out the solver's.

| Elements | Call | Calls of the solver | Time |
|-:|-|-:|-:|
| 1 million | `choose`, allowing 10 | 13 | 0.1 s |
| 1 million | `choose`, allowing 100 | 22 | 0.1 s |
| 1 million | `choose_up_to` 100 | 188 | 0.5 s |
| 10 million | `choose_up_to` 10 | 22 | 1.1 s |

Bounds can't help where the best plans at most thresholds tie or nearly tie. That can take up to two calls for each different overrun, which is twice as many as trying each threshold, but never more. It happens if every element has the same highest cost, as under a price cap, and all of a plan's elements may overrun: picking 10 of 10,000 then took about 14,000 calls. If no element can overrun, there's one call.

With large plans, `choose_up_to` can take a call or two for each level. Picking 10,000 of 20,000 took about 17,000 calls for every level, and 24 for the last alone.

Risks come from a table of up to about 100,000 equal steps, to which each overrun is rounded up (tail.stet). The steps are a multiple of the overruns' common divisor, and the overruns below each huge one get a finer table of their own (tiers.stet). Choosing by risk first tries each candidate with a table that rounds down, and skips the entries where the risk has all but stopped changing (floor_table.stet).

## What's proved
These hold for any solver that doesn't itself call this package, including one that keeps state or uses ports. Those about a result are for calls that return one.

**The worst cost**
- A plan's worst cost is exactly its usual cost plus its largest overruns, up to the allowed number.
- If no more estimates go wrong than were allowed, and none by more than its overrun, the bill is never above the worst cost (proved.stet).
- In the list from `choose_up_to`, allowing more overruns never lowers the worst cost. With an exact solver, the same holds across separate calls of `choose` (proved.stet).

**The choice for a level**
- Each chosen plan is one that the solver returned during that call.
- Its worst case is never worse than that of any plan that the solver returned, including the first, which ignores overruns. Of those that tie, it's the one that was returned first.
- If the solver is exact, no plan that it could choose has a lower worst cost. Exact means that no such plan was cheaper than its answer, at the costs that it was passed.

**Risks and promises**

The *true risk* is the exact chance that the bill is above an amount, if your chances are right and elements overrun independently, by their whole overrun (odds.stet). The *stated risk* is the one that you're told.
- The stated risk is never below the true risk, or above 1,000,000. It's 0 exactly when no bill that can occur is above the amount, and never rises as the amount rises (proved.stet).
- It's the true risk rounded up, or a millionth more. But if the plan's overruns total more than 100,000, it may be as high as that for a lower amount: lower by at most a 100,000th of that total for each of the plan's elements. If a huge overrun would break the amount alone, that total has only the smaller overruns.
- A promise is the lowest amount, from the usual cost up, whose stated risk is accepted. It comes with that risk, and with the lowest level whose worst cost covers it.
- A promise's true risk is never more than you accepted, and its amount is never above the cost with every overrun. Accepting less risk never lowers a plan's promise (proved.stet).
- Multiplying a plan's costs and an amount by the same positive whole number leaves the stated risk as it was, and multiplies the promise's amount by that number (proved.stet). That its level and its round figures follow is only tested.
- `Forecast` and `promise` fail exactly when their input is bad.

**The choice by risk**
- The plan is one that the solver returned during that call, and the promise is that plan's own.
- No plan that the solver returned has a lower promise, including the first, which ignores overruns. Of those that tie, it's the one with the lowest stated risk, and then the one that was returned first.

**Round figures**
- A figure comes with its own stated risk, and with the lowest level whose worst cost covers it or is the cost with every overrun.
- Its true risk is never more than you accepted, and it's never a whole unit above the cost with every overrun. Accepting less risk never lowers a plan's figure (proved.stet).
- A multiple of the unit qualifies if its stated risk is accepted and it fits in an Int. The figure is the qualifying multiple that's closest to the unrounded promise, or the higher in a tie. If none qualifies, or the unit is 1, the promise is unchanged (proved.stet).
- A promise is only rounded down if you accept a risk of 1,000,000 (proved.stet).
- `promise_rounded` fails exactly when the accepted risk or the unit is bad.
- All that's proved of `choose_by_risk` holds for `choose_by_risk_rounded` too. It compares round figures, and a unit below 1 counts as bad input.

**The solver's calls**
- The first has the usual costs. Each has one cost for every element, between its usual cost and that plus its overrun.
- There are at most two for each different overrun above 0, or one if there's no such overrun. `choose_by_risk` may make one more, and its last has the average costs.
- `choose` and `choose_up_to` fail exactly when the solver fails or gives an answer that's a `BadPlan`, and the solver isn't called again after that. `choose_by_risk` fails in the same cases, and on bad input, for which the solver is never called.
- The search ends, as long as each call of the solver does.

No sum in the package overflows, and no index is out of range.

**Where the proofs stop**
- Promises, round figures and the choice by risk all go by stated risks. So a promise is safe, but may be higher than it need be, and a candidate that's truly better may lose. This matters most if a plan's overruns total more than 100,000 times their greatest common divisor. A round figure can then be a whole unit too high, and a plan of over 100,000 elements can promise two or three times what's needed (REVIEWS.md, case 3).
- The claims about the solver see the calls that go through `ask` in solver.stet, which is the only place that calls it. They wouldn't see a call that a later change made directly.
- Your own proofs can't name `ask`. So the claims on the choice have a second form that you can build on, for a solver that edits nothing and uses no ports. That form leaves out ties, and compares a choice by risk only with the plan that ignores overruns.

## What's checked at run time
- That an `Estimate` has no negative overrun, and that its highest cost fits in an Int.
- That a level is from 0 to 2^56, or else the call panics. Only `highest_level` may be higher, so don't pass `Int.max_value()` to `choose`, `choose_up_to` or a plan's methods.
- That each of the solver's answers is a plan. Nothing checks that it's the cheapest.

## What's only tested
- Which elements `worst_elements` names, and in what order.
- Which failure you get.
- That `choose_by_risk` makes the same calls as `choose_up_to` before its last.
- That `choose_by_risk_rounded` makes the same calls as `choose_by_risk`, and with a unit of 1 chooses the same plan.
- That a promise for 1,000 elements is quick. test/promises.stet checks that time, and the answers at that size.
- That choosing a large plan by risk at every level is quick (test/large_plans.sh). It's proved that the bounds which make it so never cost you a better plan.
- That the choice is the best when the solver itself calls this package.
- That the solver is never called except through `ask`. The tests look at its calls from inside the solver: their costs, their number, and which answer is kept.
- That the solver is usually called far less often than the limit. test/million.stet checks that and the answers on a million elements.
- That another project can add the package with no warning about a loop, use a solver that runs tasks, run the examples above, and build its own proofs on the claims about the choice. That's slow/importer.sh, which takes minutes, so run it by hand after changing generic code, a claim or a proof.

The tests also compare the worst costs with trying every threshold, every plan and every way to go wrong, and the risks with adding up the exact chance of every outcome.

# Notes

## Open questions
None.

## Rules that must always hold
1. A plan's worst cost is exactly its usual cost plus its largest overruns, up to the allowed number.
2. However my estimates go wrong, if no more of them do than I allowed, I never pay more than the worst cost that I was told.
3. If my solver is exact, no plan has a lower worst cost than the one that I'm given for a level. Skipping thresholds never costs me a better plan.
4. Allowing more overruns never lowers the best worst cost.
5. The worst case of the plan chosen for a level is never worse than that of the plan that ignores overruns.
6. Every plan that I'm given is one that my solver returned.
7. My solver is only ever passed one cost for each element, between its usual cost and that plus its overrun.
8. The search ends, after at most two calls of my solver for each different overrun above 0, or one call if there's none. Choosing by risk takes one call more.
9. A risk is never understated, so a promise is never broken more often than I accepted. It never rises as the amount rises.
10. Accepting less risk never lowers the promise, and no promise without a unit is above the plan's cost with every overrun. A round figure is never a whole unit above it.
11. No plan that my solver returned during the call has a lower figure than the one chosen by risk, with the same unit if I gave one. That includes the plan that ignores overruns.
12. The wrong number of chances, a chance or accepted risk outside 0 to 1,000,000, or a unit below 1, is a failure and never a panic, and my solver isn't called.
13. The risk and the level that I'm told are those of the figure that I'm given. A figure above the cost with every overrun has that cost's level.
14. A unit of 1 changes nothing, and no unit of 1 or more changes the calls that my solver gets.
15. A plan's risks and levels don't depend on the unit that I count in. Multiplying its costs and any unit by a positive whole number multiplies its promise by that number, so long as everything fits.
16. A figure is a multiple of my unit, unless no multiple whose risk is accepted fits in an Int.

## Other rules
- The solver's first call has the usual costs, and its answer is "the plan that ignores overruns".
- If two plans tie at a level, the one that the solver returned first is kept. So `choose` and `choose_up_to` may return different plans with the same worst cost.
- Any answer that isn't a plan fails the whole call, even if it wouldn't have been chosen.
- If several things are wrong with the input, the number of chances is reported first, then a chance, then the accepted risk, and then the unit.
- A stated risk may lie between the risks of two amounts, if the plan's overruns total more than 100,000. For an amount that a huge overrun would break alone, only the smaller overruns count toward that total.
- Choosing by risk always makes its call at average costs, even if the solver has already been passed the same costs.
- A negative highest level is the caller's mistake and panics, as a negative level does in the other calls.

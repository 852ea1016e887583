# Notes

## Open questions
- If a plan's overruns total more than 100,000, must a stated risk equal the risk of one particular lower amount? I took it that it may be anything from the amount's own risk up to that of the lowest amount allowed. Each overrun is rounded up to a grid, which can put two nearby bills in the other order, and so give a figure between the risks of two amounts.
- Should the plan that ignores overruns be able to win a choice by risk when it isn't a candidate? That only happens if the solver isn't exact, so that a later answer with a lower usual cost takes level 0. Rule 11 then clashes with the list of candidates, and I kept the rule: that plan wins if its promise is lower than every candidate's, and not in a tie.

## Rules that must always hold
1. A plan's worst cost is exactly its usual cost plus its largest overruns, up to the allowed number.
2. However my estimates go wrong, if no more of them do than I allowed, I never pay more than the worst cost that I was told.
3. If my solver is exact, no plan has a lower worst cost than the one that I'm given for a level. Skipping thresholds never costs me a better plan.
4. Allowing more overruns never lowers the best worst cost.
5. The worst case of the plan chosen for a level is never worse than that of the plan that ignores overruns.
6. Every plan that I'm given is one that my solver returned.
7. My solver is only ever passed one cost for each element, between its usual cost and that plus its overrun.
8. The search ends, after at most two calls of my solver for each different overrun above 0, or one call if there's none. Choosing by risk takes one call more.
9. A risk is never understated, so a promise is never broken more often than I accepted.
10. Accepting less risk never lowers the promise, and no promise is above the plan's cost with every overrun.
11. The promise of the plan chosen by risk is never above that of the plan that ignores overruns.
12. The wrong number of chances, or a chance or accepted risk outside 0 to 1,000,000, is a failure and never a panic, and my solver isn't called.

## Other rules
- The solver's first call has the usual costs, and its answer is "the plan that ignores overruns".
- If two plans tie at a level, the one that the solver returned first is kept. So `choose` and `choose_up_to` may return different plans with the same worst cost.
- Any answer that isn't a plan fails the whole call, even if it wouldn't have been chosen.
- If several things are wrong with the input, the number of chances is reported first, then a chance, and then the accepted risk.
- Choosing by risk always makes its call at average costs, even if the solver has already been passed the same costs.
- A negative highest level is the caller's mistake and panics, as a negative level does in the other calls.

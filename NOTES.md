# Notes

## Open questions
- Must every call of the solver use exactly Bertsimas and Sim's costs for one threshold? I took it that it needn't. To bound a whole range, the package calls the solver at the range's lowest threshold, and leaves out the overruns that are inside the range. In a prototype with 3,000 different overruns, bounds from single thresholds alone often took five to ten times as many calls, though with only 100 the two ways were close. The worst costs are the same either way, as long as the solver is exact for any costs between the usual and the overrun ones.
- Should a call fail because one of the solver's answers would overflow an Int at a level that wasn't asked for? It does now. A plan of two elements that each usually cost 1, and may overrun by 2^62, fails the call with `cost_out_of_range` even if no overrun is allowed, or another plan is better. This hurts someone who writes a huge overrun for "this road may close". The alternative is to fail only if a chosen worst cost doesn't fit. Then `plan.worst_cost` would have to be able to fail, or return an i128, which changes its callers.
- Is it acceptable that ties can take more calls than trying every threshold? If every element has the same highest cost, picking 10 of 40,000 with 10 overruns allowed takes about 55,000 calls, where trying each threshold takes about 40,000. The answer is right. The alternative is to stop bounding ranges once that keeps failing, which could save up to half of those calls, but would lose the skips in the ranges that it gave up on.

## Rules that must always hold
1. A plan's worst cost is exactly its usual cost plus its largest overruns, up to the allowed number.
2. However my estimates go wrong, if no more of them do than I allowed, I never pay more than the worst cost that I was told.
3. If my solver is exact, no plan has a lower worst cost than the one that I'm given. Skipping thresholds never costs me a better plan.
4. Allowing more overruns never lowers the best worst cost.
5. The chosen plan's worst case is never worse than that of the plan that ignores overruns.
6. Every plan that I'm given is one that my solver returned.
7. My solver is only ever passed one cost for each element, between its usual cost and that plus its overrun.
8. The search ends, after at most two calls of my solver for each different overrun above 0, or one call if there's none.

## Other rules
- The solver's first call has the usual costs, and its answer is "the plan that ignores overruns".
- If two plans tie at a level, the one that the solver returned first is kept. So `choose` and `choose_up_to` may return different plans with the same worst cost.
- Any answer that isn't a plan fails the whole call, even if it wouldn't have been chosen.

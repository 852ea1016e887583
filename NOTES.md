# Notes

## Open questions
- Must every call of the solver use exactly Bertsimas and Sim's costs for one threshold? I took it that it needn't. To bound a whole range, the package calls the solver at the range's lowest threshold, and leaves out the overruns that are inside the range. Bounds from single thresholds alone took up to ten times as many calls on a few thousand elements. The answers are the same for any solver that's exact for all costs.

## Rules that must always hold
1. A plan's worst cost is exactly its usual cost plus its largest overruns, up to the allowed number.
2. However my estimates go wrong, if no more of them do than I allowed, I never pay more than the worst cost that I was told.
3. If my solver is exact, no plan has a lower worst cost than the one that I'm given. Skipping thresholds never costs me a better plan.
4. Allowing more overruns never lowers the best worst cost.
5. The chosen plan's worst case is never worse than that of the plan that ignores overruns.
6. Every plan that I'm given is one that my solver returned.

## Other rules
- The solver's first call has the usual costs, and its answer is "the plan that ignores overruns".
- If two plans tie at a level, the one that the solver returned first is kept. So `choose` and `choose_up_to` may return different plans with the same worst cost.
- Any answer that isn't a plan fails the whole call, even if it wouldn't have been chosen.

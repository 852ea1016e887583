# Notes

## Open questions
None so far.

## Rules that must always hold
1. A plan's worst cost is exactly its usual cost plus its largest overruns, up to the allowed number.
2. However my estimates go wrong, if no more of them do than I allowed, I never pay more than the worst cost that I was told.
3. If my solver is exact, no plan has a lower worst cost than the one that I'm given. Skipping thresholds never costs me a better plan.
4. Allowing more overruns never lowers the best worst cost.
5. The chosen plan's worst case is never worse than that of the plan that ignores overruns.
6. Every plan that I'm given is one that my solver returned.

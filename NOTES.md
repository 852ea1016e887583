# Notes

## Open questions
None.

## Rules that must always hold
1. A plan's worst cost is exactly its usual cost plus its largest overruns, up to the allowed number. So if no more estimates go wrong than I allowed, I never pay more than that.
2. The plan for a level is never worse than the plan that ignores overruns. If my solver is exact, no plan at all has a lower worst cost, whichever thresholds were skipped.
3. Allowing more overruns never lowers the best worst cost.
4. Every plan that I'm given is one that my solver returned. When I choose by risk, no plan that it returned during the call has a lower figure, with the same unit if I gave one.
5. My solver is only ever passed one cost for each element, between its usual cost and that plus its overrun.
6. The search ends, after at most two calls of my solver for each different overrun above 0, or one call if there's none. Choosing by risk takes one call more.
7. A risk is never understated, so a promise is never broken more often than I accepted. A risk never rises as the amount rises, and accepting less risk never lowers a promise or a round figure.
8. A promise without a unit is never above the plan's cost with every overrun. With a unit, it's less than one unit above that cost, and is a multiple of the unit unless no multiple whose risk is accepted fits in an Int. Either way, the risk and the level that I'm told are the figure's own, and a figure above that cost has that cost's level.
9. A plan's risks and levels don't depend on the unit that I count in. Multiplying its costs and any unit by a positive whole number multiplies its promise by that number, so long as everything fits.
10. The wrong number of chances, a chance or accepted risk outside 0 to 1,000,000, or a unit below 1, is a failure and never a panic, and my solver isn't called.

## Other rules
- `choose` and `choose_up_to` may return different plans for one level, if those plans have the same worst cost.
- If several things are wrong with the input, the number of chances is reported first, then the first bad chance, then the accepted risk, and then the unit.
- Choosing by risk always makes its call at average costs, even if the solver has already been passed the same costs.

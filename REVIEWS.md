# Reviews

## 2027-01-09, at 6f520e2
One bug, in speed. I saw no answer that SPEC.md, README.md or NOTES.md rules out. An estimate is written (usual, overrun), and chances and risks are in millionths.

### What I tried
- 20,000 random problems of up to 8 elements, through every public call of an optimized build, against a model that tries every plan and outcome in exact arithmetic. They had many ties, empty plans, negative costs, costs and units at the ends of an Int, chances and risks of 0, 1, 999,999 and 1,000,000, three ways to break a tie, and a solver that isn't exact. The worst costs, risks, promises, round figures, levels, choices and the solver's calls all kept the rules.
- Changing one argument: dollars to cents, one overrun, the unit, the plan's size and the highest level.
- Times for plans of up to 300,000 elements, and for every level among a million elements. slow/importer.sh, which runs README.md's examples, passes.

### Bug: choosing a large plan by risk, at every level, takes minutes
- **Input.** 10,000 estimates, with an exact solver that picks the cheapest 5,000 by `sorted.select_nth`:
  ```stet
  var rng = random.new(1)
  estimates = List.filled_by(10_000, _ => {
    Estimate { usual: rng.below(1_000_000), overrun: rng.below(1_000_000) }
  })
  overruns.choose_by_risk(estimates, List.filled(10_000, 150_000), 50_000, Int.max_value(), solve)
  ```
- **Right answer.** A promise of 1,644,582,168, with risk 49,974, at level 405, within seconds. README.md offers `Int.max_value()` for every level, and someone who chooses by risk doesn't know which level to ask for. Seconds would do: `choose_up_to` gives every level's plan in 1.3 s, and a caller that also ruled those plans out by a sound bound on their promises (Berry-Esseen) had the same answer in 1.8 s.
- **What it did.** It gave that answer after 465 s. A highest level of 1,000 took 79 s, and one of 100 took 2.4 s, for the same answer. Picking 1,000 of 2,000 at every level took 21 s, where `choose_up_to` took 0.05 s. README.md says that each different candidate takes a forecast, but its slowest example is 24 s, for half a million elements.

### For the owner to decide
These all keep the rules as they're written, but could hurt a user.

1. **Counting in cents can add a whole unit to a round figure.** A plan has (10,000, 5,000) and (0, 2,000) in dollars, each with a chance of 100,000. Accepting 50,000, it promises $15,000 at level 1, in hundreds or in thousands. In cents, its overruns total more than 100,000, so it promises 1,500,003 at level 2. That becomes $15,100 in hundreds of dollars and $16,000 in thousands, and in hundreds it loses to a fixed price of $15,100, which it beat in dollars. The closest multiple, 1,500,000, has a true risk of 10,000, so rule 9 doesn't forbid it. Only its stated risk of 100,000 does. Round estimates in cents, quoted in hundreds of dollars, are the ticket's own use.
2. **One huge, unlikely overrun can spoil the promise and the choice.** A route has 48 roads of (100, 60), each with a chance of 150,000, and a bridge of (100, 1,000,000,000) with a chance of 1. Accepting 50,000, the lowest amount that could be promised is 5,560, which is what it gets if the bridge's overrun is 50,000. It promises 114,911, though the bill is at most 7,780 unless the bridge fails, and `choose_by_risk` prefers a fixed 20,000. That's within the allowed slack, and nothing tells the caller.
3. **Very large plans get loose promises, slowly.** With elements of (0, 1), chances of 150,000 and 50,000 accepted, 100,000 of them promise 15,186 and 100,001 promise 30,372. With 300,000 it's 135,966, about three times what's needed, after 79 s.
4. **A promise that can't be rounded can beat a cheaper, safer plan** (the second open question in NOTES.md). Pick one of (10, 20) and (11, 8), with chances 1 and 50,000 and a highest level of 1, accepting 50,000. With no unit, element 0 promises 10 with risk 1. With a unit of 20, element 1 wins with an unrounded 11 and risk 50,000. Also, accepting 0 leaves no room to round up if every overrun has a chance: the suppliers' plan of 0 and 1 promises 61 in tens.
5. **`Int.max_value()` means every level only when choosing by risk.** `plan.worst_cost(Int.max_value())` compiles and then panics, as `choose` and `choose_up_to` do with any level above 2^56. NOTES.md only says that a negative level panics.
6. **The allowed extra millionth can cost a whole overrun,** even with small overruns. 21 elements of (0, 1,000), each with a chance of 500,000, are above 10,000 exactly half of the time. That's stated as 500,001, so accepting 500,000 promises 11,000.
7. **A plan outside the candidates can be far better,** as README.md warns. Pick one of (9, 1,000), (10, 1,000) and (45, 0), with chances 500,000, 40,000 and 0, accepting 50,000 at every level. The answer promises 45, though element 1 could promise 10.

## 2027-01-09, at 7e0aa80
No new bug. The code is the same as in the review above, so its bug and its seven cases still stand.

### What I tried
- 1,200 problems of up to about 290 elements, with real solvers: routes, spanning trees, assignments and knapsacks of gains, with their answers shuffled. `choose`, `choose_up_to` and `worst_elements` agreed with trying every threshold. In the 889 where the chosen plan's overruns totaled at most 100,000, the round figure's risk agreed with exact arithmetic.
- A project that adds the package. It read estimates from JSON, chose in several tasks at once, and had solvers that fail in their own ways, change the caller's estimates or call the package. Bad estimates were refused, a plan couldn't be altered, and `stet release` of the package passes.
- Changing one argument: the highest level, minutes to seconds, and the order of a plan's elements, which changed no promise in 2 million plans.
- Time and memory with ties, near ties, one plan shared by 200,000 levels, and plans of up to 8 million elements.

### For the owner to decide
These keep the rules too. The numbers carry on from the list above.

8. **Trying more levels can give a worse promise.** Pick two of (50, 30), (30, 50), (10, 20) and (20, 70), with chances 500,000, 40,000, 10,000 and 100,000, accepting 50,000. A highest level of 1 gives elements 1 and 2, promising 40. A highest level of 2, or every level, gives 0 and 2, promising 90, though the solver returned 1 and 2 twice during that call. The two plans tie at level 1, and which of them becomes the candidate depends on the highest level. It happened in about 1 in 1,000 small problems with round costs, and on 2 of the 200 grids in case 9. README.md doesn't say that it can.
9. **Counting in a large unit can hide the chances from the search.** Pick one of two elements that are both (10, 9) in minutes, with chances 100,000 and 1, accepting 50,000 at every level. The answer is the riskier one, promising 19 minutes. In seconds it's the safer one, promising 10 minutes. Both average costs round down to 10, and no other call of the solver depends on the chances. On 200 grids with routes of 48 roads (1 to 5 minutes, up to 9 more, and chances of 10,000 or 100,000), minutes gave a higher promise than seconds on 144, and never a lower one. It was 2 minutes higher on average, in about 112, and 11 at worst. README.md does advise a small unit, but case 1 shows that a small unit has its own cost.
10. **Every level of a large plan takes gigabytes.** With the estimates of the bug above, `choose_up_to` for every level took 12 s and 0.6 GB to pick 10,000 of 20,000, and 90 s and 4.3 GB to pick 30,000 of 60,000. Four fifths of that time was the package's own. README.md gives the calls for the first of these, but of memory it only says that each level takes some.
11. **Under a price cap, one level is 500 times slower than its neighbors.** Picking 10 of 100,000 elements that all have a highest cost of 1,000,000, `choose` took 0.14 s allowing 9 or 11. Allowing 10, it took 78 s and 130,977 calls. Asking for every level always includes that one. An earlier ticket accepted this many calls for ties, and README.md warns of them, but gives no time.
12. **A program that says `must not panic` can't use the package's ways of choosing, or its forecasts.** `stet prove` refuses those calls there, even with good constant input. README.md says that no sum overflows and no index is out of range, and doesn't mention this.

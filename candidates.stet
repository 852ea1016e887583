// The different plans that the solver has returned, which choosing by risk compares.

must only panic explicitly

import ./chance { are_chances, million }
import ./plan { BadPlan, Estimate, Plan }
import ./search { Search, most_calls, usual_costs }
import ./solver {
  answers, are_possible, ask, ask_for_plan, can_return, has_answered, has_given_only_plans, may_ask,
}

// A plan, and how many calls of the solver there were before the one that first returned it.
pub data Candidate { call: Size, plan: Frozen<Plan> }

// A search returns the same elements many times, often in another order. That changes no promise,
// and the earlier answer wins a tie, so only that one is kept.
pub type Candidates {
  pub readonly kept: List<Candidate> = [],
  pub readonly calls: Size = 0,
  // The elements of each plan that's kept, in ascending order.
  seen: Set<List<Int>> = Set(),
  pub readonly answers: ProofOnly<List<List<Int>>> = proof_only([]),
}
  claim @calls == @answers.size
  claim every candidate in @kept { @answers.get(candidate.call) == candidate.plan.elements }
  claim every call, answer in @answers { has_kept(@kept, answer, call) }
  claim every elements in @seen { has_kept(@kept, elements, @calls) }

// Keeps the solver's answers to the calls that `best_choices` would make, and to one more at
// average costs.
pub fn collect<E>(
  estimates: [Estimate],
  chances: [Int],
  levels: [Size],
  solve: fn([Int]) -> List<Int> fails E,
) -> Candidates fails BadPlan | E {
  proved require are_chances(estimates.size, chances)
  claim ask called and ask.calls.size <= most_calls(estimates) + 1
  claim before ask(given, _) { may_ask(estimates, given) }
  claim succeeds == has_given_only_plans(estimates)
  claim if succeeds {
    last ask(given, _) returned _ and are_average(estimates, chances, given)
  }

  claim if succeeds {
    result.are_priced_by(estimates) and result.answers == answers()
  }

  claim if succeeds {
    every candidate in result.kept { has_answered(candidate.plan.elements) }
  }

  claim if succeeds {
    every candidate in result.kept { can_return(solve, candidate.plan.elements) }
  }

  claim if succeeds {
    solve(usual_costs(estimates)) returns usual and result.answers.first() == usual
  }

  var costs = usual_costs(estimates), returned = Candidates()
  usual_plan = ask_for_plan(estimates, costs, solve)
  returned.add(usual_plan)
  var search = Search(estimates, levels, usual_plan)
  while search.next_range() is some(range) {
    decreases most_calls(estimates) - search.answers.size
    invariant search.answers == answers() and has_given_only_plans(estimates)

    // No answer is missed.
    invariant returned.answers == answers() and returned.are_priced_by(estimates)

    range.write_costs(estimates, edit costs)
    plan = ask_for_plan(estimates, costs, solve)
    search.tell(range, plan)
    returned.add(plan)
  }

  returned.add(ask_for_plan(estimates, average_costs(estimates, chances), solve))
  returned
}

// Each element's usual cost plus its overrun times its chance, rounded down.
fn average_costs(estimates: [Estimate], chances: [Int]) -> List<Int> {
  proved require are_chances(estimates.size, chances)
  claim are_average(estimates, chances, result) and are_possible(estimates, result)

  List.filled_by(estimates.size, at => {
    estimates[at].usual + Int(i128(estimates[at].overrun) * chances[at] / million)
  })
}

pub fn Candidates.new() -> Candidates {
  claim result.kept.is_empty() and result.answers.is_empty()

  Candidates {}
}

pub fn Candidates.add(edit self, plan: Frozen<Plan>) {
  claim @answers == old @answers + [plan.elements]
  claim every candidate in @kept {
    identical(candidate.plan, plan) or any before in old @kept { identical(before, candidate) }
  }

  elements = plan.elements.sorted()
  if not @seen.has(elements) {
    @seen.add(elements)
    @kept.push(Candidate { call: @calls, plan })
  }

  @calls += 1
  @answers = proof_only(@answers + [plan.elements])
}

pub spec fn are_average(estimates: [Estimate], chances: [Int], costs: [Int]) -> Bool {
  costs.size == estimates.size and every at, estimate in estimates {
    costs[at] == estimate.usual + estimate.overrun * (chances.get(at) else 0) / million
  }
}

// These elements are kept, in some order, from a call that's no later than this one.
pub spec fn has_kept(kept: [Candidate], elements: [Int], call: Int) -> Bool {
  any candidate in kept {
    candidate.call <= call and is_permutation(candidate.plan.elements, elements)
  }
}

pub spec fn Candidates.are_priced_by(self, estimates: [Estimate]) -> Bool {
  every candidate in @kept { candidate.plan.is_priced_by(estimates) }
}

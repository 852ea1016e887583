// The different plans that the solver has returned, which choosing by risk compares.

must only panic explicitly

import ./plan { Estimate, Plan }

// A plan, and how many calls of the solver there were before the one that first returned it.
pub data Candidate { call: Size, plan: Frozen<Plan> }

// A search returns the same elements many times, often in another order. That changes no promise,
// and the earlier answer wins a tie, so only that one is kept.
pub type Candidates {
  pub readonly kept: List<Candidate> = [],
  pub readonly calls: Size = 0,
  // The elements of each plan that's kept, in ascending order.
  seen: Set<List<Int>> = Set(),
  pub readonly answers: ProofOnly<List<List<Int>>> = proof_only([]),
}
  claim @calls == @answers.size
  claim every candidate in @kept { @answers.get(candidate.call) == candidate.plan.elements }
  claim every call, answer in @answers { has_kept(@kept, answer, call) }
  claim every elements in @seen { has_kept(@kept, elements, @calls) }

pub fn Candidates.new() -> Candidates {
  claim result.kept.is_empty() and result.answers.is_empty()

  Candidates {}
}

pub fn Candidates.add(edit self, plan: Frozen<Plan>) {
  claim @answers == old @answers + [plan.elements]
  claim every candidate in @kept {
    identical(candidate.plan, plan) or any before in old @kept { identical(before, candidate) }
  }

  elements = plan.elements.sorted()
  if not @seen.has(elements) {
    @seen.add(elements)
    @kept.push(Candidate { call: @calls, plan })
  }

  @calls += 1
  @answers = proof_only(@answers + [plan.elements])
}

// These elements are kept, in some order, from a call that's no later than this one.
pub spec fn has_kept(kept: [Candidate], elements: [Int], call: Int) -> Bool {
  any candidate in kept {
    candidate.call <= call and is_permutation(candidate.plan.elements, elements)
  }
}

pub spec fn Candidates.are_priced_by(self, estimates: [Estimate]) -> Bool {
  every candidate in @kept { candidate.plan.is_priced_by(estimates) }
}

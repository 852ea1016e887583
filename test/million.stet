// Chooses teams from a million candidates, who each have a different overrun. The lower a
// candidate's usual cost, the larger the overrun, so the best teams can be worked out by hand.
import overruns { Estimate }
import ./solvers { cheapest_few }

const candidates = 1_000_000
const team_size = 30

data WrongAnswer { allowed: Int, worst_cost: Int, expected: Int }
data TooManyCalls { calls: Int }

// Candidate i usually costs -i, and may overrun by 4i. The best team is a run of neighbors, and its
// worst cost is linear in where the run starts, so that's at one end or the other.
fn best_worst_cost(allowed: Int) -> Int {
  min(worst_cost_from(0, allowed), worst_cost_from(candidates - team_size, allowed))
}

fn worst_cost_from(first: Int, allowed: Int) -> Int {
  members = List.filled_by(team_size, at => first + at)
  4 * members.last_items(allowed).sum() - members.sum()
}

fn main() {
  estimates = List.filled_by(candidates, i => Estimate { usual: -i, overrun: 4 * i })
  var calls = 0
  choices = overruns.choose_up_to(estimates, team_size, costs => {
    calls += 1
    cheapest_few(team_size, costs)
  })

  for allowed, choice in choices {
    expected = best_worst_cost(allowed)
    if choice.worst_cost != expected {
      fail WrongAnswer { allowed, worst_cost: choice.worst_cost, expected }
    }
  }

  if calls > 1000 { fail TooManyCalls { calls } }
}

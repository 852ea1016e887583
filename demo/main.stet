// Picks a route to the airport for each number of delays that you're willing to plan for. The
// solver is the ordinary shortest path from the graph library, which knows nothing about overruns.
import graph { Network }
import overruns { Estimate }

type Place = home | ring_road | market | bridge | station | airport

data Leg { name: Text, from: Place, to: Place, minutes: Int, delay: Int }
data NoRoute {}

const legs: List<Leg> = [
  Leg { name: "slip road", from: :home, to: :ring_road, minutes: 5, delay: 2 },
  Leg { name: "motorway", from: :ring_road, to: :airport, minutes: 20, delay: 40 },
  Leg { name: "high street", from: :home, to: :market, minutes: 10, delay: 9 },
  Leg { name: "old bridge", from: :market, to: :bridge, minutes: 8, delay: 12 },
  Leg { name: "coast road", from: :bridge, to: :airport, minutes: 14, delay: 8 },
  Leg { name: "footpath", from: :home, to: :station, minutes: 21, delay: 0 },
  Leg { name: "train", from: :station, to: :airport, minutes: 30, delay: 4 },
]

// Returns the positions of the legs on the quickest route, if each leg takes that many minutes.
fn quickest_route(network: Network, minutes: [Int]) -> List<Int> {
  route = network.shortest_path(Int(Place.home), Int(Place.airport), minutes.map(each => u32(each)))
    else fail NoRoute {}
  route.edges.map(edge => Int(edge))
}

fn names(positions: [Int]) -> Text { positions.map(at => legs[at].name).join(", ") }

fn main() {
  network = Network.from_edges(Place.all.size, legs.map(leg => (Int(leg.from), Int(leg.to))))
    else panic("every leg joins two places")
  estimates = legs.map(leg => Estimate { usual: leg.minutes, overrun: leg.delay })

  for choice in overruns.choose_up_to(estimates, 3, minutes => quickest_route(network, minutes)) {
    plan = choice.plan
    late = plan.worst_elements(choice.allowed)
    Console.print("Allowing {choice.allowed.with_noun("delay", "delays")}: {names(plan.elements)}")
    Console.print("  usually {plan.usual_cost} minutes, and at worst {choice.worst_cost}")
    if not late.is_empty() { Console.print("  held up on: {names(late)}") }
  }
}

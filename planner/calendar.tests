// A date that's tried needlessly never makes a plan wrong, so the tests of plans don't notice it.
import ../renewals { Period }

test "with rising costs, only the earliest dates that reach a later visit are tried" {
  items = [Item { name: "belt", lifetime: 5, renewal_cost: 1 }]
  periods = List.filled_by(16, at => if at == 6 or at == 9 { Period.blocked } else { :open(at) })
  problem = Problem.new(items, periods)
  calendar = Calendar.new(problem)

  // 11 reaches the horizon, 7 stands in for the blocked 6, and nothing is cheaper than 0.
  tried = List.filled_by(17, at => at).filter(at => not calendar.can_bring_forward(at))
  expect tried == [0, 2, 7, 11, 16]
}

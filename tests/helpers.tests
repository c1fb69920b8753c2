import renewals { Cost, Period, Plan }

// Returns periods whose visits all cost the same, apart from those that are blocked.
pub fn calendar(horizon: Size, cost: Cost, blocked: [Int] = []) -> List<Period> {
  List.filled_by(horizon, period => if blocked.has(period) { Period.blocked } else { :open(cost) })
}

// Writes a plan's renewals as "2: filter belt; 5: filter".
pub fn outline(plan: Plan) -> Text {
  plan.visits.map(visit => "{visit.period}: {visit.renewed.keys().join(" ")}").join("; ")
}

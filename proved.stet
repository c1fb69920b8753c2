// Every other proof trusts planner/rules.stet, and would still pass if a rule there said too
// little. These show that the rules turn down plans that are plainly wrong.
import ./planner/rules
import ./renewals { Item, Visit }

const covered_belt: List<Item> = [
  Item { name: "cover", lifetime: 3, renewal_cost: 0 },
  Item { name: "belt", lifetime: 3, renewal_cost: 0, behind: ["cover"] },
]

const circle_and_belt: List<Item> = [
  Item { name: "left", lifetime: 3, renewal_cost: 0, behind: ["right"] },
  Item { name: "right", lifetime: 3, renewal_cost: 0, behind: ["left"] },
  Item { name: "belt", lifetime: 3, renewal_cost: 0 },
]

spec fn is_right_work(items: [Item], renewed: [Text], removed: [Text]) -> Bool {
  rules.is_right_work(items, Set.of(renewed), Set.of(removed))
}

pub proof fn a_removal_cannot_be_missing_or_needless() {
  claim is_right_work(covered_belt, ["belt"], ["cover", "belt"])
  claim not is_right_work(covered_belt, ["belt"], ["belt"])
  claim not is_right_work(covered_belt, ["belt"], ["cover"])
  claim not is_right_work(covered_belt, ["cover"], ["cover", "belt"])
}

pub proof fn a_circle_cannot_come_off_for_nothing() {
  claim not is_right_work(circle_and_belt, ["belt"], ["left", "right", "belt"])

  prove rules.can_come_off(circle_and_belt, Set.of(["belt"]))
}

pub proof fn a_visit_cannot_be_empty_or_name_a_stranger() {
  claim not is_right_work(covered_belt, [], [])
  claim not is_right_work(covered_belt, ["cover", "hose"], ["cover"])
  claim not is_right_work(covered_belt, ["cover"], ["cover", "hose"])
}

// Every other proof trusts planner/rules.stet, and would still pass if a rule there said too
// little. These show that the rules turn down plans that are plainly wrong.
import ./planner/rules
import ./renewals { Item, Visit }

const covered_belt: List<Item> = [
  Item { name: "cover", lifetime: 3, renewal_cost: 0 },
  Item { name: "belt", lifetime: 3, renewal_cost: 0, behind: ["cover"] },
]

const circle_and_belt: List<Item> = [
  Item { name: "left", lifetime: 3, renewal_cost: 0, behind: ["right"] },
  Item { name: "right", lifetime: 3, renewal_cost: 0, behind: ["left"] },
  Item { name: "belt", lifetime: 3, renewal_cost: 0 },
]

spec fn is_right_work(items: [Item], renewed: [Text], removed: [Text]) -> Bool {
  rules.is_right_work(items, Set.of(renewed), Set.of(removed))
}

pub proof fn a_removal_cannot_be_missing_or_needless() {
  claim is_right_work(covered_belt, ["belt"], ["cover", "belt"])
  claim not is_right_work(covered_belt, ["belt"], ["belt"])
  claim not is_right_work(covered_belt, ["belt"], ["cover"])
  claim not is_right_work(covered_belt, ["cover"], ["cover", "belt"])
}

pub proof fn a_circle_cannot_come_off_for_nothing() {
  claim not is_right_work(circle_and_belt, ["belt"], ["left", "right", "belt"])

  prove rules.can_come_off(circle_and_belt, Set.of(["belt"]))
}

pub proof fn a_visit_cannot_be_empty_or_name_a_stranger() {
  claim not is_right_work(covered_belt, [], [])
  claim not is_right_work(covered_belt, ["cover", "hose"], ["cover"])
  claim not is_right_work(covered_belt, ["cover"], ["cover", "hose"])
}

const belt: Set<Text> = Set.of(["belt"])
const seal: Set<Text> = Set.of(["seal"])
const worn_belt: Item = Item { name: "belt", age: 1, lifetime: 3, renewal_cost: 0 }

spec fn renewal(names: Set<Text>, period: Size) -> Visit {
  Visit { period, renewed: names, removed: names, cost: 0 }
}

pub proof fn a_renewal_cannot_be_late_missing_or_of_another_item() {
  claim rules.lasts(worn_belt, [renewal(belt, 2), renewal(belt, 5)], 8)
  claim not rules.lasts(worn_belt, [renewal(belt, 3), renewal(belt, 5)], 8)
  claim not rules.lasts(worn_belt, [renewal(belt, 2), renewal(belt, 6)], 8)
  claim not rules.lasts(worn_belt, [renewal(belt, 2), renewal(belt, 5)], 9)
  claim not rules.lasts(worn_belt, [renewal(belt, 2), renewal(seal, 5)], 8)
}

pub proof fn a_period_cannot_have_two_visits() {
  claim not rules.is_in_order([renewal(belt, 1), renewal(seal, 1)])
}

// What has to come off to reach an item.
part of problem

// Returns the positions of the items that come off when those at these positions are renewed.
pub fn Problem.removals(self, renewed: [Int]) -> List<Int> {
  proved require @has_all(renewed)

  claim @has_all(result) and every at in 1..result.size { result[at - 1] < result[at] }
  claim every at in renewed { result.has(at) }
  claim every at in result {
    every other in @obstacles[at] { result.has(other) }
  }

  claim every at in result { @has_reason(at, renewed, result) }
  claim every at in result { @is_forced(at, renewed) }

  var is_off = List.filled(@items.size, false), off = List<Int>(), in_the_way = copy renewed
  while in_the_way.pop() is some(at) {
    invariant is_off.size == @items.size and @has_all(off) and @has_all(in_the_way)
    invariant every index in 0..off.size {
      every earlier in 0..index { off[earlier] != off[index] }
    }

    invariant every other in 0..is_off.size { is_off[other] == off.has(other) }
    invariant every other in renewed { is_off[other] or in_the_way.has(other) }
    invariant every from in off {
      every other in @obstacles[from] { is_off[other] or in_the_way.has(other) }
    }

    invariant every other in off {
      @has_reason(other, renewed, off) and @is_forced(other, renewed)
    }

    invariant every other in in_the_way {
      @has_reason(other, renewed, off) and @is_forced(other, renewed)
    }

    decreases (is_off.count(is_done => not is_done), in_the_way.size)

    if is_off[at] { continue }
    is_off[at] = true
    off.push(at)
    in_the_way.extend(@obstacles[at])
  }

  off.sorted()
}

// The item is renewed, or is directly in the way of another that comes off.
spec fn Problem.has_reason(self, at: Int, renewed: [Int], off: [Int]) -> Bool {
  renewed.has(at) or any other in off {
    other != at and 0 <= other < @obstacles.size and @obstacles[other].has(at)
  }
}

// The item comes off however these renewals are made.
spec fn Problem.is_forced(self, at: Int, renewed: [Int]) -> Bool {
  @has_all(renewed) and 0 <= at < @items.size and every off: Set<Text> {
    if rules.can_come_off(@items, off) and every other in renewed { off.has(@items[other].name) } {
      off.has(@items[at].name)
    }
  }
}

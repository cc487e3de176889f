// Sites of a lattice, such as x+mu-nu, and the arithmetic of their steps.
import ./factor { Index, IndexKey }

// `count` steps in one direction, which go backward if it's negative.
pub data Step { direction: Index, count: Int }

pub fn Step.is_along(self, sums: [Size]) -> Bool { @direction is :summed(id) and sums.has(id) }

pub type Steps = List<Step>

// An index with the steps that follow it. One that isn't a site just never has any.
pub data Site { index: Index, steps: Steps = [] }

// Sites sort by their index, and then by their steps, of which forward ones come first.
pub fn Site.key(self) -> (IndexKey, List<(IndexKey, Bool, Int)>) {
  (@index.key(), @steps.map(step => (step.direction.key(), step.count < 0, step.count)))
}

pub fn Site.tidied(self) -> Site { Site { index: @index, steps: tidied(@steps) } }

pub fn Site.plus(self, steps: [Step]) -> Site {
  Site { index: @index, steps: tidied(@steps + steps) }
}

// The site that `steps` lead from, to this one.
pub fn Site.minus(self, steps: [Step]) -> Site {
  Site { index: @index, steps: difference(@steps, steps) }
}

// Whether the two are different whatever values their indices have. Different names aren't enough.
pub fn Site.differs_from(self, other: Site) -> Bool {
  claim result == are_different(self, other)

  // Nothing is said to differ from itself, however its steps are written.
  claim if result {
    @index != other.index or any direction: Index {
      distance(@steps, direction) != distance(other.steps, direction)
    }
  }

  if @index != other.index { return @index is :number(_) and other.index is :number(_) }
  if @steps == other.steps { return false }

  path = difference(@steps, other.steps)
  not path.is_empty() and not is_undecided(path)
}

pub fn difference(left: [Step], right: [Step]) -> Steps {
  claim every direction: Index {
    distance(result, direction) == distance(left, direction) - distance(right, direction)
  }

  claim net_count(result) == net_count(left) - net_count(right)
  claim every step in result { distance(result, step.direction) != 0 }

  tidied(left + right.map(step => Step { ..step, count: -step.count }))
}

// Whether it takes the values of its directions to tell if a path ends where it began.
pub fn is_undecided(path: [Step]) -> Bool {
  path.sum(step => step.count) == 0 and path.any(step => step.direction is not :number(_))
}

// How far the steps go in one direction.
pub fn count_along(steps: [Step], direction: Index) -> Int {
  steps.sum(step => if step.direction == direction { step.count } else { 0 })
}

// Returns one step for each direction, in order, and none for those that cancel.
pub fn tidied(steps: [Step]) -> Steps {
  claim every direction: Index { distance(result, direction) == distance(steps, direction) }
  claim net_count(result) == net_count(steps)
  claim every step in result { distance(result, step.direction) != 0 }

  var totals = Steps()
  by_direction = steps.sorted_by(step => step.direction.key())
  for at, step in by_direction {
    invariant every direction: Index {
      distance(totals, direction) == distance(by_direction[..at], direction)
    }

    invariant net_count(totals) == net_count(by_direction[..at])
    invariant if at == 0 {
      totals.is_empty()
    } else {
      totals.last()?.direction == by_direction[at - 1].direction
    }

    invariant is_strictly_sorted(totals)

    if edit totals.last() is some(total) and total.direction == step.direction {
      total.count += step.count
    } else {
      totals.push(step)
    }
  }

  totals.retain(total => total.count != 0)
  proof each_direction_once(totals)
  totals
}

pub fn renamed(steps: [Step], rename: fn(Index) -> Index) -> Steps {
  steps.map(step => Step { direction: rename(step.direction), count: step.count })
}

// How far the steps go in one direction.
pub spec fn distance(steps: [Step], direction: Index) -> Int {
  steps.sum(step => if step.direction == direction { step.count } else { 0 })
}

// The number of forward steps, less that of backward ones.
pub spec fn net_count(steps: [Step]) -> Int { steps.sum(step => step.count) }

// Says that two paths from one site end apart, whatever values their directions have: they're
// unequal in length, or they differ, and only in numbered directions.
pub spec fn never_meet(left: [Step], right: [Step]) -> Bool {
  net_count(left) != net_count(right)
    or ((any direction: Index { distance(left, direction) != distance(right, direction) })
      and every direction: Index {
        direction is :number(_) or distance(left, direction) == distance(right, direction)
      })
}

pub spec fn are_different(one: Site, other: Site) -> Bool {
  (one.index is :number(a) and other.index is :number(b) and a != b)
    or (one.index == other.index and never_meet(one.steps, other.steps))
}

// No value of a free or summed index can undo a difference that a rule has relied on.
pub proof fn stay_different(one: Site, other: Site, name: Index, value: Index) {
  require name is not :number(_), are_different(one, other)
  claim are_different(with_value(one, name, value), with_value(other, name, value))

  steps_follow_value(one, name, value)
  steps_follow_value(other, name, value)
}

// The steps along `name` become steps along `value`, and no others change.
proof fn steps_follow_value(given: Site, name: Index, value: Index) {
  spec after = with_value(given, name, value).steps
  claim net_count(after) == net_count(given.steps)
  claim every direction: Index {
    distance(after, direction)
      == (if direction == name { 0 } else { distance(given.steps, direction) })
        + (if direction == value { distance(given.steps, name) } else { 0 })
  }
}

spec fn with_value(given: Site, name: Index, value: Index) -> Site {
  Site {
    index: if given.index == name { value } else { given.index },
    steps: renamed(given.steps, index => if index == name { value } else { index }),
  }
}

spec fn is_strictly_sorted(steps: [Step]) -> Bool {
  every i in 0..steps.size {
    every j in 0..i { steps[j].direction.key() < steps[i].direction.key() }
  }
}

proof fn each_direction_once(steps: [Step]) {
  require is_strictly_sorted(steps)
  claim every step in steps { distance(steps, step.direction) == step.count }

  if steps.size > 0 { each_direction_once(steps[..steps.size - 1]) }
}

// Sites of a lattice, such as x+mu-nu, and the arithmetic of their steps.
import ./factor { Index, IndexKey }

// `count` steps in one direction, which go backward if it's negative.
pub data Step { direction: Index, count: Int }

pub fn Step.is_along(self, sums: [Size]) -> Bool { @direction is :summed(id) and sums.has(id) }

pub type Steps = List<Step>

// An index with the steps that follow it. One that isn't a site just never has any.
pub data Site { index: Index, steps: Steps = [] }

// Sites sort by their index, and then by their steps, of which forward ones come first.
pub fn Site.key(self) -> (IndexKey, List<(IndexKey, Bool, Int)>) {
  (@index.key(), @steps.map(step => (step.direction.key(), step.count < 0, step.count)))
}

pub fn Site.tidied(self) -> Site { Site { index: @index, steps: tidied(@steps) } }

pub fn Site.plus(self, steps: [Step]) -> Site {
  Site { index: @index, steps: tidied(@steps + steps) }
}

// The site that `steps` lead from, to this one.
pub fn Site.minus(self, steps: [Step]) -> Site {
  Site { index: @index, steps: difference(@steps, steps) }
}

// Whether the two are different whatever values their indices have. Different names aren't enough.
pub fn Site.differs_from(self, other: Site) -> Bool {
  if @index != other.index { return @index is :number(_) and other.index is :number(_) }

  path = difference(@steps, other.steps)
  not path.is_empty() and not is_undecided(path)
}

pub fn difference(left: [Step], right: [Step]) -> Steps {
  claim every direction: Index {
    distance(result, direction) == distance(left, direction) - distance(right, direction)
  }

  claim net_count(result) == net_count(left) - net_count(right)
  claim every step in result { distance(result, step.direction) != 0 }

  tidied(left + right.map(step => Step { ..step, count: -step.count }))
}

// Whether it takes the values of its directions to tell if a path ends where it began.
pub fn is_undecided(path: [Step]) -> Bool {
  path.sum(step => step.count) == 0 and path.any(step => step.direction is not :number(_))
}

// How far the steps go in one direction.
pub fn count_along(steps: [Step], direction: Index) -> Int {
  steps.sum(step => if step.direction == direction { step.count } else { 0 })
}

// Returns one step for each direction, in order, and none for those that cancel.
pub fn tidied(steps: [Step]) -> Steps {
  claim every direction: Index { distance(result, direction) == distance(steps, direction) }
  claim net_count(result) == net_count(steps)
  claim every step in result { distance(result, step.direction) != 0 }

  var totals = Steps()
  by_direction = steps.sorted_by(step => step.direction.key())
  for at, step in by_direction {
    invariant every direction: Index {
      distance(totals, direction) == distance(by_direction[..at], direction)
    }

    invariant net_count(totals) == net_count(by_direction[..at])
    invariant if at == 0 {
      totals.is_empty()
    } else {
      totals.last()?.direction == by_direction[at - 1].direction
    }

    invariant is_strictly_sorted(totals)

    if edit totals.last() is some(total) and total.direction == step.direction {
      total.count += step.count
    } else {
      totals.push(step)
    }
  }

  totals.retain(total => total.count != 0)
  proof each_direction_once(totals)
  totals
}

pub fn renamed(steps: [Step], rename: fn(Index) -> Index) -> Steps {
  steps.map(step => Step { direction: rename(step.direction), count: step.count })
}

// How far the steps go in one direction.
pub spec fn distance(steps: [Step], direction: Index) -> Int {
  steps.sum(step => if step.direction == direction { step.count } else { 0 })
}

// The number of forward steps, less that of backward ones.
pub spec fn net_count(steps: [Step]) -> Int { steps.sum(step => step.count) }

// Says that two paths from one site end apart, whatever values their directions have: they're
// unequal in length, or they differ, and only in numbered directions.
pub spec fn never_meet(left: [Step], right: [Step]) -> Bool {
  net_count(left) != net_count(right)
    or ((any direction: Index { distance(left, direction) != distance(right, direction) })
      and every direction: Index {
        direction is :number(_) or distance(left, direction) == distance(right, direction)
      })
}

spec fn is_strictly_sorted(steps: [Step]) -> Bool {
  every i in 0..steps.size {
    every j in 0..i { steps[j].direction.key() < steps[i].direction.key() }
  }
}

proof fn each_direction_once(steps: [Step]) {
  require is_strictly_sorted(steps)
  claim every step in steps { distance(steps, step.direction) == step.count }

  if steps.size > 0 { each_direction_once(steps[..steps.size - 1]) }
}

// Sites of a lattice, such as x+mu-nu, and the arithmetic of their steps.
import ./factor { Index, IndexKey }

// `count` steps in one direction, which go backward if it's negative.
pub data Step { direction: Index, count: Int }

pub fn Step.is_along(self, sums: [Size]) -> Bool { @direction is :summed(id) and sums.has(id) }

pub type Steps = List<Step>

// An index with the steps that follow it. One that isn't a site just never has any.
pub data Site { index: Index, steps: Steps = [] }

// Sites sort by their index, and then by their steps, in whatever order those are listed. A step's
// key sorts after any index's, so the keys of a factor's sites can be joined.
pub fn Site.key(self) -> List<IndexKey> {
  var key: List<IndexKey> = [@index.key()]
  for step in @steps.sorted_by(step => (step.direction.key(), step.count)) {
    (kind, name, suffix) = step.direction.key()
    key.push((3 + kind, name, suffix))
    key.push((Int(step.count < 0), step.count.abs(), 0))
  }

  key
}

pub fn Site.tidied(self) -> Site { Site { index: @index, steps: tidied(@steps) } }

pub fn Site.plus(self, steps: [Step]) -> Site {
  Site { index: @index, steps: tidied(@steps + steps) }
}

// The site that `steps` lead from, to this one.
pub fn Site.minus(self, steps: [Step]) -> Site {
  Site { index: @index, steps: difference(@steps, steps) }
}

pub fn difference(left: [Step], right: [Step]) -> Steps {
  tidied(left + right.map(step => Step { ..step, count: -step.count }))
}

// How far the steps go in one direction.
pub fn count_along(steps: [Step], direction: Index) -> Int {
  steps.sum(step => if step.direction == direction { step.count } else { 0 })
}

// Returns one step for each direction, in order, and none for those that cancel.
pub fn tidied(steps: [Step]) -> Steps {
  var totals = Steps()
  for step in steps.sorted_by(step => step.direction.key()) {
    if edit totals.last() is some(total) and total.direction == step.direction {
      total.count += step.count
    } else {
      totals.push(step)
    }
  }

  totals.retain(total => total.count != 0)
  totals
}

pub fn renamed(steps: [Step], rename: fn(Index) -> Index) -> Steps {
  steps.map(step => Step { direction: rename(step.direction), count: step.count })
}

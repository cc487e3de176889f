// The conditions of a pattern, and how a search judges them.
part of matching

pub type Relation = sorts_before | differs

// Requires a relation between what two of the pattern's indices have matched. A number stands for
// itself.
pub data Condition { left: Index, relation: Relation, right: Index }

fn Condition.sides(self) -> [Index; 2] { [@left, @right] }

// A condition is tested as soon as both of its indices are matched, as far as it can be without
// their steps.
fn Search.breaks_a_condition(self) -> Bool {
  proved require @is_consistent()
  claim result or @meets_conditions()

  @pattern.conditions.any(condition => {
    @value_of(condition.left) is some(left)
      and @value_of(condition.right) is some(right)
      and match condition.relation {
        :sorts_before => left.key() >= right.key()
        :differs => not @can_tell_apart(left, right)
      }
  })
}

// Different names may have the same value, and one name only differs from itself by steps.
fn Search.can_tell_apart(self, left: Index, right: Index) -> Bool {
  if left is :number(_) {
    right is :number(_) and left != right
  } else {
    left == right and @has_steps
  }
}

// Whether the sites that are placed so far already break a `!=`. This only cuts the search short.
fn Pattern.rules_out(self, placed: Placement) -> Bool {
  @conditions.any(condition => {
    condition.relation is :differs and placed.may_meet(condition.left, condition.right)
  })
}

// Once the match is whole, each `!=` is tested on just what the replacement would get.
fn Search.breaks_an_inequality(self) -> Bool {
  proved require @is_consistent()
  claim result or @binds_different_sides()

  if @pattern.conditions.all(condition => condition.relation is not :differs) { return false }

  (bindings, matched_sums) = @bindings_and_sums()
  @pattern.conditions.any(condition => {
    condition.relation is :differs
      and not matched_site(condition.left, bindings, matched_sums)
        .differs_from(matched_site(condition.right, bindings, matched_sums))
  })
}

fn matched_site(side: Index, bindings: Bindings, matched_sums: [Size]) -> Site {
  :free(name) = side else return Site { index: side }
  bound = bindings[name]
  Site { index: bound.index, steps: bound.steps.filter(step => not step.is_along(matched_sums)) }
}

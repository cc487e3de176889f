// The conditions of a pattern, and how a search judges them.
part of matching

pub type Relation = sorts_before | differs

// Requires a relation between what two of the pattern's indices have matched. A number stands for
// itself.
pub data Condition { left: Index, relation: Relation, right: Index }

fn Condition.sides(self) -> [Index; 2] { [@left, @right] }

// A condition is tested as soon as both of its indices are matched, as far as it can be without
// their steps.
fn Search.breaks_a_condition(self) -> Bool {
  proved require @is_consistent()
  claim result or @meets_conditions()

  if @pattern.conditions.is_empty() { return false }

  is_out_of_order = @pattern.conditions.any(condition => {
    condition.relation is :sorts_before
      and @value_of(condition.left) is some(left)
      and @value_of(condition.right) is some(right)
      and left.key() >= right.key()
  })

  is_out_of_order or @breaks_an_inequality(:indices)
}

// How much a search knows of what the pattern's indices stand for. A `!=` is only sure to hold once
// it has the `whole_match`. It's also judged before that, to cut the search short.
type Known = indices | steps(Placement) | whole_match(Bindings, matched_sums: List<Size>)

inline fn Search.breaks_an_inequality(self, known: Known) -> Bool {
  claim if known is :whole_match(bindings, matched_sums) {
    result or meets_inequalities(@pattern.conditions, bindings, matched_sums)
  }

  @pattern.conditions.any(condition => {
    condition.relation is :differs
      and @comparable_sides(condition, known) is some((left, right))
      and not left.differs_from(right)
  })
}

// Returns none if it's too early to tell whether the two sides differ.
inline fn Search.comparable_sides(self, condition: Condition, known: Known) -> (Site, Site)? {
  match known {
    :indices => {
      (left, right) = (try @value_of(condition.left), try @value_of(condition.right))

      // Steps only count where both sides have one name.
      if @has_steps and left == right and left is not :number(_) { return none }
      (Site { index: left }, Site { index: right })
    }
    :steps(placed) => placed.sites_if_carried_together(condition.left, condition.right)
    :whole_match(bindings, matched_sums) => (
      matched_site(condition.left, bindings, matched_sums),
      matched_site(condition.right, bindings, matched_sums),
    )
  }
}

// A side, as the replacement would get it.
fn matched_site(side: Index, bindings: Bindings, matched_sums: [Size]) -> Site {
  :free(name) = side else return Site { index: side }
  bound = bindings[name]
  Site { index: bound.index, steps: bound.steps.filter(step => not step.is_along(matched_sums)) }
}

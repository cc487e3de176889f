// The reasons for which a rule is refused, in the order that they're looked for.
import ./declarations { Declarations }
import ./left_side { LeftSide }
import ./monomial { Monomial, Term }
import ./ordering

pub type Culprit = pattern | replacement

pub data Refusal { culprit: Culprit, reason: Text }

fn of_pattern(reason: Str) -> Refusal { Refusal { culprit: :pattern, reason } }

fn of_replacement(reason: Str) -> Refusal { Refusal { culprit: :replacement, reason } }

pub fn check_left_side(left: LeftSide) {
  if left.written == Monomial {} {
    fail of_pattern("this pattern is 1, and would match every term")
  }

  if left.written.has_idle_sum() {
    fail of_pattern("this pattern sums over an index that it doesn't use")
  }
}

// Fails if the replacement can't be something that equals the left side.
pub fn check_both_sides(left: LeftSide, replacement: [Term], declared: Declarations) {
  if not replacement.is_empty() and why_zero(left) is some(reason) {
    fail of_pattern("this pattern is 0, and its replacement isn't: {reason}")
  }

  for term in replacement { check_term(left.written, term.monomial, declared) }
}

// Returns none unless the declarations make the pattern 0. A delta that's 0 is refused as a number.
fn why_zero(left: LeftSide) -> Text? {
  contracted = (try left.contracted).with_tidy_steps()
  if not left.expanded().is_empty() { return none }

  has_repeated_index = contracted.factors.any(factor => {
    factor.symbol.symmetry is :antisymmetric and Set.of(factor.sites()).size < factor.indices.size
  })

  if has_repeated_index { return "an antisymmetric factor has the same index twice" }
  if ordering.sorted(contracted) is not none { return "it equals its own negative" }
  "it has the square of an anticommuting factor, so declare that symbol `ordered` if its square "
    + "isn't 0"
}

fn check_term(pattern: Monomial, term: Monomial, declared: Declarations) {
  // Such an index could collide with a free index of the term that the rule is applied to.
  variables = pattern.free_names()
  if term.free_names().first_where(name => not variables.has(name)) is some(name) {
    fail of_replacement(
      "the index {declared.index_text(name)} has to be summed here, or be free in the pattern"
    )
  }

  if is_odd(pattern) is some(before) and is_odd(term) is some(after) and before != after {
    fail of_replacement(
      "one side has an odd number of anticommuting factors and the other an even number, "
        + "so the sign would be arbitrary"
    )
  }
}

// Returns none if there's an ordered factor, which could be either.
fn is_odd(product: Monomial) -> Bool? {
  if product.has_ordered_factor() { return none }
  product.factors.count(factor => factor.anticommutes()) % 2 == 1
}

pub fn comes_to_a_number() -> Refusal {
  of_pattern("deltas are contracted before any rule is tried, and this pattern's come to a number")
}

// `sought` is the product that a stage would look for.
pub fn check_sought(left: LeftSide, sought: Monomial, replacement: [Term]) {
  // Steps commute and cancel, so they alone don't say which direction is meant.
  if left.written.has_direction_only_in_steps() or sought.has_direction_only_in_steps() {
    fail of_pattern("this pattern names a direction only in steps")
  }

  // By the time that a rule is tried, the order in which unordered factors were written is gone.
  if not sought.has_ordered_factor()
      and replacement.any(term => term.monomial.has_ordered_factor()) {
    fail of_replacement(
      "the pattern has no ordered factor, so the replacement's could go anywhere: "
        + "declaring the replaced symbol `ordered` gives the replacement a place"
    )
  }
}

import random
import ./model
import ./runs { identities, recorded_result, result_of }
import ./samples { once, text_of }

test "no terms are kept for a history unless one is asked for" {
  var history = History(false)
  _ = recorded_result("rule r: B -> m  expand B^2  stage s: r", edit history)
  expect history.entries.is_empty()
}

test "the history accounts for every coefficient" (seed: u32) {
  var rng = random.new(seed), history = History(true), given = List<Term>()
  for _ in 0..3 {
    given.push(once(model.random_product(edit rng, "psi chi gamma", 5)))
  }

  stages = "stage s: {each("flip", "sum(i)")}  stage t: repeat square, clifford"
  statements = "{identities} expand {text_of(given)} {stages}"
  found = recorded_result(statements, edit history)
  expect found == result_of(statements)

  // The last entries add up to the result.
  last = history.entries.filter(entry => entry.pool == Pool { stage: 2 }).map(entry => entry.term())
  expect Set.of(last.filter(term => not term.coefficient.is_zero())) == Set.of(found)

  // Every other entry equals what it passed on.
  var passed_on = List.filled(history.entries.size, List<Term>())
  for entry in history.entries {
    for contribution in entry.contributions {
      :derived(parent, _, _) = contribution.origin else continue
      passed_on[parent].push(Term { ..entry.term(), coefficient: contribution.amount })
    }
  }

  for id, entry in history.entries {
    if entry.pool != Pool { stage: 2 } { expect model.are_equal([entry.term()], passed_on[id]) }
  }
}

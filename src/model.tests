// What a term means, worked out with numbers and none of the program's algebra. Every sum is
// written out. Commuting factors become numbers modulo a prime, and the others stay as a word of
// letters.
import random
import splitmix
import ./declarations { DeclaredSymbol }
import ./factor { Exchange, Factor, Index, IndexName, Symbol }
import ./monomial { Monomial, Range, Term }
import ./ordering { Signed }
import ./samples { pick }
import ./site { Site, Step, Steps }

const prime = 1_000_000_007
const value_of_n = 2
const value_of_m = 12_345

// The sites lie on a ring, on which a step in direction 1 goes one place and a step in direction 2
// goes seven. That's a periodic lattice, and it takes seven steps to wrap around it.
const value_of_v = 25
const strides = [1, 7]

pub data Letter { name: Text, values: List<Int>, exchange: Exchange }
pub type Value = Map<List<Letter>, Int>

// Each of these gives the free indices other values.
pub const choices = [0, 1, 3, 4, 5]

pub fn are_equal(left: [Term], right: [Term]) -> Bool {
  choices.all(choice => value(left, choice) == value(right, choice))
}

pub fn value(terms: [Term], choice: Int) -> Value {
  var total: Value = Map()
  for term in terms {
    weight = scalar_part(term)
    for summed in assignments(term.monomial.sums) {
      var amount = weight, word = List<Letter>()
      for factor in term.monomial.factors {
        values =
          List.filled_by(factor.indices.size, slot => slot_value(factor, slot, choice, summed))
        amount = (amount * append(edit word, factor.symbol, values)).floor_mod(prime)
      }

      amount *= simplify(edit word)
      total[word] = ((total.get(word) else 0) + amount).floor_mod(prime)
    }
  }

  total.retain((_, amount) => amount != 0)
  total
}

pub fn constant(number: Int) -> Value {
  if number == 0 { Map() } else { Map.of_pairs([(List<Letter>(), number.floor_mod(prime))]) }
}

// One symbol, whose indices have these values.
pub fn symbol_value(entry: DeclaredSymbol, values: List<Int>) -> Value {
  if entry.is_scalar() { return constant(scalar_value(entry.symbol)) }

  var word = List<Letter>()
  amount = append(edit word, entry.symbol, values)
  times(constant(amount), Map.of_pairs([(word, 1)]))
}

pub fn plus(take total: Value, addend: Value) -> Value {
  for word, amount in addend { total[word] = ((total.get(word) else 0) + amount) % prime }
  total.retain((_, amount) => amount != 0)
  total
}

pub fn times(left: Value, right: Value) -> Value {
  var total: Value = Map()
  for left_word, left_amount in left {
    for right_word, right_amount in right {
      var word = copy left_word + right_word
      amount = simplify(edit word) * left_amount * right_amount
      total[word] = ((total.get(word) else 0) + amount).floor_mod(prime)
    }
  }

  total.retain((_, amount) => amount != 0)
  total
}

pub fn reciprocal(number: Value) -> Value {
  constant(power(number.get(List<Letter>()) else panic("the test divides by zero"), -1))
}

// The values are listed, so that the model has no formula for their number.
pub fn values_in(range: Range) -> List<Int> {
  last = match range.last {
    :number(number) => number
    :scalar(symbol) => scalar_value(symbol)
  }

  var values = List<Int>()
  for number in range.first..=last { values.push(number) }
  values
}

fn assignments(sums: [Range]) -> List<List<Int>> {
  var all: List<List<Int>> = [[]]
  for range in sums {
    all = all.flat_map(start => values_in(range).map(number => start + [number]))
  }

  all
}

fn slot_value(factor: Factor, slot: Size, choice: Int, summed: [Int]) -> Int {
  var place = index_value(factor.indices[slot], choice, summed)
  for step in factor.steps_at(slot) {
    place = neighbor(place, index_value(step.direction, choice, summed), step.count)
  }

  place
}

pub fn neighbor(place: Int, direction: Int, count: Int) -> Int {
  1 + (place - 1 + count * strides[direction - 1]).floor_mod(value_of_v)
}

fn index_value(index: Index, choice: Int, summed: [Int]) -> Int {
  match index {
    :number(number) => number
    :free(name) => free_value(name, choice)
    :summed(id) => summed[id]
  }
}

pub fn free_value(name: IndexName, choice: Int) -> Int {
  // Free sites are kept close together, so that a few steps often lead from one to another.
  if samples.declared.is_site(name) {
    corner = Int(splitmix.mix(u64(name.id * 10 + choice)) % 4)
    return neighbor(neighbor(1, 1, corner % 2), 2, corner / 2)
  }

  values = values_in(samples.declared.range_of(name))
  shift = name.id / 2 + (name.suffix else 0) * choice
  values[(choice / 3.pow(name.id % 2) + shift) % values.size]
}

fn power(base: Int, exponent: Int) -> Int {
  if exponent < 0 { return power(power(base, prime - 2), -exponent) }
  if exponent == 0 { return 1 }
  half = power(base * base % prime, exponent / 2)
  if exponent % 2 == 1 { half * base % prime } else { half }
}

fn scalar_part(term: Term) -> Int {
  var product = 1
  for at, digits in "{term.coefficient}".split('/').list() {
    var number = 0
    for digit in digits.trim_prefix("-").bytes { number = (number * 10 + (digit - '0')) % prime }
    if digits.starts_with("-") { number = prime - number }
    product = product * power(number, if at == 0 { 1 } else { -1 }) % prime
  }

  for raised in term.monomial.powers {
    product = product * power(scalar_value(raised.symbol), raised.exponent) % prime
  }

  product
}

fn scalar_value(symbol: Symbol) -> Int {
  match samples.declared.symbols[symbol.id].name {
    "N" => value_of_n
    "V" => value_of_v
    else => value_of_m
  }
}

// Adds the factor to the word unless it commutes, and returns the number that it contributes.
fn append(edit word: List<Letter>, symbol: Symbol, take values: List<Int>) -> Int {
  symmetry = symbol.symmetry
  if symmetry is :kronecker { return Int(values[0] == values[1]) }

  var sign = 1
  if symmetry is :antisymmetric {
    for at, later in values {
      for earlier in values[..at] { sign *= (later - earlier).sign() }
    }
  }

  if symmetry is not :unsymmetric { values.sort() }

  name = samples.declared.symbols[symbol.id].name
  if name == "eps" { return sign }
  if symbol.exchange is :commuting {
    var hash = splitmix.mix(u64(symbol.id))
    for each_value in values { hash = splitmix.mix(hash +% u64(each_value)) }
    return sign * Int(hash % prime)
  }

  word.push(Letter { name, values, exchange: symbol.exchange })
  sign
}

// Grassmann numbers anticommute and square to 0. Gamma matrices anticommute and square to 1, and
// so do sigma matrices. Nothing else moves. Returns the sign, or 0.
fn simplify(edit word: List<Letter>) -> Int {
  for at in 1..word.size {
    (left, right) = (word[at - 1], word[at])
    are_grassmann = left.exchange is :anticommuting and right.exchange is :anticommuting
    are_gammas = left.name == right.name and left.name is "gamma" | "sigma"
    if not are_grassmann and not are_gammas { continue }
    if left == right {
      word.remove_range(at - 1, at + 1)
      return if are_grassmann { 0 } else { simplify(edit word) }
    }

    if (left.name, left.values) > (right.name, right.values) {
      word.swap(at - 1, at)
      return -simplify(edit word)
    }
  }

  1
}

// A product of the named symbols, under at most four sums, of which at most two are over sites. It
// has at most six steps, so no path in it wraps around the lattice.
pub fn random_product(edit rng: random.Rng, names: Text, max_factors: Int) -> Monomial {
  entries = samples.symbols_named(names)
  var sums = List<Range>(), factors = List<Factor>(), step_count = 0
  for _ in 0..=rng.below(max_factors) {
    entry = pick(edit rng, entries)
    var sites = List<Site>()
    for range in entry.slots {
      index = random_index(edit rng, range, edit sums)
      var steps = Steps()
      while samples.declared.directions_of(range) is some(directions)
          and step_count < 6
          and rng.chance(0.45) {
        direction = random_index(edit rng, directions, edit sums)
        steps.push(Step { direction, count: if rng.chance(0.5) { 1 } else { -1 } })
        step_count += 1
      }

      sites.push(Site { index, steps })
    }

    factors.push(Factor.of_sites(entry.symbol, sites))
  }

  Monomial { sums, factors }
}

// A rule is refused if its pattern sums over an index that it doesn't use, or has a direction only
// in steps.
pub fn random_pattern(edit rng: random.Rng, names: Text) -> Monomial {
  var drawn = random_product(edit rng, names, 3)
  for index in drawn.factors.flat_map(factor => factor.uses()) {
    if index is :number(_) or drawn.slots_with(index) > 0 { continue }
    named = samples.product("n(mu)").factors[0].renamed(_ => index)
    drawn = Monomial { ..drawn, factors: copy drawn.factors + [named] }
  }

  ids = List<Size>.filled_by(drawn.sums.size, id => id)
  drawn.with_sums(ids.filter(id => drawn.uses_of(:summed(id)) > 0))
}

fn random_index(edit rng: random.Rng, range: Range, edit sums: List<Range>) -> Index {
  is_site = samples.declared.directions_of(range) is not none
  has_room = not is_site or sums.count(other => other == range) < 2
  id = rng.below(min(sums.size + Int(has_room), 4))
  if id == sums.size { sums.push(range) }
  if sums[id] == range and rng.chance(0.7) { return :summed(id) }
  if not is_site and rng.chance(0.3) { return :number(range.first + rng.below(2)) }
  :free(IndexName { id: range.id + rng.below(2) })
}

// Writes the same product another way, with new names and random swaps of factors and indices.
pub fn disguised(edit rng: random.Rng, monomial: Monomial) -> Signed {
  var order = List<Size>.filled_by(monomial.sums.size, id => id)
  rng.shuffle(edit order)
  renamed = monomial.with_sums(order)

  var factors = renamed.factors, flips = 0
  for _ in 0..factors.size * factors.size * 2 {
    at = rng.below(factors.size)
    symmetry = factors[at].symbol.symmetry
    if symmetry is not :unsymmetric {
      other = 1 + rng.below(factors[at].indices.size - 1)
      var sites = factors[at].sites()
      sites.swap(0, other)
      factors[at] = Factor.of_sites(factors[at].symbol, sites)

      if symmetry is :antisymmetric { flips += 1 }
    }

    if at == 0 { continue }
    are_both_odd = factors[at - 1].anticommutes() and factors[at].anticommutes()
    if are_both_odd or factors[at - 1].commutes() or factors[at].commutes() {
      factors.swap(at - 1, at)
      if are_both_odd { flips += 1 }
    }
  }

  Signed {
    sign: if flips % 2 == 0 { :plus } else { :minus },
    monomial: Monomial { ..renamed, factors },
  }
}

// Expects a disguise to make no difference to a product's standard form.
pub fn expect_recognized<E>(
  edit rng: random.Rng,
  given: Monomial,
  standard_form: fn(Term) -> Term? fails E,
) {
  disguise = samples.terms_of(disguised(edit rng, given))[0]
  expect standard_form(disguise) == standard_form(samples.once(given))
}

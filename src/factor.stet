// The factors that terms are made of. Each carries what the algebra needs to know about it, so
// only parsing and printing look names up.
import ./site { Site, Step, Steps }

// What happens when a factor is swapped with its neighbor.
pub type Exchange = commuting | anticommuting | ordered

// What happens when two of a factor's indices are swapped. A Kronecker delta is symmetric.
pub type Symmetry = unsymmetric | symmetric | antisymmetric | kronecker

// Ids count in the order of declaration, which is also the order in which factors are sorted.
// `is_old` tells the factors that a stage was given from those that it brings in, and is only set
// during a stage that doesn't repeat. That stage only replaces old factors. A term that it finishes
// loses the mark, except on a negative power that a shift has missed.
pub data Symbol {
  id: Size,
  exchange: Exchange,
  symmetry: Symmetry = :unsymmetric,
  is_old: Bool = false,
}

pub type SymbolKey = (Int, Bool)

pub fn Symbol.key(self) -> SymbolKey { (@id, @is_old) }

// A declared index name and the number that may follow it, as in x or x2.
pub data IndexName { id: Size, suffix: Size? = none }

// A summed index has no name. It's a position in its term's list of sums.
pub type Index = number(Size) | free(IndexName) | summed(Size)

pub type IndexKey = (Int, Int, Int)

// Numbers sort first, then free indices, then summed ones.
pub fn Index.key(self) -> IndexKey {
  match self {
    :number(value) => (0, value, 0)
    :free(name) => (1, name.id, name.suffix else -1)
    :summed(id) => (2, id, 0)
  }
}

// Different indices never tie, so a list of them has only one sorted order.
pub proof fn keys_differ(a: Index, b: Index) { claim (a.key() == b.key()) == (a == b) }

// `steps` has those that follow each index. Most factors have none at all, and the box keeps those
// small, and quick to copy and hash.
pub data Factor { symbol: Symbol, indices: List<Index> = [], steps: Box<List<Steps>>? = none }
  where not (steps is some(lists) and lists.size != indices.size)

pub fn Factor.of_sites(symbol: Symbol, sites: [Site]) -> Factor {
  claim result.symbol == symbol and result.indices == sites.map(each => each.index)
  claim every slot, each in sites { result.steps_at(slot) == each.steps }
  claim result.sites() == sites

  indices = sites.map(each => each.index)
  if sites.all(each => each.steps.is_empty()) { return Factor { symbol, indices } }
  Factor { symbol, indices, steps: Box.of(sites.map(each => each.steps)) }
}

pub fn Factor.has_steps(self) -> Bool { @steps is not none }

pub fn Factor.step_lists(self) -> [Steps] {
  if @steps is some(lists) { lists } else { [] }
}

pub fn Factor.steps_at(self, slot: Size) -> [Step] {
  if @steps is some(lists) { lists[slot] } else { [] }
}

pub fn Factor.site(self, slot: Size) -> Site {
  Site { index: @indices[slot], steps: @steps_at(slot) }
}

pub fn Factor.sites(self) -> List<Site> {
  claim result.size == @indices.size
  claim every slot, each in result {
    each.index == @indices[slot] and each.steps == @steps_at(slot)
  }

  List.filled_by(@indices.size, slot => @site(slot))
}

// Every use of an index, in the order that they're written, including the directions of steps.
pub fn Factor.uses(self) -> List<Index> {
  if not @has_steps() { return @indices }
  @sites().flat_map(each => [each.index] + each.steps.map(step => step.direction))
}

pub fn Factor.uses_of(self, index: Index) -> Int {
  claim result >= 0 and (result > 0) == @has_use_of(index)

  @indices.count(other => other == index)
    + @step_lists().sum(steps => steps.count(step => step.direction == index))
}

pub fn Factor.commutes(self) -> Bool { @symbol.exchange is :commuting }
pub fn Factor.anticommutes(self) -> Bool { @symbol.exchange is :anticommuting }
pub fn Factor.is_ordered(self) -> Bool { @symbol.exchange is :ordered }

pub fn Factor.renamed(self, rename: fn(Index) -> Index) -> Factor {
  steps = @steps.map(lists => Box.of(lists.map(following => site.renamed(following, rename))))
  Factor { symbol: @symbol, indices: @indices.map(rename), steps }
}

pub fn Factor.with_replaced(self, from: Index, to: Index) -> Factor {
  @renamed(index => if index == from { to } else { index })
}

// Adds the steps to each use of one site.
pub fn Factor.with_moved(self, moved: Index, steps: [Step]) -> Factor {
  claim is_moved(self, result, (index, direction) => if index == moved {
    site.distance(steps, direction)
  } else {
    0
  })

  Factor.of_sites(@symbol, @sites()
    .map(each => if each.index == moved { each.plus(steps) } else { each }))
}

// Returns each factor's zone, which no allowed swap can change. Commuting factors are in zone 0.
// After that, each ordered factor is a zone, and so is each run of anticommuting factors before,
// between or after them, even an empty one.
pub fn zones(factors: [Factor]) -> List<Int> {
  var found = List<Int>(), current_run = 1
  found.reserve(factors.size)
  for factor in factors {
    match factor.symbol.exchange {
      :commuting => found.push(0)
      :anticommuting => found.push(current_run)
      :ordered => {
        found.push(current_run + 1)
        current_run += 2
      }
    }
  }

  found
}

// Says that only the steps differ, and that each index has gone as far in each direction as `gain`
// says.
pub spec fn is_moved(before: Factor, after: Factor, gain: fn(Index, Index) -> Int) -> Bool {
  after.symbol == before.symbol
    and after.indices == before.indices
    and every slot, index in before.indices {
      every direction: Index {
        site.distance(after.steps_at(slot), direction)
          == site.distance(before.steps_at(slot), direction) + gain(index, direction)
      }
    }
}

pub spec fn Factor.has_use_of(self, index: Index) -> Bool {
  @indices.has(index) or any steps in @step_lists() {
    any step in steps { step.direction == index }
  }
}

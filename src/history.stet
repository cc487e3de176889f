// A record of where every term came from.
import graph
import ./fraction { Fraction, Sign }
import ./monomial { Monomial, Term }
import ./normal { Normal }

// A place where terms are collected. Stage 0 is the input. Without a round, it holds the terms that
// the stage has finished.
pub data Pool { stage: Size, round: Size? = none }

// What turned a term into others.
pub type Cause = rule(name: Text) | writing_out

// A parent is the id of another entry. A term that a stage left alone has a parent but no cause.
pub type Origin = written(summand: Size) | derived(parent: Size, cause: Cause?, swap_sign: Sign)

pub data Contribution { amount: Fraction, origin: Origin }

// One term of one pool. A term that cancels keeps its entry.
pub data Entry {
  pool: Pool,
  monomial: Frozen<Monomial>,
  contributions: List<Contribution> = [],
  replaced_by: Cause? = none,
}

pub fn Entry.term(self) -> Term {
  var coefficient = Fraction(0)
  for contribution in @contributions { coefficient = coefficient.plus(contribution.amount) }
  Term { coefficient, monomial: @monomial }
}

// Recording keeps every intermediate term in memory, so it's only done on request.
pub type History {
  is_recording: Bool,
  pub readonly entries: List<Entry>,
  ids: Map<(Pool, Frozen<Monomial>), Size>,
}

pub fn History.new(is_recording: Bool) -> History {
  History { is_recording, entries: [], ids: Map() }
}

// The id of a term's entry. There's none unless this is recording.
pub fn History.find(self, pool: Pool, monomial: Monomial) -> Size? {
  if not @is_recording { return none }
  @ids.get((pool, Frozen.of(monomial)))
}

pub fn History.record(edit self, pool: Pool, added: Normal, take origin: Origin) {
  if not @is_recording { return }

  monomial = Frozen.of(added.term.monomial)
  id = @ids.get_or_insert((pool, monomial), @entries.size)
  if id == @entries.size { @entries.push(Entry { pool, monomial }) }
  @entries[id].contributions.push(Contribution { amount: added.term.coefficient, origin })
}

pub fn History.record_replaced(edit self, id: Size, cause: Cause) {
  @entries[id].replaced_by = cause
}

// These entries and all that they came from, with parents before their children.
pub fn History.ancestry(self, ids: [Size]) -> List<Size> {
  found = graph.reachable(ids, id => @entries[id].contributions.filter_map(contribution => {
    if contribution.origin is :derived(parent, _, _) { some(parent) } else { none }
  }))

  found.keys().sorted_by(id => {
    pool = @entries[id].pool
    (pool.stage, pool.round else Int.max_value(), id)
  })
}

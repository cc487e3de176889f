// Works out which sites a pattern's indices stand for, once its factors have been paired with a
// term's. The answer doesn't depend on how the term's summed sites and deltas happen to be shifted.
import ./factor { Factor, Index }
import ./site { Site, Step, Steps }

// One use of a pattern's index, and the site that it has to stand for if that use is to fit.
pub data Use { variable: Index, site: Site }

// The uses in one factor. A delta would fit as well with the same steps added to both.
pub data Fit { is_delta: Bool, uses: List<Use> }

// What carries a site along when it's shifted. Nothing shifts a free one, unless it's only used in
// deltas, and then those are known by a position in the term or the pattern.
type Carrier = fixed | summed(Size) | term_delta(Size) | pattern_delta(Size)

fn carrier_of(index: Index) -> Carrier {
  if index is :summed(id) { :summed(id) } else { :fixed }
}

data Place { site: Site, carrier: Carrier }

pub type Placement { places: Map<Index, Place> }

// Returns none unless all the uses of each index agree.
pub fn of(fits: [Fit]) -> Placement? {
  var placement = Placement { places: Map() }
  for fit in fits {
    if not fit.is_delta and not placement.add(fit.uses, [], none) { return none }
  }

  for at, fit in fits {
    if fit.is_delta and not placement.add_delta(fit.uses, at) { return none }
  }

  placement
}

// A delta is shifted to agree with an end that has a place. It never has to move another delta,
// since one between different sites has an end that the pattern uses nowhere else.
fn Placement.add_delta(edit self, uses: [Use], at: Size) -> Bool {
  anchor = uses.first_where(use => @places.has(use.variable))
    else return @add(uses, [], :pattern_delta(at))

  known = copy @places[anchor.variable]
  @add(uses, site.difference(known.site.steps, anchor.site.steps), known.carrier)
}

fn Placement.add(edit self, uses: [Use], shift: [Step], carrier: Carrier?) -> Bool {
  for use in uses {
    place = Place { site: use.site.plus(shift), carrier: carrier else carrier_of(use.site.index) }
    if @places.get_or_insert(use.variable, place).site != place.site { return false }
  }

  true
}

pub fn Placement.steps_of(self, variable: Index) -> Steps { @places[variable].site.steps }

// Returns none unless both have a place, and no shift can change the steps between them.
pub fn Placement.sites_if_carried_together(self, left: Index, right: Index) -> (Site, Site)? {
  (one, other) = (try @places.get(left), try @places.get(right))
  if one.carrier == other.carrier { (one.site, other.site) } else { none }
}

// Whether shifts can take every step along these sums out of what the pattern's free indices stand
// for, and out of the factors that it hasn't matched. They can if all that's shifted together has
// the same such steps, so shifting just comes to leaving them out.
pub fn Placement.can_drop_steps(self, sums: [Size], unmatched: [Factor]) -> Bool {
  var left =
    @places.filter_map((variable, place) => if variable is :free(_) { some(place) } else { none })
  for at, factor in unmatched {
    is_delta = factor.symbol.symmetry is :kronecker
    for each in take factor.sites() {
      carrier = if is_delta { Carrier.term_delta(at) } else { carrier_of(each.index) }
      left.push(Place { site: each, carrier })
    }
  }

  var shifts = Map.of_pairs([(Carrier.fixed, Steps())])
  for place in left {
    steps = place.site.steps.filter(step => step.is_along(sums))
    if shifts.get_or_insert(place.carrier, steps) != steps { return false }
  }

  true
}

// Numbers the sums of a product with steps so that sorting its gamma matrices comes to an end.
//
// A rule such as `gamma(nu) gamma(mu) -> … if mu < nu` goes by the order in which the indices first
// appear. If its swap could change how the other factors are written, that could undo it. So while
// a product's gammas are out of order, it's numbered by its frame, which has forgotten their
// order. Where the frame's symmetries leave a choice, each gamma in turn gets the index that's
// read first. Then a swap leaves the gammas before it as they were, and lowers the next one's
// index, which can't go on forever.
part of renaming

// Whether a sorted product with steps would be printed with two neighboring gammas out of order.
fn has_gammas_to_sort(form: Monomial) -> Bool {
  if not form.has_steps() { return false }
  pairs = neighboring_gammas(form.factors)
  if pairs.is_empty() { return false }

  printed = form.with_sums(printed_order(form)).factors
  pairs.any(((left, right)) => printed[left].indices[0].key() > printed[right].indices[0].key())
}

fn numbering_by_frame(monomial: Monomial) -> Colors {
  claim is_numbering(result, monomial)

  frame = frame_of(monomial)
  colors = first_colors(frame)
  if first_shared(colors) is none { return colors }

  (form, leaf) = least_leaf(frame) else panic("a product with no signs came to zero")
  by_number = inverse(leaf.numbering)
  target = Target {
    frame,
    form,
    numbering: leaf.numbering,
    as_read: printed_order(form).map(number => by_number[number]),
    gamma_ids: monomial.factors.filter(is_gamma_like).flat_map(summed_ids),
  }

  target.first_fit(colors, colors) else panic("a frame doesn't fit its own form")
}

// A gamma, in this file, is any factor of the kind that `<` can sort, whatever it's called.
fn is_gamma_like(factor: Factor) -> Bool {
  factor.is_ordered() and factor.indices.size == 1 and not factor.has_steps()
}

// The positions of each two gammas that have one symbol, and only commuting factors between them.
fn neighboring_gammas(factors: [Factor]) -> List<(Size, Size)> {
  var pairs = List<(Size, Size)>(), previous: Size? = none
  for at, factor in factors {
    if factor.commutes() { continue }
    if previous is some(left) and factors[left].symbol == factor.symbol and is_gamma_like(factor) {
      pairs.push((left, at))
    }

    previous = if is_gamma_like(factor) { at } else { none }
  }

  pairs
}

// The product with no signs, and no order among neighboring gammas. Its factors all commute, and
// have symbols that sort them as their zones did.
fn frame_of(monomial: Monomial) -> Monomial {
  claim result.sums == monomial.sums

  var places = zones(monomial.factors)
  for (left, right) in neighboring_gammas(monomial.factors) { places[right] = places[left] }

  ids = ranks(List.filled_by(places.size, at => (places[at], monomial.factors[at].symbol.key())))
  var factors = monomial.factors
  for at, edit factor in factors {
    own = factor.symbol.symmetry
    symmetry: Symmetry = if own is :antisymmetric { :symmetric } else { own }
    factor.symbol = Symbol { id: ids[at], exchange: :commuting, symmetry }
  }

  Monomial { sums: monomial.sums, factors }
}

// The sums of a sorted product, in the order that they first appear once it's shifted for printing.
fn printed_order(form: Monomial) -> List<Size> {
  unshifted = reading_order(form)
  reading_order(shifting.to_first_use(numbered_as_read(form))).map(id => unshifted[id])
}

// `numbering` sorts the frame into its standard `form`, where its indices appear as in `as_read`.
data Target {
  frame: read Monomial,
  form: Monomial,
  numbering: Colors,
  as_read: List<Size>,
  gamma_ids: List<Size>,
}

// Finds a numbering that gives the same form. Each index takes the number of one whose color in
// `images` is its own in `colors`.
fn Target.first_fit(self, colors: Colors, images: Colors) -> Colors? {
  claim if result is some(numbering) { is_numbering(numbering, @frame) }

  if colors.sorted() != images.sorted() { return none }

  chosen = first_tied(@gamma_ids, colors) else first_tied(@as_read, colors) else {
    by_color = inverse(images)
    numbering = List.filled_by(@frame.sums.size, id => @numbering[by_color[colors[id]]])
    fits = first_shared(numbering) is none and sorted_under(@frame, numbering)?.monomial == @form
    return if fits { numbering } else { none }
  }

  split = singled_out(@frame, colors, chosen)
  for image in @as_read {
    if images[image] != colors[chosen] { continue }
    if @first_fit(split, singled_out(@frame, images, image)) is some(numbering) { return numbering }
  }

  none
}

fn first_tied(ids: [Size], colors: Colors) -> Size? {
  ids.first_where(id => colors.count(color => color == colors[id]) > 1)
}

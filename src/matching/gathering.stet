// Lemmas that show why sorting by rank gathers a match.
part of matching

// If just the items at `positions` have the ranks 0, 1, 2 and so on, sorting puts them side by
// side.
proof fn ranks_are_together(row: [Ranked], sorted: [Ranked], positions: [Size], start: Int) {
  require has_ranks(row, positions), is_permutation(sorted, row), is_by_rank(sorted)
  require start == sorted.count(item => item.rank < 0)
  claim start + positions.size <= sorted.size
  claim every k, at in positions { sorted[start + k] == row[at] }

  prove every k in 0..=positions.size { count_below(sorted, k) == start + k } by {
    counts_ranks(row, positions, k)
  }

  prove count_below(sorted, positions.size) == start + positions.size
  prove every k, at in positions { sorted[start + k] == row[at] } by {
    lesser_come_first(sorted, k)
  }
}

spec fn has_ranks(row: [Ranked], positions: [Size]) -> Bool {
  positions.all_distinct(at => at)
    and (every at in positions { at < row.size })
    and every i, item in row {
      if positions.has(i) {
        positions.get(item.rank) == i
      } else {
        item.rank < 0 or item.rank >= positions.size
      }
    }
}

spec fn is_by_rank(row: [Ranked]) -> Bool {
  every i in 0..row.size {
    every j in 0..i { row[j].rank <= row[i].rank }
  }
}

spec fn count_below(row: [Ranked], rank: Int) -> Int { row.count(item => item.rank < rank) }

proof fn counts_ranks(row: [Ranked], positions: [Size], k: Int) {
  require has_ranks(row, positions), 0 <= k <= positions.size
  claim count_below(row, k) == count_below(row, 0) + k

  if k > 0 {
    counts_ranks(row, positions, k - 1)
    at = positions[k - 1]
    prove every i, item in row { (item.rank == k - 1) == (i == at) }
  }
}

proof fn lesser_come_first(row: [Ranked], rank: Int) {
  require is_by_rank(row)
  claim every i, item in row { (item.rank < rank) == (i < count_below(row, rank)) }

  if row.size > 0 { lesser_come_first(row[..row.size - 1], rank) }
}

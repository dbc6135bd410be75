// Builds a set one member at a time, in such a way that it can always be made to convert back.
part of basis

// The first places hold the members that have been chosen, and the rest are open. Stand-ins would
// fill those to make a set that converts back by `columns`.
pub type Draft {
  pub readonly members: List<List<Int>>,
  pub readonly columns: List<List<Integer>>,
  filled: ProofOnly<Matrix>,  // the members, and then the stand-ins
}
  claim is_square(@filled.rows, @columns) and @members.size <= @columns.size
  claim every m, member in @members { @filled.rows[m] == member }
  claim every counts: Counts {
    if counts.each.size == @columns.size { recovers(@filled.rows, @columns, counts.each) }
  }
  claim is_inverse(@filled.rows, @columns)

// A stand-in's coefficients may need more than 64 bits.
spec data Matrix { rows: List<List<Int>> }

// A draft with no members, whose stand-ins are those of a whole set.
pub fn Draft.new(stand_ins: Basis) -> Draft {
  claim result.members.is_empty() and result.columns.size == stand_ins.rows.size

  Draft {
    members: [],
    columns: stand_ins.columns,
    filled: proof_only(Matrix { rows: stand_ins.rows }),
  }
}

pub fn Draft.open_places(self) -> Int { @columns.size - @members.size }

pub fn Draft.finish(self) -> Basis {
  proved require @open_places() == 0
  claim result.rows == @members

  Basis { rows: @members, columns: @columns }
}

// The set has all of the draft's members.
pub spec fn Basis.extends(self, draft: Draft) -> Bool {
  @rows.size == draft.columns.size and every member in draft.members { @rows.has(member) }
}

// Adds a member, unless no set that converts back could then be made.
pub fn Draft.with_member(self, row: [Int]) -> Draft? {
  proved require @open_places() > 0 and row.size == @columns.size
  claim if result is some(larger) {
    larger.members == @members + [row] and larger.columns.size == @columns.size
  }

  claim if result is none and not @members.has(row) {
    every set: Basis { not (set.extends(self) and set.rows.has(row)) }
  }

  // Written in terms of the members and the stand-ins, the row has a share of each. Change the
  // stand-ins until it has a share of just the first, which it can replace if that's 1 or -1.
  var draft = copy self
  at = @members.size
  for other in at + 1..@columns.size {
    // The row has no share of the stand-ins that are done.
    invariant every done in at + 1..other { dot(row, values(draft.columns[done])) == 0 }

    draft.gather_share(row, other)
  }

  share = weighted_sum(row, draft.columns[at])
  if share.to_int() is some(sign) and (sign == 1 or sign == -1) {
    draft.replace_stand_in(row, sign)
    return draft
  }

  prove every set: Basis {
    if set.extends(self) and set.rows.has(row) { @members.has(row) }
  } by {
    only_one_share_fits(draft, set, row)
  }

  none
}

// Euclid's algorithm, on the row's shares of the first stand-in and another. It leaves the row with
// no share of that other one.
fn Draft.gather_share(edit self, row: [Int], other: Size) {
  proved require @members.size < other < @columns.size and row.size == @columns.size
  claim @members == old @members and @columns.size == (old @columns).size
  claim dot(row, values(@columns[other])) == 0
  claim every m in @members.size + 1..other { @columns[m] == (old @columns)[m] }

  at = @members.size
  loop {
    decreases dot(row, values(@columns[other])).abs()

    divisor = weighted_sum(row, @columns[other])
    division = weighted_sum(row, @columns[at]).div_rem_floor(divisor) else return
    spec before = @columns
    @mix_stand_ins(other, division.quotient)
    proof dot_linear(
      row,
      values(before[at]),
      values(before[other]),
      values(@columns[other]),
      1,
      -division.quotient.value(),
    )
  }
}

// One step of Euclid's algorithm: the columns (a, b) become (b, a - quotient * b).
fn Draft.mix_stand_ins(edit self, other: Size, quotient: Integer) {
  proved require @members.size < other < @columns.size
  claim @members == old @members
  claim is_mixed(old @columns, @columns, @members.size, other, quotient.value())

  at = @members.size
  @columns[at] = minus_multiple(@columns[at], quotient, @columns[other])
  @columns.swap(at, other)
  @filled = proof_only(Matrix { rows: mixed_rows(@filled.rows, at, other, quotient.value()) })
  proof mixing_keeps_inverse(
    (old @filled).rows,
    old @columns,
    @columns,
    at,
    other,
    quotient.value(),
  )
  prove every counts: Counts {
    if counts.each.size == @columns.size { recovers(@filled.rows, @columns, counts.each) }
  } by {
    mixing_recovers(
      (old @filled).rows,
      old @columns,
      @columns,
      at,
      other,
      quotient.value(),
      counts.each,
    )
  }
}

// Makes the row a member, in place of the first stand-in. `sign` is its share of that.
fn Draft.replace_stand_in(edit self, row: [Int], sign: Int) {
  proved require @open_places() > 0 and row.size == @columns.size
  proved require (sign == 1 or sign == -1) and sign == dot(row, values(@columns[@members.size]))
  claim @members == old @members + [row] and @columns.size == (old @columns).size

  at = @members.size
  pivot = @columns[at].map(entry => entry.mul_int(sign))
  @columns = List.filled_by(@columns.size, index => {
    column = @columns[index]
    if index == at { copy pivot } else { minus_multiple(column, weighted_sum(row, column), pivot) }
  })

  @members.push(row)
  spec rows = @filled.rows
  @filled = proof_only(Matrix { rows: rows.with_item_at(at, row) })
  proof exchange_keeps_inverse(rows, old @columns, @filled.rows, @columns, at, sign)
  prove every counts: Counts {
    if counts.each.size == @columns.size { recovers(@filled.rows, @columns, counts.each) }
  } by {
    exchange_recovers(rows, old @columns, @filled.rows, @columns, at, sign, counts.each)
  }
}

// While a place is open, the members alone make no set.
pub proof fn members_are_not_enough(draft: Draft) {
  require draft.open_places() > 0
  claim every set: Basis {
    if set.extends(draft) {
      any row in set.rows { not draft.members.has(row) }
    }
  } by {
    open_place_needs_a_member(draft, set)
  }
}

// The row is a new member of some set that has all of the draft's. Unlike Pool.fits_within_limit,
// this lets that set's coefficients be of any size.
pub spec fn Draft.fits_at_some_limit(self, row: [Int]) -> Bool {
  not @members.has(row) and any set: Basis { set.extends(self) and set.rows.has(row) }
}

// Whatever could fill the last place has a share of 1 or -1 in its stand-in.
pub proof fn last_share_is_one(draft: Draft, row: [Int]) {
  require draft.open_places() == 1, row.size == draft.columns.size, draft.fits_at_some_limit(row)
  claim dot(row, values(draft.columns[draft.members.size])) is 1 | -1

  prove every set: Basis {
    if set.extends(draft) and set.rows.has(row) {
      dot(row, values(draft.columns[draft.members.size])) is 1 | -1
    }
  } by {
    only_one_share_fits(draft, set, row)
  }
}

// Keeps a cascade's search away from dead ends.
//
// A row can join a draft if some set that converts back has both, however large that set's other
// members are (Draft.fits_at_some_limit). Draft.with_member tells that quickly. But a cascade needs
// the whole set to be within the limit (Pool.fits_within_limit), which in general takes a search to
// tell. A dead end is a row within the limit that fits in the first way, and not in the second.
//
// A dead end is either met or foreseen. `complete`, in cascade.stet, meets one by trying it and
// finding no set, and that alone would give the right cascade. Foreseeing only saves time: with one
// place left, a look-up tells whether anything could fill it, far sooner than a search would.
part proofs/dead_end

import ./allowed { Limit, is_allowed, is_within }
import ./basis { Basis, Draft, last_share_is_one, members_are_not_enough }
import ./combination { Carriers }
import ./vector { dot, dot_negated }

// The dead ends for one draft's next place.
pub data DeadEnds { met: List<List<Int>> = [] }

// Whether the row that made the draft `larger` is seen to be a dead end, without trying it. Most
// cascades have none, so this doesn't look until one has been met. After one there may be
// thousands.
pub fn DeadEnds.foresee(self, carriers: Carriers, limit: Limit, larger: Draft) -> Bool {
  proved require larger.columns.size == carriers.count()
  claim every set: Basis {
    if result and is_within(set, carriers, limit) { not set.extends(larger) }
  }

  larger.open_places() == 1 and not @met.is_empty() and has_no_last_member(carriers, limit, larger)
}

// What one cycle of each signal adds to a row's share and to its frequency.
data Weights { shares: List<Int>, lanes: List<Int>, limit: Limit } where shares.size == lanes.size

// What some of a row's coefficients add to those.
data Sums { share: i128, lane: i128 }

// Whether nothing within the limit could fill the draft's one open place. If its shares need more
// than 64 bits, this returns false, which leaves the question to the search.
//
// A row that could has a share of 1 in the last stand-in, or else its negative does. That share is
// a sum over the coefficients, so each second half of a row just looks up the first halves that
// would bring it to 1.
fn has_no_last_member(carriers: Carriers, limit: Limit, draft: Draft) -> Bool {
  proved require draft.open_places() == 1 and draft.columns.size == carriers.count()
  claim every set: Basis {
    if result and is_within(set, carriers, limit) { not set.extends(draft) }
  }

  proof members_are_not_enough(draft)
  last = draft.columns[draft.members.size]
  var shares = List<Int>()
  for share in last { shares.push(share.to_int() else return false) }
  weights = Weights { shares, lanes: carriers.lanes, limit }
  prove every row: List<Int> {
    if is_allowed(carriers, limit, row) and draft.fits_at_some_limit(row) {
      any other: List<Int> { weights.fills(other) }
    }
  } by {
    last_share_is_one(draft, row)
    either_sign_fills(weights, row)
  }

  half = shares.size / 2
  first_halves = weights.all_sums(half).group_by(sums => sums.share)
  not weights.can_fill(shares.size, Sums { share: 0, lane: 0 }, half, first_halves)
}

fn Weights.add(self, sums: Sums, at: Size, coefficient: Int) -> Sums {
  Sums {
    share: sums.share + i128(coefficient) * @shares[at],
    lane: sums.lane + i128(coefficient) * @lanes[at],
  }
}

// The sums for each choice of the first `count` coefficients.
fn Weights.all_sums(self, count: Size) -> List<Sums> {
  proved require count <= @shares.size
  claim every row: List<Int> {
    if @allows(row) {
      any sums in result { @are_sums(sums, row, count) }
    }
  }

  if count == 0 { return [Sums { share: 0, lane: 0 }] }
  earlier = @all_sums(count - 1)
  var all = List<Sums>()
  for coefficient in -@limit..@limit + 1 {
    invariant every row: List<Int> {
      if @allows(row) and row[count - 1] < coefficient {
        any sums in all { @are_sums(sums, row, count) }
      }
    }

    all.append(earlier.map(sums => @add(sums, count - 1, coefficient)))
  }

  all
}

// Whether some choice of the first `count` coefficients makes the share 1 and leaves a wavelength.
// `rest` is what the others add, and `first_halves` has the sums of the first `half`, by their
// share.
fn Weights.can_fill(
  self,
  count: Size,
  rest: Sums,
  half: Size,
  first_halves: Map<i128, List<Sums>>,
) -> Bool {
  proved require half <= count <= @shares.size and @are_all(first_halves, half)
  decreases count
  claim every row: List<Int> {
    if @fills_with(row, count, rest) { result }
  }

  if count == half {
    return first_halves.get(1 - rest.share) is some(matches)
      and matches.any(first => first.lane + rest.lane != 0)
  }

  for coefficient in -@limit..@limit + 1 {
    invariant every row: List<Int> {
      if @fills_with(row, count, rest) { row[count - 1] >= coefficient }
    }

    if @can_fill(count - 1, @add(rest, count - 1, coefficient), half, first_halves) { return true }
  }

  false
}

// Reads the combinations that the analyst names as a cascade's first members.
import ./allowed { Limit, is_allowed, is_within, negative_is_allowed }
import ./basis { Basis, Draft, members_differ }
import ./combination { Carriers }
import ./refusal { Mistake, Refusal }
import ./vector { dot_negated }

// The text spells the row's coefficients, or those of its negative.
pub spec fn names(text: Str, row: [Int]) -> Bool {
  parts = text.split(',').list()
  parts.size == row.size
    and ((every i, part in parts { part.to_int() is some(number) and number == row[i] })
      or (every i, part in parts { part.to_int() is some(number) and number == -row[i] }))
}

// The members begin with those that the texts name, in their order.
pub spec fn begins_with(members: [List<Int>], texts: [Text]) -> Bool {
  texts.size <= members.size and every place, text in texts { names(text, members[place]) }
}

// The text is whole numbers, of any size, with commas between them. This is in a `proved require`,
// where calling `list` would make many other proofs assume that it returns.
pub spec fn is_numbers(text: Str) -> Bool {
  every part in text.split(',').remaining() { parsed_int(part) is not none }
}

// Refuses a text that isn't whole numbers, which can be told without knowing the signals. The rest
// of this module relies on that.
pub fn check_spelling(texts: [Text]) {
  claim succeeds == every text in texts { is_numbers(text) }
  claim if fails { fails :bad_first(_, :not_numbers) }

  // Texts that name the first members of some set are never refused.
  claim every set: Basis {
    if begins_with(set.rows, texts) { succeeds }
  }

  for text in texts {
    if not is_well_spelt(text) { fail Refusal.bad_first(text, :not_numbers) }
  }
}

fn is_well_spelt(text: Str) -> Bool {
  claim result == is_numbers(text)

  for part in text.split(',').list() {
    _ = part.parse_int() catch e {
      if e is :malformed { return false }
    }
  }

  true
}

// A draft whose members are the named combinations.
pub fn read_draft(texts: [Text], carriers: Carriers, limit: Limit) -> Draft {
  proved require every text in texts { is_numbers(text) }
  claim if succeeds {
    result.columns.size == carriers.count()
      and result.members.size == texts.size
      and begins_with(result.members, texts)
      and every row in result.members { is_allowed(carriers, limit, row) }
  }

  // They're only refused if no set begins with them.
  claim every set: Basis {
    if is_within(set, carriers, limit) and begins_with(set.rows, texts) { succeeds }
  }

  var draft = Draft(Basis(carriers.count()))
  for place, text in texts {
    invariant draft.columns.size == carriers.count() and draft.members.size == place
    invariant begins_with(draft.members, texts[..place])
    invariant every set: Basis {
      if is_within(set, carriers, limit) and begins_with(set.rows, texts) {
        set.rows[..place] == draft.members
      }
    }

    if draft.open_places() == 0 { fail Refusal.bad_first(text, :too_many) }
    row = read_member(text, carriers, limit) catch mistake { fail Refusal.bad_first(text, mistake) }
    prove every set: Basis {
      if is_within(set, carriers, limit) and begins_with(set.rows, texts) {
        set.rows[place] == row and set.extends(draft) and not draft.members.has(row)
      }
    } by {
      members_differ(set, place)
    }

    if draft.members.has(row) { fail Refusal.bad_first(text, :repeated) }
    draft = draft.with_member(row) else fail Refusal.bad_first(text, :no_set)
  }

  draft
}

// Reads coefficients such as "1,-1,0". Of those and their negative, it returns the ones with the
// positive frequency.
fn read_member(text: Str, carriers: Carriers, limit: Limit) -> List<Int> {
  proved require is_numbers(text)
  claim if succeeds { names(text, result) and is_allowed(carriers, limit, result) }
  claim every other: List<Int> {
    if names(text, other) and is_allowed(carriers, limit, other) { succeeds and result == other }
  }

  // Each refusal is true of the text, however many digits its numbers have.
  spec typed = text.split(',').list()
  claim (fails :wrong_count) == (typed.size != carriers.count())
  claim (fails :beyond_limit)
    == (not (fails :wrong_count)
      and any part in typed { parsed_int(part) is some(number) and number.abs() > limit })

  parts = text.split(',').list()
  if parts.size != carriers.count() { fail Mistake.wrong_count }
  var row = List<Int>()
  for part in parts {
    row.push(read_coefficient(part, limit) else fail Mistake.beyond_limit)
  }

  prove every other: List<Int> {
    if names(text, other) {
      other == row
        or (other == row.map(coefficient => -coefficient)
          and carriers.measures(other).lane == -carriers.measures(row).lane)
    }
  } by {
    if other != row { dot_negated(row, other, carriers.lanes) }
  }

  lane = carriers.lane(row)
  if lane == 0 { fail Mistake.no_wavelength }
  if lane > 0 { return row }

  // The negative has the positive frequency, and is within the limit too.
  proof negative_is_allowed(carriers, limit, row)
  row.map(coefficient => -coefficient)
}

// Returns none if the whole number is beyond the limit.
fn read_coefficient(digits: Str, limit: Limit) -> Int? {
  proved require parsed_int(digits) is not none

  // This only fails for a number that's too large for an Int, and so for any limit.
  coefficient = try digits.to_int()
  if -limit <= coefficient <= limit { coefficient } else { none }
}

// Reads the combinations that the analyst names as a cascade's first members.
import ./basis { Basis, Draft }
import ./combination { Carriers }
import ./tradeoffs { Limit, is_allowed, negative_is_allowed }

pub table Mistake | message: Str {
  malformed       | "expected one whole number for each signal, with commas between them"
  too_many        | "a cascade has only one member for each signal"
  beyond_limit    | "a coefficient is larger than --limit allows"
  no_wavelength   | "the frequencies add up to zero, so it has no wavelength"
  repeated        | "that combination, or its negative, is already named"
  no_set          | "no set with the combinations named so far converts back to whole cycle counts"
}

pub data Refusal { text: Text, mistake: Mistake }

// The text spells the row's coefficients, or those of its negative.
pub spec fn names(text: Str, row: [Int]) -> Bool {
  parts = text.split(',').list()
  parts.size == row.size
    and ((every i, part in parts { part.to_int() is some(number) and number == row[i] })
      or (every i, part in parts { part.to_int() is some(number) and number == -row[i] }))
}

// The members begin with those that the texts name, in their order.
pub spec fn begins_with(members: [List<Int>], texts: [Text]) -> Bool {
  texts.size <= members.size and every place, text in texts { names(text, members[place]) }
}

// A draft whose members are the named combinations.
pub fn read_draft(texts: [Text], carriers: Carriers, limit: Limit) -> Draft {
  claim if succeeds {
    result.columns.size == carriers.count()
      and result.members.size == texts.size
      and begins_with(result.members, texts)
      and every row in result.members { is_allowed(carriers, limit, row) }
  }

  var draft = Draft(Basis(carriers.count()))
  for text in texts {
    if draft.open_places() == 0 { fail Refusal { text, mistake: :too_many } }
    row = read_member(text, carriers, limit) catch mistake { fail Refusal { text, mistake } }
    if draft.members.has(row) { fail Refusal { text, mistake: :repeated } }
    draft = draft.with_member(row) else fail Refusal { text, mistake: :no_set }
  }

  draft
}

// Reads coefficients such as "1,-1,0". Of those and their negative, it returns the ones with the
// positive frequency.
fn read_member(text: Str, carriers: Carriers, limit: Limit) -> List<Int> {
  claim if succeeds { names(text, result) and is_allowed(carriers, limit, result) }

  parts = text.split(',').list()
  if parts.size != carriers.count() { fail Mistake.malformed }
  var row = List<Int>()
  for part in parts { row.push(part.to_int() else fail Mistake.malformed) }
  if not row.all(coefficient => -limit <= coefficient <= limit) { fail Mistake.beyond_limit }

  lane = carriers.lane(row)
  if lane == 0 { fail Mistake.no_wavelength }
  if lane > 0 { return row }
  proof negative_is_allowed(carriers, limit, row)
  row.map(coefficient => -coefficient)
}

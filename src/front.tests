import big { Integer }
import ./samples { Small }

test "the outline never changes an answer" (offers: List<[Small; 3]>) {
  var front = Front(), seen = List<Cost>()
  for offer in offers {
    cost = Cost {
      lane: offer[0],
      variance: Integer.from_int(offer[1]),
      delay: Integer.from_int(offer[2]),
    }

    expect front.beats(cost) == seen.any(rival => rival.beats(cost))
    if not front.beats(cost) { front.add(Combination { coefficients: [], cost }) }
    seen.push(cost)
  }

  expect front.members.map(member => copy member.cost)
    == seen.filter(cost => not seen.any(rival => rival.beats(cost)))
}

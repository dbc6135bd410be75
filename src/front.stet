// Keeps the combinations that nothing so far beats, and says whether they beat a cost.
import ./combination { Combination, Cost }

// Close frequencies can have thousands of members, most of which only win on noise. The outline has
// the few costs that would be left if noise didn't count, and usually saves a look at the rest.
pub type Front { pub readonly members: List<Combination>, outline: List<Cost> }
  // No member beats another.
  claim every a in @members {
    every b in @members { not a.cost.value().is_better(b.cost.value()) }
  }
  claim every member in @members {
    any edge in @outline {
      edge.lane <= member.cost.lane and edge.delay.value() <= member.cost.delay.value()
    }
  }

pub fn Front.new() -> Front {
  claim result.members.is_empty()

  Front { members: [], outline: [] }
}

pub fn Front.beats(self, cost: Cost) -> Bool {
  claim result == any member in @members { member.cost.value().is_better(cost.value()) }

  @outline.any(edge => is_no_worse_but_for_noise(edge, cost))
    and @members.any(member => member.cost.beats(cost))
}

// Adds a combination that no member beats, and drops the members that it beats.
pub fn Front.add(edit self, take newcomer: Combination) {
  proved require every rival in @members { not rival.cost.value().is_better(newcomer.cost.value()) }
  claim @members.has(old newcomer)
  claim every member in @members { (old @members).has(member) or member == old newcomer }
  claim every member in old @members {
    @members.has(member) or (old newcomer).cost.value().is_better(member.cost.value())
  }

  cost = newcomer.cost
  if not @outline.any(edge => is_no_worse_but_for_noise(edge, cost)) {
    @outline.retain(edge => not is_no_worse_but_for_noise(cost, edge))
    @outline.push(cost)
  }

  @members.retain(member => not cost.beats(member.cost))
  @members.push(newcomer)
}

fn is_no_worse_but_for_noise(a: Cost, b: Cost) -> Bool {
  a.lane <= b.lane and a.delay.compare(b.delay) <= 0
}

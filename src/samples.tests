// Signals and drafts that several modules' tests use.
import ./basis { Basis, Draft }
import ./combination { Carriers }
import ./signal { Signal }

pub fn carriers_of(text: Str) -> Carriers { Carriers(text.words().map(word => Signal.parse(word))) }

// L1, L2 and L5, which are 154, 120 and 115 times 10.23 MHz.
pub fn gps() -> Carriers { carriers_of("1575.42:0.01 1227.60:0.01 1176.45:0.01") }

// Small numbers make ties, equal frequencies and exact cancellation common.
pub type Small = Int where 1 <= it <= 12
pub type SmallLimit = Int where 1 <= it <= 3
pub data SmallSignal { hertz: Small, nanocycles: Small }
pub type SmallSignals = List<SmallSignal> where 1 <= it.size <= 4

pub fn small_carriers(signals: SmallSignals) -> Carriers {
  Carriers(signals.map(small => Signal {
    hertz: small.hertz,
    noise: :nanocycles(small.nanocycles),
  }))
}

// A draft for `count` signals. Returns none if no set that converts back has these members.
pub fn draft_if_any(count: Size, members: [List<Int>]) -> Draft? {
  var draft = Draft(Basis(count))
  for row in members { draft = try draft.with_member(row) }
  draft
}

pub fn draft_of(count: Size, members: [List<Int>]) -> Draft {
  draft_if_any(count, members) else panic("the test's members fit")
}

// Says when a search is long, so that the command doesn't look hung.
import cores
import io
import tasks
import ./allowed { Limit }

// Half of the ten seconds that an analyst should ever wait in silence.
const patience = 5s

// Whether a search is large enough to be announced before it starts. It has to look along the plane
// where the frequency is zero, so at worst its work grows as that plane does. A cascade's last step
// looks along the whole of such a plane, so it's slow sooner. A smaller search can still be slow,
// as when its errors have hundreds of digits, and then it's announced once `patience` runs out.
pub fn may_be_slow(signal_count: Size, limit: Limit, is_cascade: Bool = false) -> Bool {
  require signal_count > 0

  plane = (2 * limit + 1).checked_pow(signal_count - 1) else return true
  plane > if is_cascade { 500_000 } else { 5_000_000 }
}

// Returns the search's result, and warns once: at the start if it's expected to be slow, or else
// as soon as it turns out to be.
pub fn warn_if_slow<R: Copy + Owned, E: Copy>(
  is_expected: Bool,
  search: pure fn() -> R fails E allowing tasks.Pauses,
) -> R {
  if is_expected {
    warn()
    return search()
  }

  found = tasks.cancel_when(
    () => cores.compute(search),
    () => {
      if tasks.sleep(patience) is :woke { warn() }
      _ = tasks.sleep(forever)  // To end would cancel the search.
    },
  )

  found else panic("nothing cancels the search")
}

fn warn() {
  io.print_error("carriers: this search may take very long; a lower --limit is much quicker")
}

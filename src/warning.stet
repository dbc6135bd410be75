// Says when a search is long, so that the command doesn't look hung.
import cores
import io
import tasks

// Half of the ten seconds that an analyst should ever wait in silence.
const patience = 5s

// Returns the search's result, and warns once: at the start if it's expected to be slow, or else
// as soon as it turns out to be.
pub fn warn_if_slow<R: Copy + Owned>(
  is_expected: Bool,
  search: pure fn() -> R allowing tasks.Pauses,
) -> R {
  if is_expected {
    warn()
    return search()
  }

  found = tasks.cancel_when(
    () => cores.compute(search),
    () => {
      if tasks.sleep(patience) is :woke { warn() }
      _ = tasks.sleep(forever)  // To end would cancel the search.
    },
  )

  found else panic("nothing cancels the search")
}

fn warn() {
  io.print_error("carriers: this search may take very long; a lower --limit is much quicker")
}

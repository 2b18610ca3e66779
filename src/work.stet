import cores
import ./protocol { Refusal }

// Runs a long computation on another thread, so that other connections are served meanwhile. The
// result is copied, so return a large one in a Frozen. It fails if the server is shutting down.
pub fn aside<R: Copy + Owned, E: Copy>(compute: pure fn() -> R fails E) -> R fails E | Refusal {
  cores.compute(() => compute()) else fail Refusal.busy
}

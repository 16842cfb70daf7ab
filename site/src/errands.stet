// Long searches run in a worker, so that the desert goes on shimmering.
import worker

// If the worker can't be loaded, as when the network has dropped, the page does the work itself.
pub fn run<R: Owned + Copy>(work: pure fn() -> R uses nothing) -> R {
  (await worker.run(work)) else work()
}

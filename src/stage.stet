// The points in a run of a script at which something can be found.

// A step is named by its index in the script's steps.
pub type Stage = setup | step(Size) | teardown

pub fn Stage.is_before(self, other: Stage) -> Bool {
  match (self, other) {
    (:teardown, _) | (_, :setup) => false
    (:step(index), :step(other_index)) => index < other_index
    else => true
  }
}

// The stage is the one that a run is at once it has sent exactly this many steps.
pub spec fn Stage.is_reached_in(self, steps: Int) -> Bool {
  if steps == 0 { self is :setup } else { self is :step(index) and index == steps - 1 }
}

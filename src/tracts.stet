// Checks a tract, and moves it to meet its block's outline and the tracts before it.
import ./faults { Faults }
import ./figures { least_run, tolerance }
import ./geometry
import ./meeting { Sketch }
import ./plots { Plots }
import ./site { Block, Tract }

// Adds the tract to the plots and returns it as it's moved, unless it can't be land of this block.
pub fn fit(block: Block, tract: Tract, edit plots: Plots, edit faults: Faults) -> Tract? {
  (label, outline) = ("tract {tract.name}", Sketch(block))
  drawn = try plots.admit(label, tract.outline, edit faults)
  (alone, moved) = (outline.moved_to_meet(drawn), plots.moved_to_meet(drawn))
  ring = if plots.would_swing(alone, moved) { alone } else { moved }
  if meeting.length_on_outline(meeting.pinned(block, ring, tolerance)) <= 2 * tolerance {
    faults.add(label, "has no access, since it shares no stretch of its block's outline")
  }

  // The lot behind such a tract would be off the street when it's new, and on it when it's kept.
  if meeting.backward_lines(block, outline.meet(drawn)).any(line => line.length() >= least_run) {
    faults.add(label, "touches itself, where it's less than 0.003 wide along its block's outline")
  }

  plots.add(label, ring)
  Tract { name: tract.name, outline: geometry.in_direction_of(tract.outline, ring) }
}

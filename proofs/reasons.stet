// Why the closest of a box's reasons, one from each container, is true of them all.

part of stacking

// A container that got nothing isn't among the loads.
spec fn with_load(used: [Load], load: Load) -> [Load] {
  if load.placements.is_empty() { used } else { used + [load] }
}

proof fn one_more_refusal(
  box: Box,
  used: [Load],
  earlier: [Container],
  load: Load,
  before: Reason,
  after: Reason,
  latest: Reason,
) {
  require load.container_id == earlier.size,
    every other in used { other.container_id < earlier.size }
  require is_left_fairly(box, before, used, earlier), load.explains(box, latest)
  require after == before or load.explains(box, after)
  require checks_passed(after) >= checks_passed(before),
    checks_passed(after) >= checks_passed(latest)
  claim is_left_fairly(box, after, with_load(used, load), earlier + [load.container])
}

// Common mistaken beliefs. Each changes one rule of the model, so that the model can work out what
// a student who held it would predict.

// Where several beliefs explain an answer equally well, the tutor names the earliest first.
pub type Belief =
  | other_close_is_harmless
  | dies_with_its_taker
  | guards_the_name
  | first_close_releases
  | any_close_releases
  | child_inherits_process_lock
  | only_taker_unlocks
  | any_descriptor_unlocks
  | exit_leaves_stale_lock
  | all_kinds_conflict
  | kinds_never_conflict
  | shared_keeps_all_out
  | locks_nest
  | refused_upgrade_keeps_lock

// Each belief is tried on the textbook scene for it, with every kind of lock.
import ./sample_scenes {
  ann, ben, cal, exclusive_lock, forgotten_child, locked_then, refused_upgrade, shared_lock,
  stray_close,
}
import ./model
import ./scene { Action, Kind, Scene, Step }

// The kinds of lock for which the belief gives the wrong answer. It has to give one for each.
fn errs(belief: Belief, scene_for: fn(Kind) -> Scene) -> List<Kind> {
  Kind.all.filter(kind => {
    scene = scene_for(kind)
    believed = model.believed_outcome(scene, belief) else panic("the belief gives an answer")
    believed != model.predict(scene).outcome
  })
}

const of_the_open_file: List<Kind> = [:whole_file, :open_file]

fn original_closed(kind: Kind) -> Scene {
  locked_then(kind, [ann(:duplicate(:a, :b)), ann(:close(:a))])
}

test "beliefs about closing" {
  expect errs(:other_close_is_harmless, stray_close) == [:process_owned]
  expect errs(:other_close_is_harmless, original_closed) == []
  expect errs(:first_close_releases, stray_close) == []
  expect errs(:first_close_releases, original_closed) == of_the_open_file
  expect errs(:any_close_releases, stray_close) == of_the_open_file
  expect errs(:any_close_releases, original_closed) == of_the_open_file
}

test "beliefs about children and exits" {
  expect errs(:dies_with_its_taker, forgotten_child) == of_the_open_file
  expect errs(:dies_with_its_taker, original_closed) == []
  expect errs(:child_inherits_process_lock, forgotten_child) == [:process_owned]
  expect errs(:exit_leaves_stale_lock, kind => locked_then(kind, [ann(:exit)])) == Kind.all
}

test "an exit is believed to leave behind only a lock that's held at the time" {
  locked_later = errs(:exit_leaves_stale_lock, kind => {
    lock = exclusive_lock(kind)
    steps: List<Step> = [
      ann(:open(:a)),
      ann(:fork(:cal)),
      cal(:exit),
      ann(:lock(:a, lock)),
      ann(:close(:a)),
    ]
    Scene { steps, attempt: lock }
  })

  expect locked_later == []

  inherited = errs(:exit_leaves_stale_lock, kind => locked_then(kind, [
    ann(:fork(:cal)),
    ann(:close(:a)),
    cal(:exit),
  ]))
  expect inherited == of_the_open_file
}

test "beliefs about unlocking" {
  by_child =
    errs(:only_taker_unlocks, kind => locked_then(kind, [ann(:fork(:cal)), cal(:unlock(:a, kind))]))
  expect by_child == of_the_open_file

  by_second_open = errs(:any_descriptor_unlocks, kind => locked_then(kind, [
    ann(:open(:b)),
    ann(:unlock(:b, kind)),
  ]))
  expect by_second_open == of_the_open_file

  twice = errs(:locks_nest, kind => locked_then(kind, [
    ann(:lock(:a, exclusive_lock(kind))),
    ann(:unlock(:a, kind)),
  ]))
  expect twice == Kind.all
}

// Ann takes a shared lock through each of two opens, and then unlocks the second.
fn second_unlocked(kind: Kind, rest: [Step]) -> Scene {
  steps: List<Step> = [
    ann(:open(:a)),
    ann(:lock(:a, shared_lock(kind))),
    ann(:open(:b)),
    ann(:lock(:b, shared_lock(kind))),
    ann(:unlock(:b, kind)),
  ]

  Scene { steps: steps + rest, attempt: exclusive_lock(kind) }
}

test "an unlock that's believed to reach other opens' locks still releases its own" {
  expect errs(:any_descriptor_unlocks, kind => second_unlocked(kind, [ann(:close(:a))])) == []
  expect errs(:any_descriptor_unlocks, kind => second_unlocked(kind, [])) == of_the_open_file
}

fn against_process_owned(kind: Kind) -> Scene {
  Scene { ..locked_then(kind, []), attempt: exclusive_lock(:process_owned) }
}

fn both_shared(kind: Kind) -> Scene {
  Scene { steps: [ann(:open(:a)), ann(:lock(:a, shared_lock(kind)))], attempt: shared_lock(kind) }
}

test "beliefs about what a lock keeps out" {
  expect errs(:guards_the_name, kind => locked_then(kind, [ben(:unlink)])) == Kind.all
  expect errs(:all_kinds_conflict, against_process_owned) == [:whole_file]
  expect errs(:kinds_never_conflict, against_process_owned) == [:open_file]
  expect errs(:shared_keeps_all_out, both_shared) == Kind.all
  expect errs(:refused_upgrade_keeps_lock, refused_upgrade) == [:whole_file]
}

test "no belief is wrong about simply locking, and then closing or unlocking" {
  belief = each(Belief.all)
  expect errs(belief, kind => locked_then(kind, [])) == []
  expect errs(belief, kind => locked_then(kind, [ann(:close(:a))])) == []
  expect errs(belief, kind => locked_then(kind, [ann(:unlock(:a, kind))])) == []
}

fn without_an_answer(scene: Scene) -> List<Belief> {
  Belief.all.filter(belief => model.believed_outcome(scene, belief) is none)
}

test "a belief about who took a lock gives no answer once two have taken it" {
  kind = each(Kind.whole_file, :open_file)
  by_child = locked_then(kind, [ann(:fork(:cal)), cal(:lock(:a, exclusive_lock(kind))), ann(:exit)])
  expect without_an_answer(by_child) == [
    :dies_with_its_taker,
    :first_close_releases,
    :any_close_releases,
    :only_taker_unlocks,
    :any_descriptor_unlocks,
  ]
}

test "a belief about which descriptor took a lock gives no answer once two have taken it" {
  kind = each(Kind.all)
  by_duplicate = locked_then(kind, [
    ann(:duplicate(:a, :b)),
    ann(:lock(:b, exclusive_lock(kind))),
    ann(:close(:a)),
  ])
  belief: Belief = if kind is :process_owned {
    :other_close_is_harmless
  } else {
    :first_close_releases
  }

  expect without_an_answer(by_duplicate) == [belief]
}

test "a belief in nesting gives no answer once a lock has changed its mode" {
  kind = each(Kind.all)
  expect without_an_answer(locked_then(kind, [ann(:lock(:a, exclusive_lock(kind)))])) == []
  expect without_an_answer(locked_then(kind, [ann(:lock(:a, shared_lock(kind)))])) == [:locks_nest]
}

fn leaves_flock_apart_open(scene: Scene) -> Bool {
  without_an_answer(scene).has(:all_kinds_conflict)
}

test "flock-apart gives no answer if it has a lock refused because of its holder's own" {
  kind = each(Kind.process_owned, :open_file)
  (held, tried) = each((kind, Kind.whole_file), (Kind.whole_file, kind))
  (on_a, on_b) = (Action.lock(:a, shared_lock(tried)), Action.lock(:b, shared_lock(tried)))
  (rest, is_own) = each<(List<Step>, Bool)>(
    ([ann(on_a)], true),
    ([ann(:duplicate(:a, :b)), ann(on_b)], true),
    ([ann(:fork(:cal)), cal(on_a)], true),
    ([ann(:open(:b)), ann(on_b)], kind is :process_owned),
    ([ann(:fork(:cal)), cal(:open(:b)), cal(on_b)], false),
    ([ben(:open(:b)), ben(on_b)], false),
  )

  expect leaves_flock_apart_open(locked_then(held, rest)) == is_own
}

test "to flock-apart, a lock is also the own lock of a holder that took it again" {
  expect leaves_flock_apart_open(locked_then(:whole_file, [
    ann(:fork(:cal)),
    cal(:lock(:a, exclusive_lock(:whole_file))),
    cal(:open(:b)),
    cal(:lock(:b, shared_lock(:process_owned))),
  ]))

  expect leaves_flock_apart_open(locked_then(:process_owned, [
    ann(:open(:b)),
    ann(:lock(:b, exclusive_lock(:process_owned))),
    ann(:fork(:cal)),
    cal(:lock(:b, shared_lock(:whole_file))),
  ]))
}

// The next three tests each hold a belief to a part of its words that the textbook scene leaves
// out.
test "a new file with the same name is believed to be the same file, even to a close" {
  old_file_closed = errs(:guards_the_name, kind => {
    lock = exclusive_lock(kind)
    steps: List<Step> = [
      ann(:open(:a)),
      ann(:unlink),
      ann(:open(:b)),
      ann(:lock(:b, lock)),
      ann(:close(:a)),
    ]
    Scene { steps, attempt: lock }
  })

  expect old_file_closed == [:process_owned]
}

test "a child's inherited lock is believed to be its own copy, which its parent can't unlock" {
  parent_unlocks = errs(:child_inherits_process_lock, kind => locked_then(kind, [
    ann(:fork(:cal)),
    ann(:unlock(:a, kind)),
  ]))
  expect parent_unlocks == [:process_owned]
}

test "shared locks of different kinds are believed to get along, as those of one kind do" {
  against_flock = errs(:all_kinds_conflict, kind => {
    Scene { ..both_shared(kind), attempt: shared_lock(:whole_file) }
  })

  expect against_flock == []
}

// The heart of each belief's statement, and of its correction.
table key_phrases(belief: Belief) -> (Str, Str) {
  :other_close_is_harmless     => ("lasts until the descriptor", "as soon as it closes any")
  :dies_with_its_taker         => ("that took it exits", "keeps it alive")
  :guards_the_name             => ("go by the file's name", "not on its name")
  :first_close_releases        => ("always ends when the descriptor", "only once every")
  :any_close_releases          => ("drops every kind of lock", "dropped by just any close")
  :child_inherits_process_lock => ("inherits its own copy", "never a process-owned lock")
  :only_taker_unlocks          => ("only the process that took", "either can unlock")
  :any_descriptor_unlocks      => ("unlocking any descriptor", "a separate open file")
  :exit_leaves_stale_lock      => ("leaves its lock behind", "Exiting closes all")
  :all_kinds_conflict          => ("kinds get in each other's way", "never see each other")
  :kinds_never_conflict        => ("kinds never get in", "conflict with each other")
  :shared_keeps_all_out        => ("keeps out other shared", "Any number of shared")
  :locks_nest                  => ("unlocked twice", "aren't counted")
  :refused_upgrade_keeps_lock  => ("keeps its shared one", "a refusal leaves nothing")
}

test "each belief has its own statement and correction, and not another's" {
  belief = each(Belief.all)
  (stated, corrected) = key_phrases(belief)
  expect Belief.all.filter(other => other.statement().contains(stated)) == [belief]
  expect Belief.all.filter(other => other.correction().contains(corrected)) == [belief]
}

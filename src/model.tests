import random
import ./believer { Believer, Reading }
import ./sample_scenes {
  ann, ben, cal, exclusive_lock, forgotten_child, locked_then, refused_upgrade, shared_lock,
  stray_close,
}
import ./improviser
import ./scene { Action, Mode }

// The kinds of lock for which the newcomer gets in.
fn lets_in(scene_for: fn(Kind) -> Scene) -> List<Kind> {
  Kind.all.filter(kind => predict(scene_for(kind)).outcome is :gets_in)
}

fn lets_in_after(rest: [Step]) -> List<Kind> { lets_in(kind => locked_then(kind, rest)) }

test "a lock keeps the newcomer out until it's closed or its process exits" {
  expect lets_in_after([]) == []
  expect lets_in_after([ann(:close(:a))]) == Kind.all
  expect lets_in_after([ann(:exit)]) == Kind.all
}

test "closing another descriptor drops only a process-owned lock" {
  expect lets_in(stray_close) == [:process_owned]
  expect lets_in_after([ann(:duplicate(:a, :b)), ann(:close(:a))]) == [:process_owned]
  expect lets_in_after([ben(:open(:b)), ben(:close(:b))]) == []
}

test "a forgotten child keeps all but a process-owned lock alive" {
  expect lets_in(forgotten_child) == [:process_owned]
}

test "a child can unlock all but a process-owned lock" {
  released = lets_in(kind => locked_then(kind, [ann(:fork(:cal)), cal(:unlock(:a, kind))]))
  expect released == [:whole_file, :open_file]
}

test "a second open can unlock only a process-owned lock" {
  released = lets_in(kind => locked_then(kind, [ann(:open(:b)), ann(:unlock(:b, kind))]))
  expect released == [:process_owned]
}

test "after an unlink, the lock is still held on a file that the newcomer doesn't open" {
  kind = each(Kind.all)
  trace = predict(locked_then(kind, [ben(:unlink)]))
  expect trace.outcome == :gets_in
  holding = Holding.new(:ann, :a, exclusive_lock(kind), is_unlinked: true)
  expect trace.frames[2].holdings == Set.of([holding])
}

test "the two fcntl locks conflict with each other, and not with flock" {
  against = lets_in(kind => Scene { ..locked_then(kind, []), attempt: shared_lock(:open_file) })
  expect against == [:whole_file]
}

test "a refused upgrade loses only a whole-file lock" {
  expect lets_in(refused_upgrade) == [:whole_file]
  frames = predict(refused_upgrade(each(Kind.all))).frames
  expect frames.map(frame => frame.was_refused) == [false, false, false, false, true, false]
}

expect is_playable(forgotten_child(:whole_file).steps)
expect not is_playable([ann(:close(:a))])
expect not is_playable([ann(:open(:a)), ben(:open(:a))])
expect not is_playable([ann(:exit), ann(:open(:a))])
expect not is_playable([cal(:open(:a))])
expect not is_playable([ann(:fork(:ben))])
expect not is_playable([ann(:open(:a)), ann(:unlink), ann(:unlink)])

const attempts: List<Lock> = Kind.all.flat_map(kind => Mode.all.map(mode => Lock { kind, mode }))

// A world, beside a believer for each reading of its belief.
type Comparison { world: World, believers: List<Believer>, steps: List<Step> = [] }

fn Comparison.new(belief: Belief?) -> Comparison {
  believers = Reading.all.map(reading => Believer.new(belief, reading))
  Comparison { world: World.new(belief), believers }
}

// The world has to answer as all of the believers do, unless a lock that was taken twice has left
// it unsettled. For flock-apart, it's unsettled exactly if a holder would have blocked itself.
fn Comparison.follow(edit self, step: Step) {
  @steps.push(step)
  is_granted = @world.apply(step)
  for edit believer in @believers {
    is_thought_granted = believer.follow(step)
    is_flock_apart = @world.belief == :all_kinds_conflict
    agrees = if is_flock_apart and (@world.is_unsettled or believer.has_seen_self_block) {
      @world.is_unsettled == believer.has_seen_self_block
    } else if @world.is_unsettled {
      @world.belief is not none and believer.has_seen_two_takings
    } else {
      is_thought_granted == is_granted
        and attempts.all(attempt => @world.outcome(attempt) == believer.answer(attempt))
    }

    if not agrees {
      panic("{believer.reading} of {[@world.belief]} differs after {@steps}")
    }
  }
}

const beliefs_and_truth: List<Belief?> = Belief.all.map(belief => some(belief)) + [none]

test "on long scenes, the model answers as a student who goes by a belief's words" {
  belief = each(beliefs_and_truth)
  var rng = random.new(1)
  for _ in 0..1000 {
    scene = improviser.improvise(edit rng, 16)
    var comparison = Comparison.new(belief)
    for step in scene.steps { comparison.follow(step) }

    answer = comparison.believers[0].answer(scene.attempt)
    match belief {
      none => expect predict(scene).outcome == answer
      some(held) => expect believed_outcome(scene, held)
        == if comparison.world.is_unsettled { none } else { some(answer) }
    }
  }
}

// Follows every way to go on with up to `count` of the steps, and returns how many there were.
fn Comparison.follow_every(self, steps: [Step], count: Size) -> Int {
  if count == 0 { return 0 }
  steps.filter(step => @world.allows(step)).sum(step => {
    var next = copy self
    next.follow(step)
    1 + next.follow_every(steps, count - 1)
  })
}

// All that Ann and her child can do with two descriptors and one kind of lock.
fn small_steps(kind: Kind) -> List<Step> {
  var actions: List<Action> = [:open(:b), :duplicate(:a, :b), :fork(:cal), :unlink, :exit]
  for descriptor in [Descriptor.a, :b] {
    for mode in Mode.all { actions.push(:lock(descriptor, Lock { kind, mode })) }
    actions.extend([:unlock(descriptor, kind), :close(descriptor)])
  }

  actions.flat_map(action => [ann(action), cal(action)])
}

test "on every small scene, the model answers as a student who goes by a belief's words" {
  kind = each(Kind.all)
  var comparison = Comparison.new(each(beliefs_and_truth))
  comparison.follow(ann(:open(:a)))
  expect comparison.follow_every(small_steps(kind), 4) > 5000

  comparison.follow(ann(:lock(:a, shared_lock(kind))))
  expect comparison.follow_every(small_steps(kind), 4) > 5000
}

test "on every small scene that mixes kinds, flock-apart answers as its words do, or not at all" {
  var comparison = Comparison.new(:all_kinds_conflict)
  second = each(Action.open(:b), :duplicate(:a, :b))
  for action in [Action.open(:a), second, :fork(:cal)] { comparison.follow(ann(action)) }

  var actions: List<Action> = [:close(:a), :close(:b)]
  for lock in attempts { actions.extend([:lock(:a, lock), :lock(:b, lock)]) }
  expect comparison.follow_every(actions.flat_map(action => [ann(action), cal(action)]), 3) > 10_000
}

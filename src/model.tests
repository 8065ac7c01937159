import ./examples {
  ann, ben, cal, exclusive_lock, forgotten_child, locked_then, refused_upgrade, shared_lock,
  stray_close,
}

// The kinds of lock for which the newcomer gets in.
fn lets_in(scene_for: fn(Kind) -> Scene) -> List<Kind> {
  Kind.all.filter(kind => predict(scene_for(kind)).outcome is :gets_in)
}

fn lets_in_after(rest: [Step]) -> List<Kind> { lets_in(kind => locked_then(kind, rest)) }

test "a lock keeps the newcomer out until it's closed or its process exits" {
  expect lets_in_after([]) == []
  expect lets_in_after([ann(:close(:a))]) == Kind.all
  expect lets_in_after([ann(:exit)]) == Kind.all
}

test "closing another descriptor drops only a process-owned lock" {
  expect lets_in(stray_close) == [:process_owned]
  expect lets_in_after([ann(:duplicate(:a, :b)), ann(:close(:a))]) == [:process_owned]
  expect lets_in_after([ben(:open(:b)), ben(:close(:b))]) == []
}

test "a forgotten child keeps all but a process-owned lock alive" {
  expect lets_in(forgotten_child) == [:process_owned]
}

test "a child can unlock all but a process-owned lock" {
  released = lets_in(kind => locked_then(kind, [ann(:fork(:cal)), cal(:unlock(:a, kind))]))
  expect released == [:whole_file, :open_file]
}

test "a second open can unlock only a process-owned lock" {
  released = lets_in(kind => locked_then(kind, [ann(:open(:b)), ann(:unlock(:b, kind))]))
  expect released == [:process_owned]
}

test "after an unlink, the lock is still held on a file that the newcomer doesn't open" {
  kind = each(Kind.all)
  trace = predict(locked_then(kind, [ben(:unlink)]))
  expect trace.outcome == :gets_in
  holding = Holding { role: :ann, lock: exclusive_lock(kind), is_unlinked: true }
  expect trace.frames[2].holdings == Set.of([holding])
}

test "the two fcntl locks conflict with each other, and not with flock" {
  against = lets_in(kind => Scene { ..locked_then(kind, []), attempt: shared_lock(:open_file) })
  expect against == [:whole_file]
}

test "a refused upgrade loses only a whole-file lock" {
  expect lets_in(refused_upgrade) == [:whole_file]
  frames = predict(refused_upgrade(each(Kind.all))).frames
  expect frames.map(frame => frame.was_refused) == [false, false, false, false, true, false]
}

expect is_playable(forgotten_child(:whole_file).steps)
expect not is_playable([ann(:close(:a))])
expect not is_playable([ann(:open(:a)), ben(:open(:a))])
expect not is_playable([ann(:exit), ann(:open(:a))])
expect not is_playable([cal(:open(:a))])
expect not is_playable([ann(:fork(:ben))])
expect not is_playable([ann(:open(:a)), ann(:unlink), ann(:unlink)])

import ./model

test "every scene is playable, and no longer than was asked for" (seed: Int) {
  var rng = random.new(seed)
  scene = improvise(edit rng, 20)
  expect model.is_playable(scene.steps)
  expect 1 <= scene.steps.size <= 20
}

test "in the model, nobody has another fcntl lock beside an exclusive one" (seed: Int) {
  var rng = random.new(seed)
  for frame in model.predict(improvise(edit rng, 20)).frames {
    fcntl_locks =
      frame.holdings.filter(held => not held.is_unlinked and held.lock.kind is not :whole_file)
    for writer in fcntl_locks.filter(held => held.lock.mode is :exclusive) {
      // Only relatives can share an exclusive lock, and only an open-file one.
      expect fcntl_locks.all(
        held => held == writer
          or held.lock == Lock { kind: :open_file, mode: :exclusive } == writer.lock
      )
    }
  }
}

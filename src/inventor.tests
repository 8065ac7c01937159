import ./sample_scenes {
  ann, ben, exclusive_lock, forgotten_child, locked_then, refused_upgrade, stray_close,
}

test "there's a short, playable puzzle for every belief" {
  target = each(Belief.all)
  var rng = random.new(7)
  puzzle = invent(edit rng, Lesson { targets: [target], distractions: each(0, 3) }, [])
  expect puzzle.target == target and catches(puzzle.scene, target)
  expect model.is_playable(puzzle.scene.steps) and puzzle.scene.steps.size <= max_length
  expect puzzle.scene.steps[0] == ann(:open(:a))
}

test "every belief has a short, playable puzzle with either true answer" {
  set_time_limit(120s)
  (target, outcome) = (each(Belief.all), each(Outcome.all))
  var rng = random.new(7)
  scene = invent(edit rng, Lesson { targets: [target], distractions: 3, outcome }, []).scene
  expect catches(scene, target) and model.predict(scene).outcome == outcome
  expect model.is_playable(scene.steps) and scene.steps.size <= 8
}

test "whatever the seed and the suspects, the puzzle can be played" (
  seed: Int,
  first: Belief,
  second: Belief,
  distractions: Distractions,
) {
  set_time_limit(120s)
  var rng = random.new(seed)
  puzzle = invent(edit rng, Lesson { targets: [first, second], distractions }, [])
  expect model.is_playable(puzzle.scene.steps)
}

type Distractions = Int where 0 <= it <= 3

test "with no distractions, every step matters" {
  var rng = random.new(each(0..5))
  puzzle = invent(edit rng, Lesson { targets: [:dies_with_its_taker], distractions: 0 }, [])
  expect shorter_versions(puzzle.scene, Goal { target: puzzle.target }) == []
}

test "a scene that needs six steps gets only the distractions that fit" {
  var rng = random.new(each(0..5))
  needed = refused_upgrade(:whole_file)
  extras: List<Step> = [ann(:open(:c)), ann(:open(:d)), ann(:open(:e))]
  drafted = Scene { ..needed, steps: needed.steps + extras }
  expect cut_down(edit rng, drafted, Goal { target: :refused_upgrade_keeps_lock }, 3).steps.size
    == 8
}

test "a beginner's first puzzles are as short as they can be" {
  var rng = random.new(each(0..5))
  lesson = Lesson {
    targets: [each(:other_close_is_harmless, :dies_with_its_taker)],
    distractions: 0,
  }

  expect invent(edit rng, lesson, []).scene.steps.size == 4
}

test "a lesson that's repeated gets new scenes" {
  var rng = random.new(3), seen = List<Scene>()
  for _ in 0..5 {
    scene =
      invent(edit rng, Lesson { targets: [:other_close_is_harmless], distractions: 0 }, seen).scene
    expect not seen.has(scene)
    seen.push(scene)
  }
}

test "a follow-up tells another story, and not the last one with other locks" {
  var rng = random.new(each(0..5))
  earlier = stray_close(:process_owned)
  lesson = Lesson { targets: [:other_close_is_harmless], distractions: 0 }
  expect story(invent(edit rng, lesson, [earlier]).scene) != story(earlier)
}

expect idle_steps(forgotten_child(:whole_file).steps) == 0
expect idle_steps(locked_then(:whole_file, [ann(:open(:b)), ben(:exit)]).steps) == 2
expect idle_steps([ann(:open(:a)), ann(:unlock(:a, :whole_file)), ann(:close(:a))]) == 2

test "a puzzle for several suspects tells them apart" {
  targets: List<Belief> = [:dies_with_its_taker, :first_close_releases, :any_close_releases]
  var rng = random.new(each(0..5))
  scene = invent(edit rng, Lesson { targets, distractions: 0 }, []).scene
  expect 0 < targets.count(belief => catches(scene, belief)) < targets.size
}

test "tidying gives out names in order" {
  lock = exclusive_lock(:whole_file)
  actions: List<Action> = [:open(:d), :lock(:d, lock), :fork(:dee), :exit]
  scene = Scene { steps: actions.map(action => Step { role: :ben, action }), attempt: lock }
  expect tidied(scene) == forgotten_child(:whole_file)
}

test "tidying changes no answer" (seed: Int) {
  var rng = random.new(seed)
  scene = improviser.improvise(edit rng, draft_length)
  tidy = tidied(scene)
  expect model.is_playable(tidy.steps)
  expect model.predict(tidy).outcome == model.predict(scene).outcome
  expect Belief.all.all(belief => catches(tidy, belief) == catches(scene, belief))
}

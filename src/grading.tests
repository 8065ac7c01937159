import ./sample_scenes { ann, cal, exclusive_lock, forgotten_child, locked_then, stray_close }
import ./scene { Holding }

test "an answer is right if it's what the real processes did" {
  scene = stray_close(:process_owned)
  answer = each(Outcome.all)
  graded = grade(scene, answer, model.predict(scene)) else panic("they agree")
  expect graded.is_right() == (answer is :gets_in)
  expect graded.tests(:other_close_is_harmless) and not graded.tests(:guards_the_name)

  explanations = Belief.all.filter(belief => graded.is_explained_by(belief))
  expect explanations == if answer is :gets_in { [] } else { [:other_close_is_harmless] }
}

test "a belief that gives no answer is neither tested nor an explanation" {
  retaken = cal(:lock(:a, exclusive_lock(:whole_file)))
  scene = locked_then(:whole_file, [ann(:fork(:cal)), retaken, ann(:exit)])
  graded = grade(scene, each(Outcome.all), model.predict(scene)) else panic("they agree")
  expect not graded.tests(:dies_with_its_taker)
  expect not graded.is_explained_by(:dies_with_its_taker)
}

test "any difference between the model and the real processes leaves a puzzle ungraded" {
  scene = forgotten_child(:whole_file)
  var observed = model.predict(scene)
  match each(0..6) {
    0 => observed.outcome = :gets_in
    1 => observed.frames[1].was_refused = true
    2 => observed.frames[2].outcome = :gets_in
    3 => observed.frames[3].holdings = Set()
    4 => observed.frames[3].holdings = Set.of([Holding.new(:cal, :b, scene.attempt, false)])
    else => _ = observed.frames.pop()
  }

  expect grade(scene, each(Outcome.all), observed) is none
}

test "a mark has the true answer, and every topic that the puzzle tests" {
  scene = forgotten_child(:whole_file)
  (answer, verdict) = each((Outcome.kept_out, "right"), (Outcome.gets_in, "wrong"))
  graded = grade(scene, answer, model.predict(scene)) else panic("they agree")
  expect graded.mark(3).line() == "3 {verdict} n forgotten-child first-close any-close\n"
}

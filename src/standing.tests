import ./record

const exit = Belief.exit_leaves_stale_lock

// The lines are about exits, and have commas between them.
fn marks_of(lines: Str) -> List<Mark> {
  record.parse("r", lines.split(',').map(line => "{line.trim()} exit\n").join(""))
}

fn after(lines: Str) -> Standing { standing_of(marks_of(lines), exit) }

test "each standing" {
  expect standing_of([], exit) == :unseen
  expect standing_of(marks_of("1 wrong y"), :locks_nest) == :unseen
  expect after("1 wrong y") == :suspected
  expect after("1 wrong y, 1 right y") == :shaky
  expect after("1 right y") == :passed
  expect after("1 right y, 2 right n") == :learned
}

test "learning takes both answers, in different games" {
  expect after("1 right y, 1 right n") == :passed
  expect after("1 right y, 2 right y, 3 right y") == :passed
  expect after("1 right y, 1 right n, 7 right y") == :learned
}

test "nothing counts from the game of a miss, or from before it" {
  expect after("1 wrong y, 1 right y, 2 right n") == :shaky
  expect after("1 wrong y, 2 right y, 3 right n") == :learned
  expect after("1 right y, 2 right n, 3 wrong n") == :suspected
  expect after("1 right y, 2 right n, 3 wrong n, 4 right n") == :shaky
}

// The definitions of the standings in README.md, with no care for speed.
fn plain_standing(marks: [Mark], topic: Belief) -> Standing {
  lines = marks.filter(mark => mark.topics.has(topic))
  if lines.is_empty() { return :unseen }
  if not lines[lines.size - 1].is_right { return :suspected }
  wrong = lines.filter(line => not line.is_right)
  for y in lines.filter(line => line.is_right and line.outcome is :gets_in) {
    for n in lines.filter(line => line.is_right and line.outcome is :kept_out) {
      if y.game != n.game and wrong.all(line => y.game > line.game and n.game > line.game) {
        return :learned
      }
    }
  }

  if wrong.is_empty() { :passed } else { :shaky }
}

test "every record of up to four lines has the standing that README.md defines" {
  var marks = List<Mark>(), game = 1
  for _ in 0..each(0..=4) {
    game += each(0, 1)
    (is_right, topic) = each((true, exit), (false, exit), (false, Belief.locks_nest))
    marks.push(Mark { game, is_right, outcome: each(Outcome.all), topics: [topic] })
  }

  expect standing_of(marks, exit) == plain_standing(marks, exit)
}

test "an answer is missing if it alone would make the topic learned" {
  expect missing_answer(marks_of("1 right y"), exit, 2) == :kept_out
  expect missing_answer(marks_of("1 wrong y, 2 right n"), exit, 3) == :gets_in
  expect missing_answer(marks_of("1 right y, 2 right y"), exit, 2) == :kept_out
}

test "no answer is missing if neither would do" {
  expect missing_answer([], exit, 2) is none
  lines = each("2 right y", "1 wrong y, 1 right y", "1 right y, 2 wrong n, 2 right y")
  expect missing_answer(marks_of(lines), exit, 2) is none
}

test "no answer is missing if either would do" {
  lines = each("1 right y, 1 right n", "1 right y, 2 right n")
  expect missing_answer(marks_of(lines), exit, 3) is none
}

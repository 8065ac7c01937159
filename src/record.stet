// The text of a student's record. It has a line for each graded puzzle, such as
// "3 wrong n first-close any-close".
import ./belief { Belief }
import ./scene { Outcome }

pub type GameNumber = Int where it >= 1

// All that's remembered of a graded puzzle. `outcome` is the true answer, and `topics` are the
// beliefs that get the puzzle wrong.
pub data Mark { game: GameNumber, is_right: Bool, outcome: Outcome, topics: List<Belief> }

pub fn Mark.tests(self, topic: Belief) -> Bool { @topics.has(topic) }

// There are only two answers, so a wrong one is what each of the tested beliefs predicts.
pub fn Mark.misses(self, topic: Belief) -> Bool { not @is_right and @tests(topic) }

pub fn Mark.line(self) -> Text {
  verdict = if @is_right { "right" } else { "wrong" }
  answer = if @outcome is :gets_in { "y" } else { "n" }
  "{@game} {verdict} {answer} {@topics.map(belief => belief.topic).join(" ")}\n"
}

// Returns the record with one more line.
pub fn with_line(contents: [u8], mark: Mark) -> List<u8> {
  claim result.starts_with(contents) and result.ends_with(mark.line())
  claim result.size <= contents.size + 1 + mark.line().size

  missing_newline = if contents.is_empty() or contents.ends_with("\n") { "" } else { "\n" }
  concat([contents, missing_newline, mark.line()])
}

// Returns none if the last game has the largest number that there is.
pub fn next_game(marks: [Mark]) -> GameNumber? {
  latest = marks.last() else return 1
  try latest.game.checked_add(1)
}

pub data BadLine { file_name: Text, number: Int }

pub BadLine is Shown {
  fn text(self) -> Text {
    "{@file_name}:{@number}: this isn't a valid line of a record"
  }
}

// Fails at the first bad line. The last one needn't end with a newline.
pub fn parse(file_name: Str, contents: [u8]) -> List<Mark> {
  var marks = List<Mark>()
  if contents.is_empty() { return marks }
  for line in (contents.strip_suffix("\n") else contents).split('\n') {
    mark = parse_line(line, marks.last()?.game else 1)
      else fail BadLine { file_name, number: marks.size + 1 }
    marks.push(mark)
  }

  marks
}

fn parse_line(line: [u8], earliest_game: GameNumber) -> Mark? {
  words = (try line.utf8()).split(' ').list()
  [number, verdict, answer, _, ..] = words else return none
  game = try GameNumber.of(try number.parse_digits(10))
  if game < earliest_game { return none }
  Mark {
    game,
    is_right: try is_right_named(verdict),
    outcome: try outcome_named(answer),
    topics: try parse_topics(words[3..]),
  }
}

// They have to be in order, with none twice.
fn parse_topics(names: [Str]) -> List<Belief>? {
  var topics = List<Belief>()
  for name in names {
    topic = try Belief.of_topic(name)
    if topics.last() is some(previous) and Int(previous) >= Int(topic) { return none }
    topics.push(topic)
  }

  topics
}

table is_right_named(word: Str) -> Bool? {
  "right" => true
  "wrong" => false
  else    => none
}

table outcome_named(word: Str) -> Outcome? {
  "y"  => :gets_in
  "n"  => :kept_out
  else => none
}

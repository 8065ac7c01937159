// What a student, or a whole class, has learned.
import printf
import unicode
import ./belief { Belief }
import ./record { Mark }
import ./standing { Standing, standing_of }

pub fn of_student(marks: [Mark]) -> Text {
  var text = row("Topic", "Standing", "Missed")
  for topic in Belief.all { text.add(topic_row(marks, topic)) }
  "{text}\n{learned_count(standings(marks))}\n"
}

fn topic_row(marks: [Mark], topic: Belief) -> Text {
  missed = marks.count(mark => mark.misses(topic))
  tested = marks.count(mark => mark.tests(topic))
  row(topic.topic, standing_of(marks, topic).name, "{missed} of {tested}")
}

// The columns are as wide whichever standings appear.
fn row(topic: Str, standing: Str, missed: Str) -> Text {
  "{topic.pad_end(17)}{standing.pad_end(11)}{missed}\n"
}

// One student of a class. `standings` are in the order of the topics.
pub type Classmate { file_name: Text, standings: List<Standing> }

pub fn Classmate.new(file_name: Str, marks: [Mark]) -> Classmate {
  Classmate { file_name, standings: standings(marks) }
}

pub fn of_class(class: [Classmate]) -> Text {
  var rows: List<List<Text>> = [["Topic", "Suspected", "Shaky", "Unseen", "Passed", "Learned"]]
  for topic in Belief.all.sorted_by(each => -struggling(class, each)) {
    var cells: List<Text> = [topic.topic]
    for standing in Standing.all { cells.push("{head_count(class, topic, standing)}") }
    rows.push(cells)
  }

  var text = "{unicode.format_table(rows, [])}\n"
  for student in class {
    name = printf.replace_control_chars(student.file_name)
    suspected = student.standings.count(standing => standing is :suspected)
    text.add("{name}: {learned_count(student.standings)}, {suspected} suspected\n")
  }

  text
}

fn struggling(class: [Classmate], topic: Belief) -> Int {
  head_count(class, topic, :suspected) + head_count(class, topic, :shaky)
}

fn head_count(class: [Classmate], topic: Belief, standing: Standing) -> Size {
  class.count(student => student.standings[Int(topic)] == standing)
}

fn standings(marks: [Mark]) -> List<Standing> { Belief.all.map(topic => standing_of(marks, topic)) }

fn learned_count(of_topics: [Standing]) -> Text {
  "{of_topics.count(standing => standing is :learned)} of {Belief.all.size} learned"
}

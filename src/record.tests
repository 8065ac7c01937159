const example = Mark {
  game: 3,
  is_right: false,
  outcome: :kept_out,
  topics: [:first_close_releases, :any_close_releases],
}

expect example.line() == "3 wrong n first-close any-close\n"
expect parse("r", "") == []

expect parse("r", "1 right y exit\n")
  == [Mark { game: 1, is_right: true, outcome: :gets_in, topics: [:exit_leaves_stale_lock] }]

test "the last newline may be missing" {
  expect parse("r", "3 wrong n first-close any-close{each("", "\n")}") == [example]
}

test "a game's number may have leading zeros" {
  zeros = "0".repeat(each(1, 30))
  expect parse("r", "{zeros}3 wrong n first-close any-close") == [example]
}

test "the topics have the names and the order that README.md gives" {
  expect Belief.all.map(belief => belief.topic).join(" ")
    == "stray-close forgotten-child unlink first-close any-close inheritance child-unlock "
      + "other-unlock exit flock-apart fcntl-kinds shared nesting upgrade"
}

test "the first bad line is the one that's named" {
  bad = each(
    "",
    " ",
    "1 right y exit",
    "0 right y exit",
    "-2 right y exit",
    "+2 right y exit",
    "2.0 right y exit",
    "9223372036854775808 right y exit",
    "right y exit",
    "2 maybe y exit",
    "2 Right y exit",
    "2 right yes exit",
    "2 right y",
    "2 right y ",
    "2 right y exits",
    "2 right y locks_nest",
    "2 right y exit exit",
    "2 right y any-close first-close",
    " 2 right y exit",
    "2  right y exit",
    "2\tright y exit",
    "2 right y exit  shared",
    "2 right y exit ",
    "2 right y exit\r",
  )

  expect parse("r", "2 right y exit\n{bad}\nnor this\n") fails BadLine { number: 2, .. }
}

expect parse("r", "\n") fails BadLine { number: 1, .. }
expect parse("r", "0 right y exit") fails BadLine { number: 1, .. }
expect parse("r", "1 right y exit\n\n") fails BadLine { number: 2, .. }
expect parse("r", concat(["1 right y exit\n", [255]])) fails BadLine { number: 2, .. }

test "whatever is written reads back" (drawn: List<Mark>) {
  marks = drawn
    .filter(mark => not mark.topics.is_empty())
    .map(mark => Mark { ..mark, topics: Belief.all.filter(topic => mark.tests(topic)) })
    .sorted_by(mark => mark.game)
  expect parse("r", marks.map(mark => mark.line()).join("")) == marks
}

test "a damaged record is refused, unless it's what a game could have written" {
  var contents = copy "1 right y exit\n3 wrong n first-close any-close\n".bytes
  contents[each(0..contents.size)] = each(0, 255, ' ', '\n', '\r', '-', '0', '2', '4', 'y', 'n')
  marks = parse("r", contents) catch _ { return }
  expect marks.map(mark => mark.line()).join("").bytes == contents
}

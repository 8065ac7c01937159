expect parse("unlink,exit") == [:guards_the_name, :exit_leaves_stale_lock]
expect parse("exit,unlink,exit") == parse("unlink,exit")

test "each topic can be chosen by its name" {
  belief = each(Belief.all)
  expect parse(belief.topic) == [belief]
}

test "a name has to be exact" {
  name = each("", " ", " exit", "exit ", "Exit", "exi", "exits", "unlink exit", "locks_nest")
  list = each("{name}", "{name},shared", "shared,{name}", "unlink,{name},shared")
  expect parse(list) fails UnknownTopics { names: [name] }
}

expect parse("lock,exit,,key") fails UnknownTopics { names: ["lock", "", "key"] }

test "case and spacing don't matter" {
  expect parse("  Join  Ann ") == :join("ann", "main")
  expect parse("join bo2\tBarn") == :join("bo2", "barn")
  expect parse(" ") is none
}

test "a name is short and plain" {
  expect parse("join abcdefghij") == :join("abcdefghij", "main")
  name = each("abcdefghijk", "a:b", "é", "a\u{1b}")
  expect parse("join {name}") fails NotUnderstood { .. }
  expect parse("join ann {name}") fails NotUnderstood { .. }
}

test "any other line gets a hint" {
  expect parse(each("join", "join a b c", "rejoin main", "look up", "waltz")) fails NotUnderstood {
    ..,
  }
}

test "a play is a step or a move" {
  step = each(Step.all)
  expect parse(step.name) == :play(:add(step))
  expect parse("move 12 F") == :play(:move(11, :f))
  bad = each("move", "move 1", "move a 1", "move 1 g", "move -9223372036854775808 a", "stamp 2")
  expect parse(bad) fails NotUnderstood { .. }
}

test "case and spacing don't matter" {
  expect parse("  Join  Ann ") == :join("ann", "main")
  expect parse("join bo2\tBarn") == :join("bo2", "barn")
  expect parse(" ") is none
}

test "a name is short and plain" {
  expect parse("join abcdefghij") == :join("abcdefghij", "main")
  name = each("abcdefghijk", "a:b", "é", "a\u{1b}")
  expect parse("join {name}") fails NotUnderstood { .. }
  expect parse("join ann {name}") fails NotUnderstood { .. }
}

test "any other line gets a hint" {
  expect parse(each("join", "join a b c", "look up", "waltz")) fails NotUnderstood { .. }
}

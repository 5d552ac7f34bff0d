fn gives(pattern: Str, path: Str) -> Bool {
  Pattern.parse(pattern).matches(PaperPath.parse(path) else panic("the path is plain"))
}

test "a path that could leave the folder, or has a second spelling, is refused" {
  text = each("", ".", "..", "/etc/passwd", "../key", "a/../key", "a/..", "./a", "a//b", "a/")
  expect PaperPath.parse(text) is none
  expect PaperPath.parse(each("a\0b", "a\nb")) is none
}

test "odd names are still names" {
  expect PaperPath.parse(each("...", "..a", "a b/ c", "-", "é/\\", "*")) is not none
}

test "a file's name gives just that file" {
  expect gives("key.txt", "key.txt")
  expect not gives("key.txt", each("old/key.txt", "key.txt/a", "key.txt~", "Key.txt"))
}

test "a folder gives all that's below it" {
  expect gives("essays/", each("essays/ann.txt", "essays/late/bo.txt"))
  expect not gives("essays/", each("essays", "essays-key/a", "old/essays/a"))
}

test "a star stands for any part of one name" {
  expect gives("scripts/*/essay-*.txt", each("scripts/ann/essay-1.txt", "scripts/bo/essay-.txt"))
  expect not gives("scripts/*/essay-*.txt", each("scripts/ann/quiz.txt", "scripts/a/b/essay-1.txt"))
  expect not gives("essay-*.txt", each("essay-1.txt.key", "my-essay-1.txt"))
  expect not gives("*", "answers/key.txt")
  expect not gives("ab*ba", "aba")
}

test "a pattern that can't be what its author meant is refused" {
  expect Pattern.parse(each("", "/", "/essays/", "../essays/", "essays//")) fails :not_plain
  expect Pattern.parse(each("essays/**", "*a*")) fails :two_stars
}

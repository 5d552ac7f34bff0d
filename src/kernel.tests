fn stat_of(name: [u8]) -> List<u8> {
  concat([
    "2553 (",
    name,
    ") R 2552 2553 1520 0 -1 4194304 10 0 0 0 0 0 0 0 20 0 1 0 24590 524288\n",
  ])
}

const expected = Status { id: ProcessId { pid: 2553, started: 24590 }, parent: 2552 }

test "a process can't choose its parent by its name" {
  expect parse_stat(stat_of(each("sh", "x) S 77 (", ") ) )", "a\nb", ""))) == expected
}

test "any name at all leaves the fields alone" (name: List<u8>) {
  expect parse_stat(stat_of(name)) == expected
}

test "a stat that's cut short is no status" {
  expect parse_stat(each("", "2553 (sh", "2553 (sh) R 2552")) is none
}

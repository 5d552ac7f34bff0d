import fake_net

with fake_net.Network = fake_net.new_fake_network(fake_net.no_faults),
  Net = fake_net.FakeNet {},
  Sockets = fake_net.FakeSockets {}

fn stat_of(name: [u8]) -> List<u8> {
  concat([
    "2553 (",
    name,
    ") R 2552 2553 1520 0 -1 4194304 10 0 0 0 0 0 0 0 20 0 1 0 24590 524288\n",
  ])
}

const expected = Status { id: ProcessId { pid: 2553, started: 24590 }, parent: 2552 }

test "a process can't choose its parent by its name" {
  expect parse_stat(stat_of(each("sh", "x) S 77 (", ") ) )", "a\nb", ""))) == expected
}

test "any name at all leaves the fields alone" (name: List<u8>) {
  expect parse_stat(stat_of(name)) == expected
}

test "a stat that's cut short is no status" {
  expect parse_stat(each("", "2553 (sh", "2553 (sh) R 2552")) is none
}

fn is_alive_given(answer: Sockets.peer_namespaces) -> Bool {
  :ok(connection, _) = Sockets.pair() else panic("the fake has sockets")
  Sockets.peer_namespaces.answer_next(answer)
  Kernel.is_caller_alive(connection)
}

test "only a pidfd shows that a caller is alive" {
  expect is_alive_given(:same(sockets.NamespaceEvidence { confirmed_by_pidfd: true }))
  expect not is_alive_given(:same(sockets.NamespaceEvidence { confirmed_by_pidfd: false }))
  expect not is_alive_given(each(:different, :unsupported, :failed(:closed), :failed(:denied)))
}

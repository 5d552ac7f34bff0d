// The client commands, against a whole run or a stand-in for one.
import server/scenarios { CommandResult, main_host, run_command, start_command, wait }
import ./main { run_line, with_rules }

with scenarios

test "the client says why it can't ask" {
  with_rules("", () => {
    (arguments, words) = each(
      ("get key.txt", "GATEKEEPER_SOCKET isn't set"),
      ("GATEKEEPER_SOCKET=/gone get key.txt", "connect"),
    )

    result = run_command(arguments)
    expect result.exit_code == 2 and result.stderr.contains(words)
  })
}

test "the client reports a stranger's refusal" {
  with_rules("helper a\nrun work\nread key.txt", () => {
    _ = start_command(run_line)
    wait(1s)
    expect run_command("GATEKEEPER_SOCKET=results/socket get key.txt") == CommandResult {
      exit_code: 1,
      stderr: "gatekeeper: refused: the caller wasn't traced to a helper\n",
    }
  })
}

// Runs the client against a stand-in for the gatekeeper, which sends `reply` and no more.
fn client_given(reply: [u8], arguments: Str) -> CommandResult {
  main_host().run_function(() => {
    listener = net.listen_at("stand-in")
    client = start_command("GATEKEEPER_SOCKET=stand-in {arguments}")
    :ok(connection) = listener.next_client() else panic("the client calls")
    connection.add(reply)
    Net.shutdown(connection)
    exit_code = client.wait_for_exit(1m) else panic("the client ends when the reply does")
    CommandResult { exit_code, stdout: client.stdout(), stderr: client.stderr() }
  })
}

test "the client succeeds only once the gatekeeper's whole reply has come" {
  with_rules("", () => {
    (arguments, reply) = each(
      ("get key.txt", "ok\n4\nend\nend\n"),
      ("list", "ok\n2\na\nend\n"),
      ("get-marks a/m", "ok\n1\n7end\n"),
      ("list-marks", "ok\n4\na/m\nend\n"),
      ("marks ann papers/key.txt", "ok\nok\n"),
    )

    size = each(0..=reply.size)
    result = client_given(reply.bytes[..size], arguments)
    expect result.exit_code == if size == reply.size { 0 } else { 3 }
  })
}

test "the client passes on why its marks weren't saved" {
  with_rules("", () => {
    (reply, expected) = each(
      ("refused no\n", CommandResult { exit_code: 1, stderr: "gatekeeper: refused: no\n" }),
      ("failed full\n", CommandResult { exit_code: 3, stderr: "gatekeeper: failed: full\n" }),
      ("ok\nfailed full\n", CommandResult { exit_code: 3, stderr: "gatekeeper: failed: full\n" }),
    )

    expect client_given(reply, "marks ann papers/key.txt") == expected
  })
}

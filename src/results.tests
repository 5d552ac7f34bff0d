// What whole runs do with the results folder.
import file_details
import server/scenarios { CommandResult, main_host, read_file, run_command, start_command, wait }
import ./main { log_text, run_line, with_rules }

with scenarios

test "the results can't be among the papers, where a rule could give them away" {
  with_rules("helper a\nrun work", () => {
    result =
      run_command("run --rules rules --papers papers --results {each("papers/out", "papers", ".")}")
    expect result.exit_code == 2 and result.stderr.contains("separate folders")
  })
}

test "a new results folder is private to the author, whatever the umask" {
  with_rules("helper a\nrun work", () => {
    main_host().edit_disk(disk => disk.default_umask = 0)
    expect run_command(run_line).exit_code == 0
    found = main_host().run_function(() => file_details.metadata("results", false))
    expect found?.mode == 0o700
  })
}

test "a later run keeps the earlier marks and log" {
  with_rules("helper a\nrun work", () => {
    expect run_command(run_line).exit_code == 0
    main_host().edit_disk(disk => disk.write_file("results/marks/a/ann", "71"))
    main_host().edit_disk(disk => disk.write_file("results/access.log", "earlier\n"))
    process = start_command(run_line)
    wait(1s)
    expect run_command("GATEKEEPER_SOCKET=results/socket list").exit_code == 1
    expect process.wait_for_exit(70s) == 0
    expect read_file("results/marks/a/ann") == "71"
    expect log_text().lines() is ["earlier", _]
  })
}

test "two gatekeepers can't share a results folder" {
  with_rules("helper a\nrun work", () => {
    first = start_command(run_line)
    wait(1s)
    expect run_command(run_line)
      == CommandResult { exit_code: 2, stderr: "gatekeeper: another gatekeeper is using results\n" }

    expect first.wait_for_exit(70s) == 0
  })
}

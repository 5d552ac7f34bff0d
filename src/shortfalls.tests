// Whole runs in which marks can't be saved. listing.tests covers hidden papers.
import tasks
import server/scenarios { main_host, read_file }
import ./main { as_first_helper, finish, send, started }

with scenarios

const a_then_total = "helper a\nrun work\nhelper total\nrun work\nafter a"

// What becomes of marks that a helper sends.
type Fate = saved | too_large | forbidden | not_logged | cut_off | miscounted | refused
type MarksName = m | n
data Save { name: MarksName, fate: Fate }
type Saves = List<Save> where it.size <= 5

const max_file_bytes = 10_000

fn oversized_body() -> Text {
  "{max_file_bytes + 1}\n{"7".repeat(max_file_bytes + 1)}end\n"
}

fn Save.make(self) {
  main_host().edit_disk(disk => {
    disk.max_file_size = max_file_bytes
    if @fate is :forbidden { disk.denied = ["results/marks/a"] }
    if @fate is :not_logged { disk.denied = ["results/access.log"] }
  })

  reply = finish(send(match @fate {
    :saved | :forbidden | :not_logged => "marks {@name}\n1\n7end\n"
    :too_large => "marks {@name}\n{oversized_body()}"
    :cut_off => "marks {@name}\n9\n7"
    :miscounted => "marks {@name}\n1\n77end\n"
    :refused => "marks .{@name}\n1\n7end\n"
  }))

  expect (reply == "ok\nok\n") == (@fate is :saved)
  main_host().edit_disk(disk => disk.denied = [])
}

test "whatever becomes of a helper's saves, it succeeds just if the last of each name was kept" (
  saves: Saves,
) {
  whole = saves.filter(save => save.fate is not :cut_off | :miscounted | :refused)
  lost = MarksName.all.filter(name => {
    whole.last_where(save => save.name == name) is some(save) and save.fate is not :saved
  })

  as_first_helper(a_then_total, process => {
    for save in saves { save.make() }
    is_sound = lost.is_empty() and saves.all(save => save.fate is not :not_logged)
    expect process.wait_for_exit(3m) == if is_sound { 0 } else { 1 }
    expect started().size == if lost.is_empty() { 2 } else { 1 }
    for name in MarksName.all {
      expect process.stderr().contains("the marks a/{name} couldn't be saved") == lost.has(name)
    }
  })
}

test "whichever step of a save the disk fails, no total is made from the draft" {
  step = each(0..=15)
  as_first_helper(a_then_total, process => {
    expect finish(send("marks m\n5\ndraftend\n")) == "ok\nok\n"
    main_host().edit_disk(disk => disk.failing_changes = [step])
    reply = finish(send("marks m\n5\nfinalend\n"))
    if step == 0 { expect reply != "ok\nok\n" }
    if step == 15 { expect reply == "ok\nok\n" }  // So no step was left out.
    exit_code = process.wait_for_exit(3m)
    if reply == "ok\nok\n" {
      expect started().size == 2 and read_file("results/marks/a/m") == "final"
    } else {
      expect started().size == 1 and exit_code == 1
    }
  })
}

test "a save that was under way with one that failed doesn't make up for it" {
  as_first_helper(a_then_total, process => {
    main_host().edit_disk(disk => disk.max_file_size = max_file_bytes)
    (small, large) = ("1\n7end\n", oversized_body())
    (outer, inner) = each((small, large), (large, small))
    first = send("marks m\n")
    _ = tasks.sleep(1s)
    replies = [finish(send("marks m\n"), inner), finish(first, outer)]
    expect replies.count(reply => reply == "ok\nok\n") == 1
    expect process.wait_for_exit(3m) == 1 and started().size == 1
  })
}

// Begins a save, and finishes it once its helper has ended, with more than the disk will take.
fn lose_marks_late() {
  main_host().edit_disk(disk => disk.max_file_size = max_file_bytes)
  handed_on = send("marks m\n")
  _ = tasks.sleep(2m)
  expect finish(handed_on, oversized_body()).starts_with("ok\nfailed ")
}

test "marks that are lost after their helper has ended stop those that still wait for it" {
  as_first_helper("{a_then_total}\nafter slow\nhelper slow\nrun hang", process => {
    lose_marks_late()
    expect process.wait_for_exit(25h) == 1 and started() == ["work", "hang"]
    expect process.stderr().contains("total was skipped, since a didn't succeed")
  })
}

test "marks that are lost after their helper has ended fail the run, though none waits for it" {
  as_first_helper("helper a\nrun work\nhelper slow\nrun hang", process => {
    lose_marks_late()
    expect process.wait_for_exit(25h) == 1
  })
}

test "a save that's handed on and never finished doesn't fail the run" {
  as_first_helper(a_then_total, process => {
    _handed_on = send("marks m\n1\n")
    expect process.wait_for_exit(3m) == 0
  })
}

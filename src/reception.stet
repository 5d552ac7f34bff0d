// Accepts the callers on the socket, and takes each to the gate once there's room for it.
import io
import net
import tasks
import ./gate { Gate }
import ./room { Place }

// `listener` listens at `socket`, and `places` is how many requests can be answered at once.
pub data Reception { gate: Gate, listener: net.Conn, socket: Path, places: Int }

// Answers callers until it's canceled, and then refuses those that were still waiting.
pub fn Reception.serve(self) {
  // A full pool wouldn't call `admit`. So there's a task for each place, and one more to wait with
  // the caller at the head of the queue.
  tasks.workers(max_tasks: @places + 1, () => @admit(), admitted => @gate.answer(take admitted.0))
  @turn_away_waiting()
}

// The next caller is accepted before it has a place, so that its wait can be noticed.
fn Reception.admit(self) -> tasks.Next<(net.Conn, Place)> {
  match @listener.next_client() {
    :ok(caller) => {
      if room.wait_for_place(@places) is some(place) { return :ok((caller, place)) }

      // The run is ending, and this caller has left the queue, so it has to be refused here. A
      // closure can't give away what it captures, but it can take it out of an optional.
      var waiting = some(caller)
      tasks.uncanceled(forever, () => @gate.turn_away(waiting.take() else panic("this runs once")))
      :done
    }
    :not_yet => :not_yet
    :done => :done
  }
}

// Removes the socket, and refuses each caller that's left in its queue.
pub fn Reception.turn_away_waiting(self) {
  tasks.uncanceled(forever, () => {
    // Nobody can join the queue after this.
    io.remove(@socket) catch e { Log.line("gatekeeper: can't remove the socket: {e}") }

    // A busy pool's accept could time out with callers left, so the last one is made alone.
    while @next_waiting() is :ok(first) {
      @gate.turn_away(first)
      tasks.workers(max_tasks: @places, () => @next_waiting(), next => @gate.turn_away(next))
    }
  })
}

fn Reception.next_waiting(self) -> tasks.Next<net.Conn> {
  match tasks.limit_waits(room.time_to_accept, () => Net.accept(@listener)) {
    :ok(connection) => :ok(connection)
    else => :done
  }
}

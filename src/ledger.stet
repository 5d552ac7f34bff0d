// The marks that have been saved in this run, and which of them each helper is offered.
import system
import tasks
import ./fingerprints { Fingerprint }
import ./rules { Helper }

// One helper's marks, by name. An offer shares them, and a later save changes only a copy.
type Marks = Frozen<Map<Text, Fingerprint>>

shared port Ledger = Book { add, offer, offered }

default Ledger = Book {}

// `saved` goes by sender, and `offers` by reader and sender.
type Book { saved: Map<Text, Marks> = Map(), offers: Map<(Text, Text), Marks> = Map() }

fn no_marks() -> Marks { Frozen.of(Map()) }

fn Book.add(edit self, sender: Str, name: Str, saved: Fingerprint) {
  claim @saved.get(sender) is some(marks) and marks.get(name) == saved

  // A save changes no offer that has been made.
  claim identical(@offers, old @offers)

  @saved.get_or_insert(sender, no_marks()).edit_value(marks => { marks[name] = saved })
}

fn Book.offer(edit self, reader: Text, sender: Text) {
  @offers[(reader, sender)] = @saved.get(sender) else no_marks()
}

fn Book.offered(self, reader: Text, sender: Text) -> Marks {
  @offers.get((reader, sender)) else no_marks()
}

// Records a save, and ends its turn.
pub fn record(sender: Helper, name: Str, saved: Fingerprint, take _turn: SaveTurn) {
  Ledger.add(sender.name, name, saved)
}

// Fixes what a helper is offered, as it starts.
pub fn make_offer(reader: Helper) {
  for line in reader.afters { Ledger.offer(reader.name, line.name) }
}

// The answer to `list-marks`. A name needn't be UTF-8, so it's the bytes that are sorted.
pub fn paths_on_offer(reader: Helper) -> List<Text> {
  senders = Set.of(reader.afters.map(line => line.name)).keys()
  paths = senders.flat_map(sender => {
    Ledger.offered(reader.name, sender).keys().map(name => "{sender}/{name}")
  })

  paths.sorted_by(path => system.raw_name_bytes(path))
}

// Looks up HELPER/NAME among what a helper is offered.
pub fn find_on_offer(reader: Helper, path: Str) -> Fingerprint? {
  claim if result is some(saved) {
    path.cut('/') is (sender, some(name))
      and any Ledger.offered(to, from) returned marks {
        to == reader.name and from == sender and marks.get(name) == saved
      }
  }

  (sender, some(name)) = path.cut('/') else return none
  if not reader.afters.any(line => line.name == sender) { return none }
  Ledger.offered(reader.name, sender).get(name)
}

// Saves of one path take turns from the end of their bodies until they're recorded. Otherwise the
// last to be recorded might not be the one whose file stayed.
pub unique type SaveTurn { path: Text, id: Int } cleanup Turns.leave(path, id)

const turn_came = tasks.Notify.new()

shared port Turns = Queues { join, leave, is_first }

default Turns = Queues {}

type Queues { by_path: Map<Text, List<Int>> = Map(), last_id: Int = 0 }

fn Queues.join(edit self, path: Str) -> Int {
  @last_id += 1
  @by_path.get_or_insert(path, []).push(@last_id)
  @last_id
}

fn Queues.leave(edit self, path: Str, id: Int) {
  edit queue = @by_path.get(path) else return
  queue.retain(other => other != id)
  if queue.first() is some(next) {
    turn_came.derive(next).wake_all()
  } else {
    _ = @by_path.swap_remove(path)
  }
}

fn Queues.is_first(self, path: Str, id: Int) -> Bool { @by_path.get(path)?.first() == id }

// Fails if the task is canceled first.
pub fn wait_for_turn(path: Str) -> SaveTurn {
  turn = SaveTurn { path, id: Turns.join(path) }
  has_come = turn_came.derive(turn.id).wait_until(forever, () => Turns.is_first(path, turn.id))
  if has_come { return turn }
  fail tasks.cancel_reason() else panic("only a cancel ends a wait that has no time limit")
}

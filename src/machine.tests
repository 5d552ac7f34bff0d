// What several modules' tests need from a fake machine.
import sockets
import ./wire { Channel }

pub fn channel_pair() -> (Channel, Channel) {
  :ok(near, far) = Sockets.pair() else panic("the fake has sockets")
  (Channel.new(near), Channel.new(far))
}

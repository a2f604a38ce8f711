// What a keeper tells its wrapper through a pipe. It names its command as soon as that starts. If
// it's staying behind once the command has ended, it also says how that ended. Then it hangs up.
import exec
import json
import net
import ./commands { Ending }

pub data News { command: Int?, ending: Ending? }

pub fn News.parse(said: [u8]) -> News {
  text = said.utf8_lossy()
  (pid, rest) = text.cut(' ')
  News { command: pid.to_int(), ending: json.try_decode<Ending>(rest else "") }
}

// Returns the wrapper's end, and the keeper's.
pub fn open_pipe() -> (net.Conn, net.Conn) {
  match take Exec.pipe() {
    :ok(reading, writing) => (reading, writing)
    :failed(reason) => fail reason
  }
}

pub fn tell_command(pipe: net.Conn?, pid: Int) { tell(pipe, "{pid} ") }
pub fn tell_ending(take pipe: net.Conn?, ending: Ending) { tell(pipe, json.encode(ending)) }

// The wrapper may have been killed, and the keeper then carries on without it.
fn tell(pipe: net.Conn?, news: Str) {
  if pipe is some(open) { _ = Net.write(open, news) }
}

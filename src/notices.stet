// Messages for while readers are held back. Standard error can stall, as after Ctrl-S or behind a
// stuck logger, so a line that it won't take at once is kept for later.
import exec
import io
import net
import tasks

const longest_wait = 10ms

pub type Notices { unsaid: List<Text> }

pub fn Notices.new() -> Notices { Notices { unsaid: [] } }

pub fn Notices.say(edit self, message: Str) {
  line = "polite: {message}"
  if @unsaid.is_empty() and is_taken_at_once(line) { return }
  @unsaid.push(line)
}

// Prints what was kept, however long that takes.
pub fn Notices.catch_up(edit self) {
  for line in @unsaid { io.print_error(line) }
  @unsaid.clear()
}

fn is_taken_at_once(line: Str) -> Bool {
  // This is left open, since closing it would end standard error for the whole program.
  :ok(stream) = Exec.standard_stream(:error) else return false
  tasks.limit_waits(longest_wait, () => Net.write(stream, "{line}\n")) is :sent
}

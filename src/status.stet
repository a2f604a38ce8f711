// Says what's going on in a folder, and changes nothing.
import ./ledger { Ledger }
import ./times

pub fn print(folder: Path) {
  readers = Ledger.open(folder).readers()
  now = times.now()
  if readers.is_empty() { Console.print("readers: none") }
  for reader in readers {
    Console.print(
      "reader: {reader.kind} (pid {reader.pid}), in for {times.show(now - reader.started)}"
    )
  }
}

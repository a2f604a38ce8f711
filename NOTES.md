# Notes

## Open questions
- **Is "reader waiting" a total?** It's taken as one: four readers who each wait half a second have spent two seconds. So a long queue ends an attempt sooner than a short one.
- **When does a spent allowance come back?** SPEC.md doesn't say. The folder has one allowance, and what an attempt costs counts against it for a window of time after the attempt ends.
- **Does the allowance stop maintenance that has begun?** No, since that could leave the data half changed. What readers wait meanwhile is charged to the allowance, and so holds back the next attempt.
- **What does a killed attempt cost?** Nobody knows when it died, so it's charged up to when it's found. That's safe for readers, but after a KILL with anyone in the queue, the next `maintain` will usually wait a whole window, however much later it's run.
- **Is a process that a reader leaves behind still a reader?** Only if it keeps its descriptors, and a Python script's children don't. So if such a script is stopped, maintenance can overlap its child. Waiting for every descendant would close that gap, but then a daemon that a reader starts, such as ssh's, would keep maintenance out for good.
- **May maintenance replace the folder itself?** Only as its last step, since readers get into the new one at once. A lock outside the folder would allow it at any step, but `flock FOLDER` would no longer work with polite.
- **Is a repeated signal better than a lost one?** It's taken to be. A reader's command gets three copies of a signal that's sent to its whole process group. That includes Ctrl-C, if neither standard input nor standard error is the terminal.
- **Should the allowance outlast a reboot?** Charges are timed from the machine's start, so it doesn't. And unless `maintain` removes it first, an old charge counts again for one window when the machine has been up as long.

## Rules that must always hold
1. Maintenance never runs while a reader does.
2. Maintenance never kills a reader, or sends it any signal.
3. An attempt stops holding readers back once its allowance of their waiting is spent.
4. Administrators share one allowance, so several of them can't keep readers waiting longer than one could.
5. A dead maintenance command never leaves the gate closed.
6. Every attempt is reported, and an abandoned one says who spoiled it.

## Other rules
**Readers**
- A reader is its command, and any process of that command's that keeps the descriptors it was lent, as with flock(1). So it goes on, still protected, if its wrapper is killed.
- The command is started by a keeper, a second process of polite's, which protects it even if it closes those descriptors. If the keeper can't be started, as without /proc, the reader gets a warning and runs without one.
- If the keeper is killed, the wrapper waits for the command and all that it left running, and exits with 137. Meanwhile it passes signals to just one of those. If both are killed, only the descriptors protect the command.
- A command, a reader's or an administrator's, inherits polite's descriptors, so it also holds the locks of any wrappers around that one. Those that it's lent are 100 and 101, or else just under the lowest inherited one. Below 20 they're repeated, since scripts redirect those numbers.
- If there's no room under the lowest, an inherited folder or device that's in the way is replaced, as with `3>/dev/null`. So is the 63rd descriptor in a row. That can cost a command an enclosing wrapper's lock, with three wrappers and a descriptor below 9, or with two and over a dozen in a row. That lock then only lasts until the wrapper inside it ends.
- The wrapper passes on TERM, HUP, USR1 and USR2. It passes on INT and QUIT only if neither its standard input nor its standard error is a terminal, since a terminal sends those to the command itself.
- A reader that can't be recorded, as on a full disk or before `init`, gets a warning, ignores the gate and runs under the lock.
- The pid in a report is the wrapper's.
- A visit is learned from however the command ended, unless the wrapper was killed.
- A reader who is killed in the queue still counts as waiting until the attempt ends.

**Choosing a moment**
- A reader is expected to stay for the median of its kind's visits that lasted longer than it has so far. One that has outlasted them all, or is the first of its kind, is expected to overstay by as much again.
- The plan adds a margin for a kind that's long or has few visits.
- In the first half of its patience, `maintain` wants the expected drain and its cost to fit in half of the unspent allowance. After that, they only have to fit.
- Even with nobody queued, an attempt is abandoned once it has lasted its expected time plus the folder's allowance, or one second if that's longer.
- After an abandoned attempt, `maintain` pauses for 250 ms, and twice as long each time, up to 30 s. After any attempt that held readers back, all administrators give them 250 ms to pass.
- While the allowance is spent there's no attempt, even on an empty folder.
- `--patience` doesn't cut an attempt short, and `--patience 0s` looks once.

**Maintenance**
- Administrators take turns, in no particular order. One who is frozen in their turn holds up the other administrators. They only hold up readers past the allowance if they had already won the lock.
- TERM, INT, HUP or QUIT abandons an attempt whose command hasn't begun. It's reported and charged like any other, and `maintain` then ends by that signal. Once the command has begun, it's passed the signal instead. That goes for INT even after a script's `&`, though not for HUP under nohup.
- If standard error stalls while readers are held back, `maintain` carries on, and prints its lines once the gate is open.
- An attempt that ends in an error, as when its command won't start, names the error in place of a spoiler.
- A dead administrator's attempt is charged as if it lasted until the next administrator found it. Until then, `status` counts it as if it were found now.
- Processes that the command leaves behind get 2 s to end, then TERM, and 2 s later KILL. So start a daemon through a service manager, and not from the command.
- If the command was passed TERM or INT, what it leaves behind gets up to 60 s to end.
- If `maintain` is killed while its command runs, the command gets TERM, and 2 s later KILL. Readers get in once all its processes are gone.
- The command's processes are tracked by one that `ps` shows as stet-exec. If that's killed, the command is too, and `maintain` holds the lock until the rest have ended by themselves. Meanwhile it passes signals to just one of those.
- The command can't keep readers waiting on a person. It gets no input from a terminal, and isn't suspended by Ctrl-Z. If any of its processes tries to use the terminal, it gets TERM within a second, and KILL if one is still trying 2 s later.
- `read` or `maintain` from inside the same folder's maintenance is refused, since it would wait for itself. That isn't noticed if it can't use the records, or was started through another service, such as ssh.
- A command may replace the folder, or its records, but only as its last step, since the lock is on the old one and new readers get in at once. Those who were waiting go on to the new one, or fail with 125 if they look while there's none.
- Two maintenance commands that each wait for the other's folder wait for good, and so do the readers of both. A `maintain` inside a reader of the same folder waits until its patience runs out.
- `maintain` fails if it can't write its records. `flock FOLDER COMMAND` is then still safe, though it has no gate.
- The allowance and the window can each be from 1 ms to a year. `init` keeps whichever isn't given.

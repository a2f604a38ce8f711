# Notes

## Rules that must always hold
1. Maintenance never overlaps a reader or any process that a reader started, unless the process of polite's that was left to guard it has been killed. That goes for maintenance that's being stopped too.
2. Maintenance never kills, signals or waits for a process that its command didn't start, however `maintain` was started, except that it waits for the folder's lock and for its turn. So it leaves alone every reader, and all that one left behind. A reader of another folder that the command itself starts is one of the command's processes, and is stopped with them.
3. An attempt stops holding readers back once its allowance of their waiting is spent. Administrators share one allowance, so several of them can't keep readers waiting longer than one could.
4. A dead maintenance command never leaves the gate closed.
5. Every attempt is reported, and an abandoned one says who spoiled it.
6. The allowance is charged what readers waited, once, even if `maintain` is frozen or its job replaces the folder. A killed attempt is never charged less, apart from the moment that readers take to notice, so finding one doesn't end it while its job keeps them waiting.
7. With a limit, maintenance keeps the folder for at most 2 s past it, and the moment that its processes take to die, unless `maintain` is frozen or killed, or can't signal them.
8. A named job never begins if the readers already queued would overspend the attempt's allowance by waiting for its expected length.
9. A reader with patience gets in or gives up within that time, and the moment that it takes to notice, even if `maintain` is frozen or killed, or hundreds are queued under a large allowance. One who gives up never runs its command, and one who got in is never stopped by its patience.

## Other rules
These are the ones that neither SPEC.md nor README.md gives. README.md explains the terms.

**Readers**
- A reader's processes are guarded whatever descriptors they close, by each of several nested wrappers.
- By the time that the wrapper returns, the keeper has closed the caller's streams, pipes and files. It can't close an inherited folder, device or datagram socket, so a caller's flock on a folder lasts as long as it does.
- The keeper stays in the caller's process group, and doesn't end for any signal that it can catch.
- If the keeper can't be started, the reader gets a warning, and the wrapper itself waits for what's left behind. Without /proc it can't, and only their descriptors protect them.
- If the keeper is killed while the command runs, the wrapper waits for the command and all that it left running, and exits with 137. Meanwhile it passes signals to the command alone, or to nobody if the keeper died too soon to say which process that is. A wrapper that stands in for its keeper also waits for the orphans of any children that it had from a script's `exec`.
- The wrapper passes on TERM, HUP, USR1 and USR2. It passes on INT and QUIT only if neither its standard input nor its standard error is a terminal, since a terminal sends those to the command itself.
- A repeated signal is better than a lost one. So a reader's command gets three copies of one that's sent to its whole process group. That includes Ctrl-C, if neither standard input nor standard error is the terminal.
- A reader that can't be recorded, as on a full disk or before `init`, gets a warning, ignores the gate and runs under the lock.
- The pid in a report is the wrapper's, and once that has gone, the keeper's. If that was killed too, it's a process that kept its descriptors, if /proc lets this user see one.
- A visit is the command's own, without what it left behind. It's learned from however the command ended, unless the wrapper was killed.
- A queued reader looks every 50 ms, or every 10 ms at the closed gate of an attempt with at most 2s to spend. It also wakes when it expects the allowance to be spent. If `maintain` is frozen and a crowd comes just before that, it can be late by a millisecond for each reader who was queued.

**Descriptors**
- The descriptors that a reader's command or a job is lent are 100 and 101, or else just under the lowest inherited one. Below 20 they're repeated, since scripts redirect those numbers.
- If there's no room under the lowest, an inherited folder or device that's in the way is replaced, as with `3>/dev/null`. So is the 63rd descriptor in a row. That can cost a command its copy of an enclosing wrapper's lock, with three wrappers and a descriptor below 9, or with two and over a dozen in a row. That wrapper's own processes still hold it.

**Giving up**
- A reader looks one last time when its patience runs out. If it gives up, it has left the queue before it says so, though it only exits once standard error takes the line. It's among the readers who "waited" in reports and in `status`.
- It's counted as giving up by the attempt that was holding it back at its last look, even if that was its first. One who gives up just as the attempt ends may be missed.
- `maintain` says how many gave up however the attempt went, unless none did. For a killed attempt, that's said by the `maintain` that charges it.

**Charges**
- A reader who can't record giving up or getting in gets a warning. If it had queued, it counts as waiting until the attempt ends.
- An attempt reports the same waiting that it's charged.
- A killed attempt's cost includes readers who came after the kill, and `status` counts it as if it were found now. The next `maintain` reports it as cut short however old it is.
- Records that a job puts in place keep their own charges, however the job ends. Any attempt that was copied into them is over, and isn't reported again. One that was killed in those very records still is, unless their tickets file has been changed since, as by chmod.
- An administrator who starts on a copy after the swap, and before the job's `maintain` has finished, takes that attempt for a killed one. Its guess at the charge is then replaced, but its own attempt may have had too much to spend.
- The allowance doesn't outlast a reboot, since charges are timed from the machine's start. Unless `maintain` removes it first, an old charge counts again for one window when the machine has been up as long.
- The allowance, the window and a limit can each be from 1 ms to a year. `init` keeps whichever setting isn't given.

**Choosing a moment**
- A reader is expected to stay for the median of its kind's visits that lasted longer than it has so far. One that has outlasted them all, or is the first of its kind, is expected to overstay by as much again.
- The recent rate of readers goes only by when they got in, during the last minute. It's the highest that the last 8 to 32 of them give, or that of them all if there are fewer. One reader alone is no traffic.
- The plan adds a margin for a kind that's long or has few visits.
- In the first half of its patience, `maintain` wants the expected drain and its cost to fit in half of the unspent allowance. After that, they only have to fit.
- Even with nobody queued, an attempt is abandoned once it has lasted its expected time plus the folder's allowance, or one second if that's longer.
- After an abandoned attempt, `maintain` pauses for 250 ms, and twice as long each time, up to 30 s. After any attempt that held readers back, all administrators give them 250 ms to pass.
- While the allowance is spent there's no attempt, even on an empty folder.
- `maintain`'s patience doesn't cut an attempt short, and with `0s` it looks once.

**A named job**
- Its name is spelled like a kind, but jobs and kinds are separate.
- A run includes the time that the job took to stop. Of two middle runs, the median is the longer. A limit alone gives a job no expected length.
- The forecast has readers arrive at the recent rate until the job ends, and all wait until then, including those who come while the folder clears. A reader who is expected to outstay the allowance is reported in place of the job's length.
- Only `maintain` judges whether the job still fits, so if that's frozen, the gate opens when the allowance is spent.
- If the job replaces the folder or its records, the run is recorded in the new ones. If it can't be recorded, there's a warning, and the exit code stands.

**A limit**
- No other grace outlasts a limit's 2 s, though one that ends sooner still does.
- If any process was still running at the limit, `maintain` says so and exits 124, however the command ended, and doesn't try again.
- If the tracker was killed, TERM reaches the orphans and the groups that they lead. Any other process gets it when its parent ends, and KILL in any case.
- A `maintain` that was frozen at the limit sends TERM when it's continued, and KILL 2 s after that. If the command has ended by then, its exit code stands. If only the tracker is frozen, TERM is put off until KILL, which comes on time.

**Maintenance**
- Administrators get their turns in no particular order. One who is frozen in their turn holds up the other administrators, and if they had already won the lock, the readers too.
- TERM, INT, HUP or QUIT abandons an attempt whose job hasn't begun, and `maintain` then ends by that signal. Once the job has begun, it's passed the signal instead. That goes for INT even after a script's `&`, though not for HUP under nohup.
- If standard error stalls while readers are held back, `maintain` prints its lines once the gate is open.
- An attempt that ends in an error, as when its job won't start, names the error in place of a spoiler.
- Processes that the job leaves behind get 2 s to end, then TERM, and 2 s later KILL. So start a daemon through a service manager, and not from the job. If the job was passed TERM or INT, they get up to 60 s.
- If `maintain` is killed while its job runs, the job gets TERM, and 2 s later KILL. Readers get in once all its processes are gone.
- A `maintain` that's a container's first process has a deputy too. Reports give the first process's pid, and not the deputy's. If the deputy can't be started, `maintain` fails with 125, and if the deputy is killed, that's a killed `maintain`, which exits 137.
- The deputy is passed TERM, INT, HUP and QUIT, and takes two of a kind within 200 ms for one. It dies with the first process, but carries on if only that one is frozen.
- If the tracker is killed, the job's command is too, and `maintain` holds the lock until the rest have ended by themselves, or been stopped at a limit. Meanwhile it passes signals to just one of those.
- A job gets no input from a terminal, and isn't suspended by Ctrl-Z. If any of its processes tries to use the terminal, it gets TERM within a second, and KILL if one is still trying 2 s later.
- `read` or `maintain` from inside the same folder's maintenance is refused, since it would wait for itself. That isn't noticed if it can't use the records, or was started through another service, such as ssh.
- Once a job has replaced the folder, new readers get in at once, since the lock is on the old one. Those who were waiting go on to the new folder or records, and join the queue of any attempt there, or fail with 125 if they look while there's none.
- Two jobs that each wait for the other's folder wait for good, and so do the readers of both, unless a limit or a reader's patience ends that. A `maintain` inside a reader of the same folder waits until its patience runs out.
- `maintain` fails if it can't write its records. `flock FOLDER COMMAND` is then still safe, though it has no gate.

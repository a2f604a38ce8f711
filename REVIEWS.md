# Reviews

Bugs 1 to 9 have since been fixed, and 10 is open. The owner has decided that the five questions stay as they are, and README.md warns of each.

## 2027-01-09, at febf22d

Tried, with the built program:
- Odd patiences, folder names and arguments (not UTF-8, empty, 100,000 of them), links, closed and stalled streams, ignored signals, nohup, few descriptors, and damaged or missing records.
- Limits against leftovers, a frozen `maintain`, jobs that replace or restore the folder, and `maintain` started by a shell that has other children.
- 12 impatient readers against 3 administrators for 25 s. None overlapped maintenance, and none of the 2,982 who gave up ran its command. `maintain` counted 2,977 of them, which NOTES.md allows.

Not tried: another user, a reboot or a full disk.

Each case begins with `mkdir db; polite init db --allowance 2s --window 1h`, unless it says otherwise. Run them from a bash script.

### Bugs

**1. `maintain` kills a reader that its command didn't start, and holds the lock after its job is over.**

```sh
mkdir logs; polite init logs
bash -c '(polite read logs -k report -- sh -c "sleep 6; touch done" & sleep 0.5) &
  sleep 0.1; polite maintain db --job compact --limit 3s -- sleep 1'
```

Bash execs the last command here, so it's the same as a script that starts something in the background and ends with `exec polite maintain …`.

- Right: `maintain` frees db after 1 s and exits 0, and the report finishes. SPEC.md says that maintenance never kills a reader, and rule 2 in NOTES.md excepts only one that the command starts. That's what happens with `; exit $?` added at the end.
- Seen: it said "maintenance is being stopped at its limit of 3s", killed the report, so that `done` never appeared, and exited 124. db stayed locked for 5 s, a reader of db waited 3.6 s, and `status` showed "compact (1 run, usually 5s…)".
- A plain `sleep 20` in the report's place is killed too. With no limit, and a job that ends by a signal, db stays locked until that stranger ends by itself.

**2. A job that replaces the folder costs the allowance nothing.** NOTES.md allows such a job, and test/replacing.py uses this way of doing it.

```sh
for round in 1 2 3; do
  polite maintain db --patience 0s -- sh -c 'cp -a db new; sleep 1; mv db old$$; mv new db' &
  sleep 0.2
  for i in 1 2 3 4; do polite read db -k page -- true & done
  wait; sleep 0.3
done
polite status db
```

- Right: the first round's readers wait 3.2 s, so the other two rounds exit 75 with "waiting for the spent allowance to come back" (rule 4, and "their waiting is charged to the allowance too" in README.md). That's what happens without the two `mv`s.
- Seen: all three jobs ran, and each said "4 readers waited 3.2s in all". That's 9.6 s of a 2 s allowance, and `status` still said "2s left by past attempts". There was no warning.

**3. A reader is refused as "part of the folder's maintenance" when it isn't.**

```sh
bash -c '(sleep 0.4; polite read db -k page -- echo in; echo $?) &
  sleep 0.1; polite maintain db -- sleep 1'
```

- Right: the reader waits 700 ms, prints "in" and exits 0. The job didn't start it, and doesn't wait for it.
- Seen: "this is part of the folder's maintenance, and would wait for itself", and exit 125. The same goes for an explicit `exec polite maintain …` under sh.

**4. An attempt that ended well is later called "cut short", and a restored backup can spend the whole allowance.**

```sh
polite maintain db -- sh -c 'sleep 0.5; cp -a db backup' &
sleep 0.4; polite read db -k page -- true; wait; sleep 3
polite maintain db -- sh -c 'mv db old; mv backup db'
polite read db -k page -- true
polite maintain db --patience 1s -- true
```

- Right: the last job runs. Nothing was killed, and the only waiting was one reader's 100 ms.
- Seen: "an attempt by pid N was cut short, and is now charged to the allowance", then "waiting for the spent allowance to come back" and exit 75. `status` said "0s left", which lasts for the hour.
- Rounds 2 and 3 of bug 2 also report the round before as cut short, though it exited 0. If the copy is made after a reader has given up, that reader is reported a second time.

**5. A `maintain` that's suspended at the gate is charged for readers who had already got in.** Use `--allowance 3s`.

```sh
polite read db -k report -- sleep 12 & sleep 0.1
polite maintain db --patience 0s -- true & admin=$!
sleep 0.2; kill -STOP $admin; sleep 2.6
polite read db -k page -- true    # This gets in after 300 ms.
sleep 4; polite status db; kill -CONT $admin; wait $admin; polite status db
```

- Right: the attempt costs the 300 ms that its one reader waited, which leaves 2.7 s.
- Seen: `maintain` said "1 reader waited 299ms in all", but charged 4.3 s. `status` said "1 reader waited 4.3s in all so far" when that reader had long gone, and "0s left" afterward. The next `maintain` exited 75, on an empty folder.

### For the owner to decide

These two aren't in README.md or NOTES.md:
- **Readers with `--patience 0s` spend no allowance, so nothing limits how many are turned away.** `flock --shared db sleep 31` had the folder, and ten such readers came each second for 30 s. One administrator turned away 139 of 298, and four turned away 297, with no job run and "2s left". With `--patience 200ms`, 9 gave up either way. Should giving up cost something, so that rule 4 protects these readers too?
- **Piping a job into a reader of the same folder locks everyone out.** `polite maintain db -- seq 1000000 | (sleep 0.2; polite read db -k x -- wc -l)` waited, with no message, until I stopped it after 15 s, and no other reader got in. A `--limit` or a patience would end it.

These are named there, and each happened as described:
- If a keeper is killed after its wrapper has returned, maintenance overlaps a Python reader's child, with no warning.
- If a job replaces the folder before its last step, readers get in while it's still running.
- A `maintain` that's frozen once its job has begun keeps readers out, even when the job has ended and its `--limit` has passed.
- A reader who is killed in the queue is charged until the attempt ends. One under `timeout 0.1` cost 2.9 s, which was the whole allowance.
- Two jobs that each read the other's folder keep both locked until one is stopped.
- A reader whose standard error is stalled doesn't exit when it gives up. One with `--patience 200ms` was still there after 2 s.

## 2027-01-09, at 159334a

This looked where the review above didn't. The code is the same, so its bugs still stand.

Tried, with the built program on 4 cores:
- Queues of 200 to 600 readers beside a busy job, forecasts under mixed traffic, and what comes after a job that replaces the folder.
- Backups, hard-linked snapshots and cleanups of a folder with its records in it, and readers inside a reader of the same folder.
- With no bug found: `init` during a job and from inside one, TERM and then KILL to `maintain`, a job's `kill 0`, 160,000 visits in the history, little address space, odd PATHs, and `--` among a command's arguments. Commands got their limits, and inherited pipes, terminals and stream sockets, unchanged.

Not tried: another user, a reboot or a full disk. I never saw maintenance overlap a reader.

Cases begin as in the review above.

### Bugs

**6. With a large allowance, queued readers starve the job, and seconds of work take minutes.** Use `--allowance 24h`. README.md says to raise the allowance for a long job.

```sh
polite maintain db --limit 60s -- sh -c 'sleep 3; python3 -c "sum(i*i for i in range(40000000))"' &
sleep 0.2; for i in $(seq 300); do polite read db -k page -- true & done
sleep 5; time polite read db -k page --patience 200ms -- true; wait
```

- Right: the sum takes 4 s alone, and the readers only have to wait. With an allowance of 2s, all of this ended in 11 s, and the last reader gave up after 216 ms.
- Seen: the job was still running after 60 s, and was stopped at its limit. So was a like one with a limit of 130 s. The last reader gave up after 853 ms, and with 600 queued that took up to 4.2 s, against rule 10.
- Ordinary traffic does it too. With 12 readers a second and `range(200000000)`, the job took 19 s under an allowance of 2s, and 60 s under one of 2h. Readers waited 35 minutes in all, and then 3.5 hours.

**7. Readers who were queued when the folder was replaced aren't seen by the next attempt.** This differs from bug 2, since the job that goes uncharged replaces nothing.

```sh
mkdir new; polite init new --allowance 2s --window 1h
(sleep 0.1; for i in $(seq 10); do polite read db -k page -- true & sleep 0.005; done
  polite read db -k page --patience 2s -- true; wait) &
polite maintain db -- sh -c 'sleep 0.5; mv db old; mv new db'
polite maintain db --patience 0s -- sleep 4; wait; polite status db
```

- Right: either the readers get in between the jobs, or the second is charged their 40 s and says "1 reader gave up". NOTES.md says that those who were waiting go on to the new folder, and the ticket wants every reader who gives up reported.
- Seen, in 6 runs of 6: ten readers waited through the whole second job, and one gave up. That `maintain` said "no reader waited" and nothing of giving up, and `status` said "2s left". It also happens, though not every time, if the second administrator was already waiting.

**8. One slow visit hides most of its kind's traffic, so a named job begins when it can't fit.**

```sh
polite maintain db --job compact -- sleep 1
polite read db -k query -- sleep 30 &
(for i in $(seq 340); do polite read db -k query -- true & sleep 0.1; done; wait) &
sleep 30.2; polite maintain db --job compact --patience 1s -- sleep 1; wait
```

- Right: "waiting for a lull (… readers would wait about 4.8s in all, with 2s to spend)" and exit 75, since NOTES.md has readers arrive at the recent rate. That's what happens if the slow reader has a kind of its own. NOTES.md allows for a kind with both quick and slow visits, and the end of a slow one is the moment that `maintain` waits for.
- Seen: the job began at once, and "10 readers waited 4.8s in all".
- Traffic that's spread over many kinds is missed too. With ten readers a second, each with `-k page$i`, a job known to take 2 s began at once and cost 19 s. With `-k page`, it was held back.

**9. A job that deletes the folder it replaced leaves its queued readers unrecorded.**

```sh
mkdir new; polite init new
polite maintain db -- sh -c 'sleep 0.5; mv db old; mv new db; rm -rf old' &
sleep 0.1; polite read db -k report -- sleep 5 &
sleep 1; polite status db; polite maintain db --patience 0s -- true; wait
```

- Right: the report goes on to the new folder's records, which are sound, as it does in test/replacing.py, where the old folder is kept. An abandoned attempt names it (rule 6).
- Seen: "this reader isn't recorded: "db/.polite/gate": no such file or folder", though that exists. While the report ran, `status` said "readers: none", and the attempt was "spoiled by no recorded reader". No visit was learned.

**10. A job can't read its own hard-linked snapshot.**

```sh
echo 1 > db/f
polite maintain db -- sh -c 'cp -al db snap && polite read snap -k verify -- cat snap/f'
```

- Right: it prints 1, as it does with `cp -a`. snap is another folder, and nobody has its lock.
- Seen: "this is part of the folder's maintenance, and would wait for itself", and exit 125.

### For the owner to decide

These aren't in README.md or NOTES.md:
- **The records are among the data, so ordinary tools trip on them.** Beside 12 lookups a second, 3 of 300 backups by `polite read db -k backup -- cp -a db bk` failed because a record had gone, and 1 of 300 by `tar`. With `tickets` and `policy.json` dated 40 days back, a job of `find db -type f -mtime +30 -delete` removed both. Readers were then unrecorded, `maintain` exited 125, and `init` brought back the default policy. Should README.md say to leave out .polite?
- **A reader inside a reader of the same folder waits at the gate for its own parent.** A script of five short reads spent the whole allowance, and maintenance was put off for the window.
- **Commands don't get variables such as `STET_FOO`.** Over 40 others came through unchanged.

These are named there, and each happened as described:
- At a terminal, `polite maintain db -- sh -c 'cat > db/conf'` emptied the file and exited 0, with no warning that it had no input.
- After `stty tostop`, a job with no limit was stopped halfway for printing a line. README.md only warns of half-done work under `--limit`.
- `polite maintain db --job c -- bash -c 'echo rows > >(sleep 3; cat > db/out)'` never wrote db/out. It said that processes were stopped, but exited 0 and recorded a run.
- 10 of 400 queued readers exited 125 when jobs ended with `mv db old; mv new db`.
- An inherited device can be replaced. With `3</dev/null 4</dev/urandom`, a reader's `head -c 8 <&4` got no bytes and no error.

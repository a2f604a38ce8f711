# Reviews

## 2027-01-09, at febf22d

Tried, with the built program:
- Odd patiences, folder names and arguments (not UTF-8, empty, 100,000 of them), links, closed and stalled streams, ignored signals, nohup, few descriptors, and damaged or missing records.
- Limits against leftovers, a frozen `maintain`, jobs that replace or restore the folder, and `maintain` started by a shell that has other children.
- 12 impatient readers against 3 administrators for 25 s. None overlapped maintenance, and none of the 2,982 who gave up ran its command. `maintain` counted 2,977 of them, which NOTES.md allows.

Not tried: another user, a reboot or a full disk.

Each case begins with `mkdir db; polite init db --allowance 2s --window 1h`, unless it says otherwise. Run them from a bash script.

### Bugs

**1. `maintain` kills a reader that its command didn't start, and holds the lock after its job is over.**

```sh
mkdir logs; polite init logs
bash -c '(polite read logs -k report -- sh -c "sleep 6; touch done" & sleep 0.5) &
  sleep 0.1; polite maintain db --job compact --limit 3s -- sleep 1'
```

Bash execs the last command here, so it's the same as a script that starts something in the background and ends with `exec polite maintain …`.

- Right: `maintain` frees db after 1 s and exits 0, and the report finishes. SPEC.md says that maintenance never kills a reader, and rule 2 in NOTES.md excepts only one that the command starts. That's what happens with `; exit $?` added at the end.
- Seen: it said "maintenance is being stopped at its limit of 3s", killed the report, so that `done` never appeared, and exited 124. db stayed locked for 5 s, a reader of db waited 3.6 s, and `status` showed "compact (1 run, usually 5s…)".
- A plain `sleep 20` in the report's place is killed too. With no limit, and a job that ends by a signal, db stays locked until that stranger ends by itself.

**2. A job that replaces the folder costs the allowance nothing.** NOTES.md allows such a job, and test/replacing.py uses this way of doing it.

```sh
for round in 1 2 3; do
  polite maintain db --patience 0s -- sh -c 'cp -a db new; sleep 1; mv db old$$; mv new db' &
  sleep 0.2
  for i in 1 2 3 4; do polite read db -k page -- true & done
  wait; sleep 0.3
done
polite status db
```

- Right: the first round's readers wait 3.2 s, so the other two rounds exit 75 with "waiting for the spent allowance to come back" (rule 4, and "their waiting is charged to the allowance too" in README.md). That's what happens without the two `mv`s.
- Seen: all three jobs ran, and each said "4 readers waited 3.2s in all". That's 9.6 s of a 2 s allowance, and `status` still said "2s left by past attempts". There was no warning.

**3. A reader is refused as "part of the folder's maintenance" when it isn't.**

```sh
bash -c '(sleep 0.4; polite read db -k page -- echo in; echo $?) &
  sleep 0.1; polite maintain db -- sleep 1'
```

- Right: the reader waits 700 ms, prints "in" and exits 0. The job didn't start it, and doesn't wait for it.
- Seen: "this is part of the folder's maintenance, and would wait for itself", and exit 125. The same goes for an explicit `exec polite maintain …` under sh.

**4. An attempt that ended well is later called "cut short", and a restored backup can spend the whole allowance.**

```sh
polite maintain db -- sh -c 'sleep 0.5; cp -a db backup' &
sleep 0.4; polite read db -k page -- true; wait; sleep 3
polite maintain db -- sh -c 'mv db old; mv backup db'
polite read db -k page -- true
polite maintain db --patience 1s -- true
```

- Right: the last job runs. Nothing was killed, and the only waiting was one reader's 100 ms.
- Seen: "an attempt by pid N was cut short, and is now charged to the allowance", then "waiting for the spent allowance to come back" and exit 75. `status` said "0s left", which lasts for the hour.
- Rounds 2 and 3 of bug 2 also report the round before as cut short, though it exited 0. If the copy is made after a reader has given up, that reader is reported a second time.

**5. A `maintain` that's suspended at the gate is charged for readers who had already got in.** Use `--allowance 3s`.

```sh
polite read db -k report -- sleep 12 & sleep 0.1
polite maintain db --patience 0s -- true & admin=$!
sleep 0.2; kill -STOP $admin; sleep 2.6
polite read db -k page -- true    # This gets in after 300 ms.
sleep 4; polite status db; kill -CONT $admin; wait $admin; polite status db
```

- Right: the attempt costs the 300 ms that its one reader waited, which leaves 2.7 s.
- Seen: `maintain` said "1 reader waited 299ms in all", but charged 4.3 s. `status` said "1 reader waited 4.3s in all so far" when that reader had long gone, and "0s left" afterward. The next `maintain` exited 75, on an empty folder.

### For the owner to decide

These two aren't in README.md or NOTES.md:
- **Readers with `--patience 0s` spend no allowance, so nothing limits how many are turned away.** `flock --shared db sleep 31` had the folder, and ten such readers came each second for 30 s. One administrator turned away 139 of 298, and four turned away 297, with no job run and "2s left". With `--patience 200ms`, 9 gave up either way. Should giving up cost something, so that rule 4 protects these readers too?
- **Piping a job into a reader of the same folder locks everyone out.** `polite maintain db -- seq 1000000 | (sleep 0.2; polite read db -k x -- wc -l)` waited, with no message, until I stopped it after 15 s, and no other reader got in. A `--limit` or a patience would end it.

These are named there, and each happened as described:
- If a keeper is killed after its wrapper has returned, maintenance overlaps a Python reader's child, with no warning.
- If a job replaces the folder before its last step, readers get in while it's still running.
- A `maintain` that's frozen once its job has begun keeps readers out, even when the job has ended and its `--limit` has passed.
- A reader who is killed in the queue is charged until the attempt ends. One under `timeout 0.1` cost 2.9 s, which was the whole allowance.
- Two jobs that each read the other's folder keep both locked until one is stopped.
- A reader whose standard error is stalled doesn't exit when it gives up. One with `--patience 200ms` was still there after 2 s.

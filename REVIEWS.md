# Reviews
Each review describes the program at its commit. Bugs 1 to 3 have since been fixed, and so have the
deleted spool and the dropped columns.

## 2027-01-07, at 69dbe3c
Two bugs, both in how a printer ends. Neither printed a piece twice or lost a record.

### What was tried
All of it was on the built program, with real children.
- 50 runs of 250 households, with printers that ask ahead and then exit, die, hang, close their pipes
  or talk nonsense at random, under `--restarts` 0 to 50, signals, kills and suspensions. The paper
  matched the reports, no printer was started too often, and none overlapped.
- 2,999 restarts in a run, a command that never starts, a flood of `ready`, a printer that's slow to
  die, a megabyte of output just before an exit, and odd values of `--restarts`.
- `new` and `report` on a million households (under 2 s each, 1 GB), 100,000 accounts in one
  household, 60 MB statements, odd CSV, and odd pull reasons.
- A job renamed, a link to it changed, and its journal replaced, each while printing. A journal cut
  short. Closed and full standard streams, and ignored or blocked signals.
- Not tried: real power cuts, a printer under sudo, and one that outlasts SIGKILL.

Both bugs use these, in an empty folder:

```sh
cat > render.sh <<'END'
read -r row; a=${row#*\"account\":\"}
head -c "$1" /dev/zero | tr '\0' x
printf '\f\f\fend %s 3\n' "${a%%\"*}"
END
seq 5 | sed 's/.*/A&,N,H&,& Elm St,02101/;1iaccount,name,household,address,zip' | mailroom new job -
```

### Bug 1: two copies of a printer run at once, and mix two households' sheets
**Input.** Kill mailroom's child with SIGKILL, as an operator might to clear a stuck printer, or as
the system might when memory runs out. `ps` shows that child as `stet-exec`, above the printer's
shell. It takes that process and that signal: SIGTERM to it does nothing, and a printer that was
itself killed never overlapped.

```sh
cat > slow.sh <<'END'
echo ready; echo ready; echo ready
while read -r word id tray sheets bytes; do
  read -r sides
  for s in 1 2; do sleep 0.5; echo "$id sheet $s" >> paper; done
  echo "done $id $sheets"; echo ready
done
END
mailroom print job --renderer 'sh render.sh 1' --letter 'sh slow.sh | cat' --flat x --parcel x \
  --restarts 1 &
sleep 0.4; kill -KILL $(pgrep -P $!); wait; cat paper
```

**Right answer.** No second copy starts while the first is printing (NOTES.md's rule 12, and the
ticket's "Must hold"), so each piece's sheets stay together. README.md excuses "a process that
mailroom can't kill or track", but this is an ordinary pipeline of the same user's, and that limit
isn't one of the two that the owner has accepted.

**What it did.** It said `the letter printer was killed by signal 9`, and started it again at once,
while the old one went on printing. `paper` has H1 1, H1 2, **H4 1, H2 1, H4 2, H2 2**, H5 1, H5 2. H4
is listed as confirmed, with a sheet of H2's inside it. The tray is held for H1 to H3, but nothing
says to look at H4.

### Bug 2: a printer that times out loses its 3 s if a large piece is waiting for it
**Input.** A printer that asks one piece ahead, and finishes its current piece when it's told to stop.

```sh
cat > late.sh <<'END'
trap 'sleep 0.5; echo "done $id $sheets"; exit' TERM
echo ready; echo ready
read -r word id tray sheets bytes; read -r sides
sleep 60 & wait
END
mailroom print job --renderer 'sh render.sh 70000' --letter 'sh late.sh' --flat x --parcel x \
  --printer-timeout 2s
```

**Right answer.** H1 is confirmed, and only H2 is uncertain. NOTES.md says that a printer that has
timed out "may still confirm what it has in the 3 s before it's killed", and it has all of H1. That's
what happens with `render.sh 60000`.

**What it did.** It killed the printer at 2.0 s, before its trap could run, and both H1 and H2 are
uncertain. A second signal ends the same way. The size is an ordinary one: 24 of 300 demo households
have a piece of over 64 KiB.

### For the owner to decide
These are known or look deliberate, but could hurt.
- **A printer that stays jammed can make the whole month uncertain.** With `demo-printer paper
  --jam-after 0` and `--restarts 1000`, all 200 households became uncertain with no sheet printed, and
  each needs settling, or its tray scrapping. Should restarts pause, or end when they get nowhere?
- **`settle JOB H1 destroyed` doesn't say which piece.** Repeated after H1 has been printed again, it
  takes out the good piece too. If that's still in its tray, the next `print` makes a second one.
- **Rule 12 doesn't reach from one run to the next.** After `kill -KILL` of mailroom, a `print` that
  was started at once found the old printer, which was large and still dying, holding its lock.
- **Too high a `--jobs` withholds good households.** With 1,024 open files, `--jobs 400` put 1,148 of
  1,500 on the reprint list with "too many files are open". With `--jobs 1000` the run ended with 2.
- **The two accepted limits are as README.md says.** An older copy of the folder, and a journal cut
  after a kill, each printed pieces twice with no warning.

## 2027-01-07, a second look, at 1a61f3f
One small bug, in rendering. Nothing was printed twice, and no record was lost. Bugs 1 and 2 above are
still open, since the code hasn't changed.

### What was tried
All of it was on the built program, in places that the review above left out.
- 360 runs with a real system call made to fail, or a kill or a signal at it, by `strace`: each sync,
  write, rename, removal and start of a child in turn. After each, the job opened, no report was stale,
  and another `print` left nothing withheld and nothing on paper twice. Also syncs of 1.5 s each.
- A real terminal: Ctrl-C, Ctrl-Z and `bg`, a closed window, `nohup`, and Ctrl-C with `| tee`. 140 runs
  ended by `timeout`, and printers that needed 70 s to finish after SIGTERM. None left a piece uncertain.
- A journal flipped, split, zeroed and cut at each of its 1,394 bytes. Each gave the same totals or
  was refused.
- `mail`, `pull`, `scrap`, `settle` and `report` racing on one tray, and three `new`s on one folder.
- Jobs made by builds of 4a43e6c and 49efeb2, then mailed, scrapped and printed by this one.
- 40,000 households printed, also in one tray with `--window 100000`, and rendering begun on 600,000.
  Suspensions during rendering, 60 MB statements among small ones, and the largest value of each number.
- Repeated and extra CSV columns, paths that aren't UTF-8, a report that's a link, and README.md's demo.
- Not tried: real power cuts, other users, and a spool that's a mount point.

### Bug 3: a household that has already failed costs a full timeout, or 64 MiB, for each account
**Input.** A business with 60 accounts in one household, whose name makes the renderer hang or loop.
In an empty folder:

```sh
cat > render.sh <<'END'
read -r row; a=${row#*\"account\":\"}
case $row in *Acme*) exec "$@";; esac
printf '\f\f\fend %s 3\n' "${a%%\"*}"
END
{ echo account,name,household,address,zip; echo A1,Ann,H1,1 Elm St,02101
  seq 60 | sed 's/.*/B&,Acme,BIG,9 Oak St,02101/'; } | mailroom new job -
try() { /usr/bin/time -f '%e s, %M KB' mailroom print job --flat x --parcel x \
  --letter 'mailroom demo-printer paper' --jobs 16 "$@"; }
try --renderer 'sh render.sh sleep 999' --render-timeout 1s
try --renderer 'sh render.sh yes'
```

**Right answer.** BIG is withheld and H1 is printed, in seconds, and in about the memory that one
runaway renderer takes (70 MB). NOTES.md says that one failed statement holds back the household's
others, so the answer is known once B1 has failed. The reprint list names only B1.

**What it did.** The lists were right, but the first `print` took 60 s, and H1 waited for all of it.
At the default `--render-timeout`, that would be an hour with every printer idle. The second took
4 GB, and that grows by 64 MiB with each account, so a few hundred would be more than most machines have.

### For the owner to decide
- **Any command deletes whatever is at JOB/spool, without a word.** After `mkdir job/spool` and putting
  a file in it, even a refused `release` removed both. `new` checks for that name, but only at the
  start, and README.md doesn't say that it's reserved. A link there, as to a larger or an encrypted
  disk, is removed too, and the statements wait on the job's own disk.
- **Extra columns in the customer file are dropped, without a word.** Two rows of one household whose
  `address2` was `Apt 1` and `Apt 2` were accepted as one address, for one envelope. The renderer gets
  only the five columns, so it can't print the apartment. Should `new` refuse them, or pass them on?
- **A printer that's logged by `| tee log` can't confirm in its last 3 s.** SIGTERM goes to the whole
  pipeline, and ends `tee`. Bug 2's `late.sh`, with one `ready` and a tiny piece, confirmed H1 when run
  alone, and left it uncertain through `tee` or `cat`.
- **`--jobs` doesn't apply within a household.** 200 accounts at 0.1 s each took 22 s with `--jobs 16`.

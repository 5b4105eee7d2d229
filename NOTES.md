# Notes

## Open questions
None.

## Rules that must always hold
1. Each measuring period produces exactly one decision, whoever is killed, and whenever.
2. A period with too few jobs to fill the slots is never evidence about the limit, and a suspended
   waiter fills no slot.
3. Lowering the limit interrupts no chunk.
4. However long the queue is, nobody is admitted until there's room under the limit, and nobody jumps
   the queue.
5. A job that dies doesn't keep its slot, and a waiter that doesn't come holds one up for about 5
   seconds at most, whatever the length of a period.
6. The limit moves one slot at a time, within its bounds, and an experiment that made the disk
   clearly slower is never kept.
7. A copy is whole, or its destination is untouched.
8. The gate never begins a trial whose slots would all be taken by long chunks.
9. When `stage` exits with 0, every regular file in SOURCE has a whole, synced copy in DEST, however
   earlier runs were killed or lost power.
10. `stage` never changes SOURCE, and writes nowhere but in DEST and the gate.
11. `stage`'s jobs copy nothing without a slot, and jump no queue.
12. A `stage` that Ctrl-Z has stopped holds up no other job.
13. Suspending and resuming a `stage` changes nothing in its copies or its answer.

## Other rules
- A period has "too few jobs" if that was so for over 1% of its time, since a shell loop is away for a
  few milliseconds between two chunks.
- A limit above the number of jobs doesn't come down by itself, since no period is evidence then.
  `crowd set` lowers it.
- An experiment whose period isn't evidence is called off, and the limit goes back to where it was.
  That counts neither for the experiment nor against it.
- A period ends at the first report after its length is up. If it can still be evidence, it also
  waits until it has two chunks for each slot. And if a slot has been empty for over 1% of it, but for
  no more than 100ms, it waits to see whether the waiter comes. An idle gate decides nothing until the
  next report.
- A chunk only counts in the period that it both began and ended in. Its time runs from when its
  slot was set aside, and the wait for its job to come counts even if the chunk ends in a later period.
  Throughput is the limit times the chunks' bytes over their time.
- A period in which a job died or failed in its slot, or didn't come for it, shows as "job lost". It
  isn't evidence either. The same goes for one that ends with a slot that has been empty for over 1%
  of it, kept for a waiter that still hasn't come. FILLED counts that waiter, and "too few jobs" is
  shown first if that's true too.
- A period also shows as "job lost" if a suspended job has had a slot, or had one kept for it, for over
  1% of the period so far and over 100ms. A job says that it was suspended at its next turn, and each
  report looks in /proc for those that still are. That only sees `crowd`'s own processes being stopped
  by a signal, and not a frozen container or a machine that slept.
- A period with a long chunk is still evidence, even if that has stalled without being suspended. Its
  slot is taken to be as fast as the rest, so with one of two stalled, the throughput shows as double.
- Long chunks only rule out trials. `set`, and going back after an experiment, lower the limit even if
  they then fill it. history.jsonl has their number in each measured period's evidence.
- `set` ends the open period, and is that period's decision. It calls off any experiment.
- Jobs are served in order, and go to the back of the queue after each chunk. A waiter that doesn't
  come within 5 seconds of being called, as when it's suspended, has to queue again. That holds however
  many periods end meanwhile, and even if a lower limit takes the slot back.
- A long queue is about as quick as a short one, and takes at most 32 inotify instances. Each waiter
  behind the first 32 is woken through a named pipe in jobs/. If the gate's disk can't hold one, as on
  exFAT, they look every 250ms, and a long queue passes only about 150 chunks a second.
- A chunk has no time limit, so a job that's suspended in its slot keeps it, unless it's a `stage` that
  has stepped aside. A job that runs another through the same gate can wait forever.
- Ctrl-Z takes effect once the job has let go of the gate's lock. A press in the few microseconds as
  it does so is lost, and has to be repeated. SIGSTOP and a frozen container can't be put off, so if
  they catch a job with the lock, everyone waits until it's resumed, with a warning after a minute.
- The first waiter notices a dead job within half a second. If it's dead or suspended itself, any
  other waiter does within about 2 seconds.
- A decision survives a power cut. The open period's reports may not, and it then begins again.
- If floor.json is lost or damaged under live jobs, every turn fails until they've gone. If the
  history's last line is damaged, other than by a crash, the gate is refused until that's mended.
- A gate that an earlier `crowd` made opens as it is. But a `crowd` that doesn't count long chunks
  can't read the lines that this one adds, so all of a gate's users have to upgrade together.
- A gate is for one machine. Users who share one all need to be able to write its files, as with a
  common group and umask 002.
- `copy` takes regular files, syncs each chunk, and stops at the first failure, such as a source that
  changes. A new file gets the source's permissions less the umask, and an existing one keeps its own.
- `run`'s own options go before the command. One that has options or a `--` of its own is refused
  unless `--` comes before it.
- `run` exits with its command's code, or 128 plus its signal. It exits with 125 if the gate failed,
  126 if the command can't be run and 127 if it's missing. Otherwise a failure is 1, and a wrong
  command line is 2.
- At a signal, `run` gives its command SIGTERM and 10 seconds. If `run` is killed, so is its command,
  and the slot stays taken until the processes that the command started have ended. That needs a spare
  descriptor, which it goes without if it was given a device or a folder before the first free one.
- If finished work can't be reported, `run` and `copy` only warn, so that nobody does it again.
  `stage` stops with 1, since running it again repeats no work.
- `--size-of` follows a link that it names, and counts a file in a folder once for each name, hidden
  or not. If any folder or regular file in it can't be opened, `run` warns and reports no size, and the
  period shows as "job lost". The job keeps its slot while it measures.
- In a size, K, M and G are powers of 1,024.
- `stage` looks through all of SOURCE, makes the folders and removes old partial files before it
  queues. A file that appears later is left for the next run, and one that has gone has failed. One
  that changes before its first chunk is copied as it is then.
- Files are shared out in chunks before any job queues, so a tree that fits in one chunk is one job.
  A chunk has at most 256 files. If the hard limit on open files is too low for that, it has fewer,
  and there may be fewer jobs.
- A chunk of more than 8 files is synced by syncing DEST's whole file system, so it also waits for
  what others have written there. If that fails, all of its files have failed.
- Before it answers, `stage` syncs DEST's folders and unchanged files, without a slot, since whoever
  wrote them may not have. If that fails, it stops with 1.
- A run that's refused or stopped prints no answer. A DEST that's a link to nothing is refused.
- `stage` replaces a read-only file too, which keeps its permissions.
- The gate may be inside DEST. A file or folder whose place is the gate's history.jsonl, floor.json
  or jobs has failed.
- A partial file is told by its name, `.crowd-HEX.partial` or `copy`'s `.NAME.HEX.saving~`. If SOURCE
  has that name too, it's an ordinary file. One that can't be removed gets a warning, and is no failure.
- If DEST's disk keeps coarser times than SOURCE's, as exFAT does, files whose times it rounds are
  never unchanged.
- At Ctrl-Z, `stage` steps aside, and then stops itself with SIGSTOP, so a shell may say "Stopped
  (signal)". It ignores Ctrl-Z in a session's first process group, as under `ssh -t`, where no shell
  could resume it.
- A chunk that Ctrl-Z cuts short is synced and reported like any other, with the bytes that it moved.
  The time that a slot was kept for a job that steps aside counts as a hand-over. After `fg` or `bg`,
  the jobs join the back of the queue.
- Stepping aside takes the gate's lock. So if SIGSTOP has caught another job with it, `stage` doesn't
  stop until that's resumed, though Ctrl-C still ends it.
- A SIGCONT that comes while `stage` is still stepping aside calls off the stop. Like any SIGCONT to a
  job in its slot, it can't be told from the end of a SIGSTOP, so the period may show as "job lost".
  If several of each come while the thread that reads them is held up, their order can be mistaken.
- `stage` takes a folder that's mounted in two places for two folders, so it doesn't see an overlap
  that's made by a bind mount.
- A file or folder whose path below SOURCE is longer than about 4,000 bytes has failed.

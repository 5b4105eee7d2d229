# Reviews

## 2027-01-09, at f83a617
Two bugs, both in Ctrl-Z on `stage`. Each was seen in the built program, in an interactive bash on a
terminal. Neither harms a copy.

### Bug 1: Ctrl-Z stops `stage` where no shell can resume it, and the terminal hangs
**Input.** Start a second shell, capture `stage`'s answer, and press Ctrl-Z while it's copying:

    crowd init g; mkdir one; truncate -s 12G one/1
    bash
    answer=$(crowd stage g one --to d)

**Right answer.** It ignores Ctrl-Z and finishes. README.md and the ticket say that it "ignores Ctrl-Z
where no shell could resume it", and bash can't resume a `$(…)`. In the same place `copy`, `run` and
`sleep` all carry on, and so does `stage` in the terminal's first shell.

**What it did.** It stopped, and no prompt came back. `fg`, Ctrl-C and Ctrl-\ did nothing. It took a
`kill -CONT` from outside the terminal to get the shell back.

It also stops in these two places:
- In a script that begins with `trap '' TSTP`. The script waits for it, and the terminal hangs again.
- At `kill -TSTP`, after `(crowd stage … &)` has left it with no shell. A `run` there carries on.

### Bug 2: in a script, Ctrl-Z and a quick `bg`, `fg` or `kill %1` make the period "job lost"
**Input.** Run `sh w.sh` with the script below, and press Ctrl-Z after 1.5 seconds. The shell says
"Stopped" at once, while `stage` is still syncing. Type `bg` before that sync is over.

    crowd init g --min 2 --max 2 --period 1s; mkdir big; truncate -s 3G big/{1..4}
    printf 'crowd stage g big --to d --chunk 1G\necho done\n' > w.sh

**Right answer.** No period is lost, as when the same command is typed at the prompt. README.md and the
ticket say that stepping aside doesn't make a period "job lost".

**What it did.** With `bg` after 0.1 s, the history had `2.1s  99%  3  job lost`. With one 12G file,
`--chunk 4G` and 0.2 s, floor.json had `"is_disturbed":true` in 8 tries of 8, among `bg`, `fg` and
`kill %1`. With the default options, 8K files, a `dd` writing beside it and 0.5 s, it did in 2 of 3.
The cost is one period's evidence, and any experiment that the period ran.

NOTES.md allows this for a SIGCONT that comes before the stop. It's listed since that's an ordinary
`bg` or `fg` whenever `stage` is in a script, and README.md makes no exception.

### For the owner to decide
README.md or NOTES.md names each of these gaps, or one like it. Each was seen, and could hurt a user.
1. **A file that's written through `mmap` can get a torn copy, with exit 0.** Map a 1G file, and write
   `a` to its first and last bytes. Start `stage`, and 0.2 s later write `b` to both. The file's time
   doesn't move, so the copy begins with `a` and ends with `b`, and the answer is `copied 1 … failed 0`.
   After the writer has flushed and closed it, the next `stage` says `unchanged 1`, so the copy stays
   wrong. `copy` tears it too. README.md warns of an edit that keeps both size and time, but also says
   that a file which changes while it's copied has failed. Should it warn of mapped files?
2. **Different files with the same size and time count as unchanged.** Stage v1 and then v2 into one
   DEST, where each has a 2-byte `f` dated 1970, as from an archive with fixed times. DEST keeps v1's
   contents, with exit 0.
3. **A pipeline of `run`s can wait forever.** `crowd run … head -c 10M /dev/zero | crowd run … wc -c`
   hung with one slot. Two of them hung a new gate's two slots, when both writers got in first. Only
   NOTES.md warns, and only of a job that runs another. The learner may choose one slot by itself.
4. **Ctrl-Z on `copy` keeps its slot.** With one slot, a `run` was still waiting when I ended it 8 s later.
5. **A trial of one fewer can stop all other work.** A 10 s `run` began late in a period, the gate tried
   one slot, and five short jobs waited about 9 s for it. A chunk of an hour would hold them as long.
6. **A stalled chunk doubles the throughput.** With one of two slots asleep, the history showed 19.1 MiB/s
   as evidence, where the jobs moved about 10.
7. **Commands that fail stop the learning.** With one `run … false` every half second among six healthy
   loops, every period of 1 s was "job lost".
8. **A limit above the number of jobs never comes down.** Four copies under a limit of 8 got only "too
   few jobs", so the gate held none of them back.

### Tried, with no bug found
- About 100 random trees, with one to three `stage`s at a gate, 1 to 256 jobs and sizes at a chunk's
  edges, through about 4,000 Ctrl-Zs. Every copy and answer was right, `status` never counted a stopped
  `stage`, and no period was lost.
- While `stage` was suspended: cutting, replacing and removing a source, moving and removing DEST,
  removing a partial file, and putting a link in a copy's place.
- Names that aren't text, are 255 bytes long or look like partial files. Times from 1901 to 2445.
  Unreadable and read-only files and folders. DEST inside SOURCE, and a busy gate as DEST.
- 100,000 files, 20,000 folders, 50,000 links and a tree 1,900 deep. Each took under 7 s, and at most
  1.7 times as long as `cp -a` and a sync.
- Twelve `copy`s of one name at once, and a link in its place. A history that's cut short or empty, an
  empty floor.json, reports of 2^56 bytes, and turns slowed to 5 s. `nohup`, and closed or full output.

Not tried: a second user, a full disk, a power cut, and any file system but ext4 and tmpfs.

## 2027-01-09, second review, at 973ee15
Six more bugs, each seen in the built program. None harms a copy. This review looked at a disk that's
really crowded, at `run` and `copy`, at other ways of being stopped, and at failing system calls. The
code hasn't changed since the review above, so its two bugs are still open.

### Bug 3: on a crowded disk the gate stops learning, and keeps `status` and `set` waiting
**Input.** The gate is on the disk that it guards, here ext4 on a virtual disk that moves 250 to
900 MiB/s. Nothing else runs, and no job is killed or suspended. This writes 32G.

    mkdir s; truncate -s 512M s/{1..64}
    crowd init g --limit 16
    crowd stage g s --to d; crowd history g

**Right answer.** With 32 healthy jobs for 16 slots, the periods are evidence, and the gate runs
experiments. Finding its way down from too many slots is what SPEC.md has it for. With the gate on
tmpfs and all else the same, 5 periods of 5 were evidence.

**What it did.** It copied everything, and learned nothing:

    1  16  10.4s   96%   91  too few jobs  stay at 16
    2  16  10.2s  100%   42      job lost  stay at 16
    3  16  10.6s  100%   34      job lost  stay at 16
    4  16  10.6s  100%  126      job lost  stay at 16
    5  16  10.7s   98%   80  too few jobs  stay at 16

- In five runs at 12 or 16 slots, one of them with 32 `copy`s instead, 1 period in 23 was evidence. Its
  experiment was called off. At 8 slots 4 in 6 were, and at 2 or 4 slots all were.
- At 16 slots, `crowd status` took 11 to 41 s, and `crowd set g --limit 2` took 12 and 25 s. At 2 slots
  `status` took half a second at most.
- With `--limit 32`, the default 32 jobs showed FILLED 0% in every period.
- With 256 slots, `--jobs 256` and `--chunk 64K`, a lone `stage` printed "still waiting for the lock on
  g: is a job suspended?" dozens of times.

NOTES.md makes a period "job lost" if a job "didn't come for" its slot, but these jobs were all awake.
README.md doesn't say to keep the gate off the busy disk.

### Bug 4: Ctrl-Z on `stage … 2>&1 | less` hangs the terminal, and keeps every slot
**Input.** A user who can't read a dataset pages through the failures. (I was root, and dropped the
right to read them with `setpriv --bounding-set=-dac_override,-dac_read_search`.)

    crowd init g; mkdir many
    for i in $(seq 5000); do echo x > many/sample-image-$i.jpg; done; chmod 000 many/*
    crowd stage g many --to d 2>&1 | less

Press Ctrl-Z at the first page.

**Right answer.** `stage` gives up its slots and stops within about a second, as the ticket and
README.md say, and the prompt comes back.

**What it did.** In 4 tries of 4, `less` stopped and `stage` didn't, so no prompt came. `status` showed
it in both slots, and a `run` was still waiting when I ended it 20 s later. `fg` and one Ctrl-C did
nothing. A second Ctrl-C killed `stage`. It holds the slots before Ctrl-Z too, for as long as the page
is being read.

### Bug 5: a password prompt in a background job freezes the whole gate
**Input.** In an interactive bash:

    crowd init g --limit 16; mkdir z; for i in $(seq 8); do echo x > z/$i; done
    seq 8 | xargs -P 8 -I @ crowd run g --bytes 1 -- openssl enc -aes-256-cbc -pbkdf2 -in z/@ -out z/@.enc &

The command asks for a password, so the shell says "Stopped". Now run `crowd status g`.

**Right answer.** The stopped jobs keep their own slots, and the other eight or more stay usable, as
after Ctrl-Z (20 tries of 20). NOTES.md only lets SIGSTOP and a frozen container stop everyone.

**What it did.** `status` hung in 15 tries of 20. So it did with `head -1 /dev/tty` as the command,
where `history` and `set` hung too, and a `run` was still waiting after 65 s with 14 slots free. With
the default two slots it was 5 tries of 20. `kill %1` frees the gate.

### Bug 6: a gate destroys files that were in its folder before `init`
**Input.**

    mkdir -p data/jobs; echo mine > data/floor.json; echo mine > data/jobs/42.ticket
    crowd init data; crowd run data --bytes 1 true

**Right answer.** `init` refuses the folder, or the files survive. `init` takes any folder, and a gate
may be DEST itself, so it can share one with a user's data.

**What it did.** Both commands exited with 0 and printed nothing. floor.json was overwritten, and
42.ticket was deleted. That's lost data, though it takes one of those names.

### Bug 7: a killed `run` gives up its slot while a Python script's child is still at work
**Input.**

    crowd init g --max 1
    crowd run g --bytes 1 -- python3 -c 'import subprocess; subprocess.run(["sleep", "4"])' &
    sleep 1; kill -9 $!; time crowd run g --bytes 1 true

**Right answer.** About 3 s, as with `sh -c 'sleep 4; true'`. NOTES.md says that "the slot stays taken
until the processes that the command started have ended", and its one exception doesn't apply.

**What it did.** The second job got in after 0.5 s, so two were at work under a limit of one.

### Bug 8: copying a name again doesn't remove all of its partial files
**Input.** Start two of `crowd copy g f --to d --chunk 4K` on a 1G file, and `kill -9` both after half a
second. Then copy a file named `f` into d, to its end.

**Right answer.** d has only `f`. README.md says that a partial file stays "until that name is copied
again".

**What it did.** `.f.HEX-2.saving~` stayed, through that copy and later ones. `stage` does remove it.

### For the owner to decide
These go on from the eight above. NOTES.md names each gap, and each was seen.

9. **SIGSTOP on a busy `stage` often stops the whole gate.** With `--chunk 4K`, `status` hung after 7
   stops of 20, until `stage` was resumed.
10. **`run` with `3< /dev/null` loses its slot at a kill,** as in bug 7, even for a shell's child.
11. **A full disk that only shows at a sync doesn't stop `stage` at once.** With ENOSPC or EDQUOT
    injected into the sync of a chunk of small files, each was named with "the system reported an
    error", and the run went on to its answer and exit 1. README.md says "at once if the disk is full".

### Tried, with no bug found
- About 3,000 runs of `stage`, `copy`, `run` and `set` under strace, with EIO, ENOSPC, EDQUOT or SIGKILL
  injected at each file call in turn. There was no wrong copy, false exit 0, panic or hang, and no
  period was skipped or repeated. A failed stat or close can leave a partial file, which the next run
  removes.
- What `run` hands its command: arguments and variables that aren't text, exported functions, limits,
  pipes, files and folders as extra descriptors, `<(…)`, closed streams, and the terminal.
- `--size-of` on a pipe, a device, a missing file and 150,000 files. Sizes and periods at their bounds.
- `stage` with 20 to 4,096 descriptors, one CPU, `ulimit -f` and `ulimit -v`. DEST spelled with `.`, `..`
  and spare slashes. Replacing a set-id file, and one with another owner or with attributes.
- `copy` of names that aren't text, have a newline or are 255 bytes long.
- 150,000 files of 100K at a new gate, where every period was evidence.

Still not tried: a second user, a disk that's really full, a power cut, and other file systems.

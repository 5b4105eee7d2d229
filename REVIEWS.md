# Reviews

## 2027-01-09, at f83a617
Two bugs, both in Ctrl-Z on `stage`. Each was seen in the built program, in an interactive bash on a
terminal. Neither harms a copy.

### Bug 1: Ctrl-Z stops `stage` where no shell can resume it, and the terminal hangs
**Input.** Start a second shell, capture `stage`'s answer, and press Ctrl-Z while it's copying:

    crowd init g; mkdir one; truncate -s 12G one/1
    bash
    answer=$(crowd stage g one --to d)

**Right answer.** It ignores Ctrl-Z and finishes. README.md and the ticket say that it "ignores Ctrl-Z
where no shell could resume it", and bash can't resume a `$(…)`. In the same place `copy`, `run` and
`sleep` all carry on, and so does `stage` in the terminal's first shell.

**What it did.** It stopped, and no prompt came back. `fg`, Ctrl-C and Ctrl-\ did nothing. It took a
`kill -CONT` from outside the terminal to get the shell back.

It also stops in these two places:
- In a script that begins with `trap '' TSTP`. The script waits for it, and the terminal hangs again.
- At `kill -TSTP`, after `(crowd stage … &)` has left it with no shell. A `run` there carries on.

### Bug 2: in a script, Ctrl-Z and a quick `bg`, `fg` or `kill %1` make the period "job lost"
**Input.** Run `sh w.sh` with the script below, and press Ctrl-Z after 1.5 seconds. The shell says
"Stopped" at once, while `stage` is still syncing. Type `bg` before that sync is over.

    crowd init g --min 2 --max 2 --period 1s; mkdir big; truncate -s 3G big/{1..4}
    printf 'crowd stage g big --to d --chunk 1G\necho done\n' > w.sh

**Right answer.** No period is lost, as when the same command is typed at the prompt. README.md and the
ticket say that stepping aside doesn't make a period "job lost".

**What it did.** With `bg` after 0.1 s, the history had `2.1s  99%  3  job lost`. With one 12G file,
`--chunk 4G` and 0.2 s, floor.json had `"is_disturbed":true` in 8 tries of 8, among `bg`, `fg` and
`kill %1`. With the default options, 8K files, a `dd` writing beside it and 0.5 s, it did in 2 of 3.
The cost is one period's evidence, and any experiment that the period ran.

NOTES.md allows this for a SIGCONT that comes before the stop. It's listed since that's an ordinary
`bg` or `fg` whenever `stage` is in a script, and README.md makes no exception.

### For the owner to decide
README.md or NOTES.md names each of these gaps, or one like it. Each was seen, and could hurt a user.
1. **A file that's written through `mmap` can get a torn copy, with exit 0.** Map a 1G file, and write
   `a` to its first and last bytes. Start `stage`, and 0.2 s later write `b` to both. The file's time
   doesn't move, so the copy begins with `a` and ends with `b`, and the answer is `copied 1 … failed 0`.
   After the writer has flushed and closed it, the next `stage` says `unchanged 1`, so the copy stays
   wrong. `copy` tears it too. README.md warns of an edit that keeps both size and time, but also says
   that a file which changes while it's copied has failed. Should it warn of mapped files?
2. **Different files with the same size and time count as unchanged.** Stage v1 and then v2 into one
   DEST, where each has a 2-byte `f` dated 1970, as from an archive with fixed times. DEST keeps v1's
   contents, with exit 0.
3. **A pipeline of `run`s can wait forever.** `crowd run … head -c 10M /dev/zero | crowd run … wc -c`
   hung with one slot. Two of them hung a new gate's two slots, when both writers got in first. Only
   NOTES.md warns, and only of a job that runs another. The learner may choose one slot by itself.
4. **Ctrl-Z on `copy` keeps its slot.** With one slot, a `run` was still waiting when I ended it 8 s later.
5. **A trial of one fewer can stop all other work.** A 10 s `run` began late in a period, the gate tried
   one slot, and five short jobs waited about 9 s for it. A chunk of an hour would hold them as long.
6. **A stalled chunk doubles the throughput.** With one of two slots asleep, the history showed 19.1 MiB/s
   as evidence, where the jobs moved about 10.
7. **Commands that fail stop the learning.** With one `run … false` every half second among six healthy
   loops, every period of 1 s was "job lost".
8. **A limit above the number of jobs never comes down.** Four copies under a limit of 8 got only "too
   few jobs", so the gate held none of them back.

### Tried, with no bug found
- About 100 random trees, with one to three `stage`s at a gate, 1 to 256 jobs and sizes at a chunk's
  edges, through about 4,000 Ctrl-Zs. Every copy and answer was right, `status` never counted a stopped
  `stage`, and no period was lost.
- While `stage` was suspended: cutting, replacing and removing a source, moving and removing DEST,
  removing a partial file, and putting a link in a copy's place.
- Names that aren't text, are 255 bytes long or look like partial files. Times from 1901 to 2445.
  Unreadable and read-only files and folders. DEST inside SOURCE, and a busy gate as DEST.
- 100,000 files, 20,000 folders, 50,000 links and a tree 1,900 deep. Each took under 7 s, and at most
  1.7 times as long as `cp -a` and a sync.
- Twelve `copy`s of one name at once, and a link in its place. A history that's cut short or empty, an
  empty floor.json, reports of 2^56 bytes, and turns slowed to 5 s. `nohup`, and closed or full output.

Not tried: a second user, a full disk, a power cut, and any file system but ext4 and tmpfs.

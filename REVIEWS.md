# Reviews

## 2027-01-07, after `--idle`
One bug, of speed. No wrong count, lost event or panic was seen.

### What was tried
- 4,000 drawn runs that mix pace, `--idle`, autoscaling, chaos, loss, long delays and times near
  4e18. All ended, and their results, late events and cost matched a separate model.
- 400 autoscaled runs under chaos, whose 2,065 resizes were checked against the rule.
- The 22 given cases, README.md's first two examples, and the edges and wrong forms of the options.
- Odd input: none at all, CRLF, byte order marks, control characters, a 50 MB name, a folder, a
  closed input and a full output.
- A million events, ten million ticks, 1,000 workers and `--chaos 100000`.

### Bug: a long paced run takes minutes with only tens of thousands of open windows
This counts 30,000 customers over one quarter, in 77,760 events:

    awk 'BEGIN { for (i = 0; i < 77760; i++) print "web", "c" (i % 30000), i * 100 }' > tmp/quarter
    tmp/main run tmp/quarter -q --pace 1 --window 7776000

- **Right:** some seconds. README.md gives about 10 for ten million ticks, and this has 7.8 million.
  README.md and NOTES.md excuse only "hundreds of thousands" of open windows, and this never has
  more than 30,000. With the default window it takes 4 s.
- **Seen:** 123 s, with the right number of results and events.

A quiet source does the same with the default window. This has at most 100,002 open windows, and
took 402 s, against 9 s with `--idle 30`:

    awk 'BEGIN { print "till a 0"; for (t = 0; t < 10000000; t += 100) print "web", "c" (t % 7), t
      print "till a 10000000" }' | tmp/main run -q --pace 1

With `--checkpoint-every 3600` the two take 5 s and 11 s, but that changes the backlog and the wait
that a paced run is there to measure.

### For the owner to decide
These follow README.md or NOTES.md, or aren't covered by them, and could still hurt a user.
1. **A source whose name starts with `#` is dropped without a word.** The lines `#1 ada 5`,
   `#2 ada 6` and `web ada 7` give `ada 0..60 1`, "0 late" and exit 0.
2. **One wrong time makes a source's later events late.** `web ada 5`, `web ada 5000`, `web ada 6`
   and `web bo 70` lose the last two. The only sign is "2 late".
3. **Joining files that start with a byte order mark makes a second source.** Only the first mark is
   dropped, and the next is invisible, so the timeline seems to list `web` twice. With `web ada T`
   every 10 from 0 to 1,990, split at 1,000, the extra source holds back a paced run's results until
   tick 1,000. It can also have a late event counted. A zero-width space hides in a name likewise,
   though NOTES.md says that no two names are printed alike.
4. **`--idle` does little for a source that's backed up** (NOTES.md's open question). With 20,000
   events from a till at time 0, and its next at 6,000, `--pace 1 --idle 5` leaves a wait of 4,949
   ticks, against 5,951 without. Following the clock there would lose counts, so this looks right.
5. **`--idle` with tiny windows is slow over a very bad network.** On `a x 0` and `a x 10000000`,
   `--pace 1 --window 1 --max-delay 1000 --loss 90` takes 3 s. With `--idle 1` it takes about 80 s,
   and with `--loss 95` too, 278 s and 510 MB. README.md doesn't warn of that.
6. **A crash that never happened still exits with 0.** `--crash 100000=worker-0` on a short run is
   reported in the summary, but a script that reads only the exit code takes it for a recovery.

## 2027-01-07, a second look
One more bug, also of speed. No wrong count or panic was seen. The code hasn't changed since the
review above, so its bug is still open.

### What was tried
- 3,000 drawn runs, with up to 20 sources and with crashes and resizes bunched within a node's
  downtime. Each timeline agreed with itself and with its summary: who can crash, the offsets and
  shares of each rewind, the results published, and the backlog and the wait, worked out separately.
- Without `--idle`, those runs print just what the build before `--idle` prints, and two long runs
  are as fast. Moving the times up to 3e18, or scaling them, changes no timeline or figure.
- Files that are cut short, linked, piped in slowly, or replaced or emptied while being read, and
  the program's results piped into itself. A file that's emptied meanwhile is refused.
- Odd forms of times, comments, names, `--resize` and `--crash`.
- 20 million events (11 s, 400 MB), a million customers, and large inputs with many workers, dozens
  of sources, a bad network, or the least and the greatest `--checkpoint-every`.

### Bug: a long paced run takes minutes with only dozens of sources
This replays one quarter from 50 tills, in 77,760 events, with few windows open at a time:

    awk 'BEGIN { for (i = 0; i < 77760; i++) print "till-" (i % 50), "c" (i % 7), i * 100 }' > tmp/tills
    tmp/main run tmp/tills -q --pace 1

- **Right:** some seconds. README.md gives about 10 for ten million ticks with a few workers, and
  this has 7.8 million ticks and 2 workers. It also gives 10 for 300,000 events from 300 sources,
  which is 23 times as many events times sources. NOTES.md excuses only "hundreds" of sources.
- **Seen:** 136 s with nothing else running, and the right number of results and events. The same
  events take about 10 s from 3 tills, and 0.5 s without `--pace`. With `--workers 8` they took 280 s.

Unlike the bug above, it stays with `--checkpoint-every 3600`, which takes 110 s.

### For the owner to decide
1. **Autoscaling can cancel `--idle`, and bring back the whole night's wait.** The ticket has each
   rewind begin a source's count afresh, and each resize is a rewind. So while resizes come less than
   `--idle`'s ticks apart, no source is ever quiet. Here the web has a rush every ten minutes:

       awk 'BEGIN { for (t = 0; t < 36000; t++) { for (i = t % 600 < 60 ? 6 : 1; i; i--)
         print "web", "c" (n++ % 7), t; if (t >= 28800) print "till", "c0", t } }' > tmp/rush
       tmp/main run tmp/rush -q --pace 1 --autoscale 1..8 --idle 600

   It gives a wait of "at most 28,757 ticks (564 undisturbed)", and the first figure is just what it
   is without `--idle`. That follows the ticket, but it reads as if autoscaling couldn't keep up, and
   README.md doesn't warn of it. With `--idle 300` the wait is 575.
2. **Many workers are slow even without a pace.** README.md warns of them only under "A slow pace",
   with 10 s for each 100,000 ticks. This has 41,694 ticks, and takes 60 to 90 s, against 1.6 s with
   2 workers. It sends 65 million packets, so a warning may be all that's wanted.

       awk 'BEGIN { for (i = 0; i < 1000000; i++) print "s" (i % 3), "c" (i % 5000), i * 30 }' |
         tmp/main run -q --workers 1000

3. **A file that's cut inside its last time is taken as whole.** A last line needs no line end. If
   `web ada 1700000000` is followed by `web ada 17000`, cut from the same time, that event is "1 late".
   If the cut line is another source's first, it's published as `ada 16980..17040 1`.
4. **Two odd files are misread without a word, and exit with 0.** One whose lines end in a lone CR,
   and which begins with a comment, is all one comment: `# c\ra b 5\ra b 6\r` gives "0 results". And
   where joined files leave a byte order mark before the comment `# batch 2`, that's counted as an
   event, and `batch 0..60 1` is published.
5. **One name in two Unicode forms is two customers.** `caf\xc3\xa9` and
   `cafe\xcc\x81` give two lines of `café 0..60 1`, though NOTES.md says that no two names are
   printed alike.

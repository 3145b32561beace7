# Reviews

## 2027-01-07, after `--idle`
One bug, of speed. No wrong count, lost event or panic was seen.

### What was tried
- 4,000 drawn runs that mix pace, `--idle`, autoscaling, chaos, loss, long delays and times near
  4e18. All ended, and their results, late events and cost matched a separate model.
- 400 autoscaled runs under chaos, whose 2,065 resizes were checked against the rule.
- The 22 given cases, README.md's first two examples, and the edges and wrong forms of the options.
- Odd input: none at all, CRLF, byte order marks, control characters, a 50 MB name, a folder, a
  closed input and a full output.
- A million events, ten million ticks, 1,000 workers and `--chaos 100000`.

### Bug: a long paced run takes minutes with only tens of thousands of open windows
This counts 30,000 customers over one quarter, in 77,760 events:

    awk 'BEGIN { for (i = 0; i < 77760; i++) print "web", "c" (i % 30000), i * 100 }' > tmp/quarter
    tmp/main run tmp/quarter -q --pace 1 --window 7776000

- **Right:** some seconds. README.md gives about 10 for ten million ticks, and this has 7.8 million.
  README.md and NOTES.md excuse only "hundreds of thousands" of open windows, and this never has
  more than 30,000. With the default window it takes 4 s.
- **Seen:** 123 s, with the right number of results and events.

A quiet source does the same with the default window. This has at most 100,002 open windows, and
took 402 s, against 9 s with `--idle 30`:

    awk 'BEGIN { print "till a 0"; for (t = 0; t < 10000000; t += 100) print "web", "c" (t % 7), t
      print "till a 10000000" }' | tmp/main run -q --pace 1

With `--checkpoint-every 3600` the two take 5 s and 11 s, but that changes the backlog and the wait
that a paced run is there to measure.

### For the owner to decide
These follow README.md or NOTES.md, or aren't covered by them, and could still hurt a user.
1. **A source whose name starts with `#` is dropped without a word.** The lines `#1 ada 5`,
   `#2 ada 6` and `web ada 7` give `ada 0..60 1`, "0 late" and exit 0.
2. **One wrong time makes a source's later events late.** `web ada 5`, `web ada 5000`, `web ada 6`
   and `web bo 70` lose the last two. The only sign is "2 late".
3. **Joining files that start with a byte order mark makes a second source.** Only the first mark is
   dropped, and the next is invisible, so the timeline seems to list `web` twice. With `web ada T`
   every 10 from 0 to 1,990, split at 1,000, the extra source holds back a paced run's results until
   tick 1,000. It can also have a late event counted. A zero-width space hides in a name likewise,
   though NOTES.md says that no two names are printed alike.
4. **`--idle` does little for a source that's backed up** (NOTES.md's open question). With 20,000
   events from a till at time 0, and its next at 6,000, `--pace 1 --idle 5` leaves a wait of 4,949
   ticks, against 5,951 without. Following the clock there would lose counts, so this looks right.
5. **`--idle` with tiny windows is slow over a very bad network.** On `a x 0` and `a x 10000000`,
   `--pace 1 --window 1 --max-delay 1000 --loss 90` takes 3 s. With `--idle 1` it takes about 80 s,
   and with `--loss 95` too, 278 s and 510 MB. README.md doesn't warn of that.
6. **A crash that never happened still exits with 0.** `--crash 100000=worker-0` on a short run is
   reported in the summary, but a script that reads only the exit code takes it for a recovery.

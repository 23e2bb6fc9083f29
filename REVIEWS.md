# Reviews

## 2027-01-08, of commit 3217949

One very small bug, and nothing that loses an edit, panics or gives a tap a wrong figure by the
program's own rules. Every example starts on a new plan, with the sample table.

### What was tried, on the built server
- About 135,000 random edits in 1,300 plans, 19,000 of them merges, against a separate model of
  loops, stretches, dry taps, pressures, real flows and the costliest pipe. Points often shared a
  spot. No ordinary plan was `unsettled`, apart from tanks with no pipe between them.
- Full plans as a chain, a tree and one long pipe, with up to hundreds of tanks. The slowest edit
  that was timed took 0.05 s, or 0.34 s with a table of 300 rows. Also 10,000 small plans, but not
  10,000 full ones.
- Eight phones that branch and merge at once, with the server killed meanwhile. A stranger, a second
  server on the same data, a line that's cut off, and a bad line in the middle of a burst.
- Odd numbers, names, tokens and tables, and data files that are cut short, changed or missing.

### Bugs
1. **`costliest` is missing while water flows, if the loss is tiny.** It takes a trickle in a short,
   wide pipe, so it's unlikely to hurt anyone.
   - Input: `tank roof 12`, `tap t 0 0.1 1`, `junction j 12`, `pipe m 50mm 0.05 roof t`,
     `pipe a 20mm 5 roof j`.
   - Right answer: `costliest m loss=0.00`. README.md has the row "if any water flows", and `m` is
     the only pipe that loses anything.
   - What it did: there's no `costliest` row. If the idle pipe is named `z` and not `a`, there is.

### For the owner to decide
These follow README.md or NOTES.md, or neither rules them out, but they could hurt a user.

1. **Under `real`, a siphon that can't work still delivers, and takes other taps' water.**
   `flows real`, `tank a 40`, `junction e 39`, `tap t 0 12 1`, `pipe p 16mm 40 a e`,
   `pipe q 25mm 39 e t`, `tap u 35 6 1`, `connect u p 10` gives `siphon:t e pressure=-13.33`, where
   README.md says that it doesn't work at all. Yet `t` is `ok 23.12` and gives all 12. That leaves
   `u` at `weak 0.21`, giving 2.727 of its 6, with no warning of its own. The same goes for an open
   tap that would let in air: with `flows real`, `tank a 12`, `tap up 11.9 6 1`, `tap t 0 12 1`,
   `pipe p 20mm 10 a up`, `pipe q 25mm 12 up t`, `t` is `ok 9.22`, with a `siphon` row.
2. **A tank can be shown feeding a point that's above its water.** `tank low 10`,
   `junction ridge 15`, `tap t 0 12 1`, `pipe a 25mm 6 low ridge`, `pipe b 25mm 16 ridge t` leaves
   `t` dry. After `tank high 16`, `pipe c 16mm 100 high ridge`, it's `ok 8.80` with a `siphon` row,
   and `low` gives 7.138 of the 12, over the ridge. The siphon ticket asked for such an answer, but
   NOTES.md says that water stops at a point above the last tank on its way.
3. **A length that can't be right gets no warning.** `tank a 12`, `tap t 0 6 1`,
   `pipe p 20mm 1.2 a t` drops 12 m in 1.2 m of pipe, and is `ok 11.93`. A slip like that makes a
   tap look better than it is, and the parts list short.
4. **A merge can put two tanks at one spot.** `flows real`, `tank a 12`, `tap t 0 6 1`,
   `pipe r 25mm 12 a t`, `branch top 11 r 0`, `tank b 11`, `merge b top` is accepted. Only
   `supply:b` is `unsettled`. `supply:a flow=258774.585` and the tap's rows have no mark.
5. **Connecting a tap where a pipe ends at a junction lists a tee that isn't needed.** `tank a 12`,
   `junction g 0`, `pipe r 25mm 12 a g`, `tap t 0 6 1`, `connect t r 12` gives `parts:tee count=1`.
   `merge t g` takes it away.
6. **Characters that can't be seen.** A zero-width space counts in a name, so `house` with one
   after it opens another plan, which is empty. An empty line, or a right-to-left mark before a
   command's word, cuts a member off.
7. **A data file that's cut short loses confirmed edits, and only the log says so.** With the later
   half of what was written to `state.1` gone, the server started, and a plan was at version 7 and
   not 20. That's the store library's way, so keep backups.

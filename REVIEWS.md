# Reviews

## 2027-01-08, of commit 3217949

One very small bug, and nothing that loses an edit, panics or gives a tap a wrong figure by the
program's own rules. Every example starts on a new plan, with the sample table.

### What was tried, on the built server
- About 135,000 random edits in 1,300 plans, 19,000 of them merges, against a separate model of
  loops, stretches, dry taps, pressures, real flows and the costliest pipe. Points often shared a
  spot. No ordinary plan was `unsettled`, apart from tanks with no pipe between them.
- Full plans as a chain, a tree and one long pipe, with up to hundreds of tanks. The slowest edit
  that was timed took 0.05 s, or 0.34 s with a table of 300 rows. Also 10,000 small plans, but not
  10,000 full ones.
- Eight phones that branch and merge at once, with the server killed meanwhile. A stranger, a second
  server on the same data, a line that's cut off, and a bad line in the middle of a burst.
- Odd numbers, names, tokens and tables, and data files that are cut short, changed or missing.

### Bugs
1. **`costliest` is missing while water flows, if the loss is tiny.** It takes a trickle in a short,
   wide pipe, so it's unlikely to hurt anyone.
   - Input: `tank roof 12`, `tap t 0 0.1 1`, `junction j 12`, `pipe m 50mm 0.05 roof t`,
     `pipe a 20mm 5 roof j`.
   - Right answer: `costliest m loss=0.00`. README.md has the row "if any water flows", and `m` is
     the only pipe that loses anything.
   - What it did: there's no `costliest` row. If the idle pipe is named `z` and not `a`, there is.

### For the owner to decide
These follow README.md or NOTES.md, or neither rules them out, but they could hurt a user.

1. **Under `real`, a siphon that can't work still delivers, and takes other taps' water.**
   `flows real`, `tank a 40`, `junction e 39`, `tap t 0 12 1`, `pipe p 16mm 40 a e`,
   `pipe q 25mm 39 e t`, `tap u 35 6 1`, `connect u p 10` gives `siphon:t e pressure=-13.33`, where
   README.md says that it doesn't work at all. Yet `t` is `ok 23.12` and gives all 12. That leaves
   `u` at `weak 0.21`, giving 2.727 of its 6, with no warning of its own. The same goes for an open
   tap that would let in air: with `flows real`, `tank a 12`, `tap up 11.9 6 1`, `tap t 0 12 1`,
   `pipe p 20mm 10 a up`, `pipe q 25mm 12 up t`, `t` is `ok 9.22`, with a `siphon` row.
2. **A tank can be shown feeding a point that's above its water.** `tank low 10`,
   `junction ridge 15`, `tap t 0 12 1`, `pipe a 25mm 6 low ridge`, `pipe b 25mm 16 ridge t` leaves
   `t` dry. After `tank high 16`, `pipe c 16mm 100 high ridge`, it's `ok 8.80` with a `siphon` row,
   and `low` gives 7.138 of the 12, over the ridge. The siphon ticket asked for such an answer, but
   NOTES.md says that water stops at a point above the last tank on its way.
3. **A length that can't be right gets no warning.** `tank a 12`, `tap t 0 6 1`,
   `pipe p 20mm 1.2 a t` drops 12 m in 1.2 m of pipe, and is `ok 11.93`. A slip like that makes a
   tap look better than it is, and the parts list short.
4. **A merge can put two tanks at one spot.** `flows real`, `tank a 12`, `tap t 0 6 1`,
   `pipe r 25mm 12 a t`, `branch top 11 r 0`, `tank b 11`, `merge b top` is accepted. Only
   `supply:b` is `unsettled`. `supply:a flow=258774.585` and the tap's rows have no mark.
5. **Connecting a tap where a pipe ends at a junction lists a tee that isn't needed.** `tank a 12`,
   `junction g 0`, `pipe r 25mm 12 a g`, `tap t 0 6 1`, `connect t r 12` gives `parts:tee count=1`.
   `merge t g` takes it away.
6. **Characters that can't be seen.** A zero-width space counts in a name, so `house` with one
   after it opens another plan, which is empty. An empty line, or a right-to-left mark before a
   command's word, cuts a member off.
7. **A data file that's cut short loses confirmed edits, and only the log says so.** With the later
   half of what was written to `state.1` gone, the server started, and a plan was at version 7 and
   not 20. That's the store library's way, so keep backups.

## 2027-01-08, of commit 8f0e054

A second look at the same code, where the review above didn't look. Two small bugs, and nothing that
loses an edit, panics or gives a tap a wrong figure by the program's own rules. Every example starts
on a new plan, with the sample table.

### What was tried, on the built server
- About 13,000 buildings, each entered twice: in another order, with pipes reversed or made by
  `merge`, and with heights from the sea. They were compared under both settings and after a
  restart, some with sparse or uneven tables. Apart from bug 1, the only difference beyond a last
  digit was a `siphon` row that goes with a flow of 0.001 and not with 0, as the rules allow.
- About 370,000 edits with every number at its limits, and 300,000 in blocks of identical flats
  under joined tanks. Nothing panicked, real flows balanced, and no block was `unsettled`.
- 10,000 full plans, copied into the store by a scratch build. Edits took under 0.03 s.
- Slow and stalled phones on a busy plan, a half-closed connection, an update during half a line,
  200 phones on two full plans, strangers in every slot, and signals during a burst of edits.
- Data from before `flows`, and going back to that build. A data folder that's linked, or moved,
  deleted or overwritten while in use. Running out of memory.
- About 19,000 odd names, each sent back as its row shows it. Tables as spreadsheets write them,
  and more forms of TOKENS.

### Bugs
1. **A tie for `costliest` doesn't always go to the first name, if tanks are joined.** Two tanks at
   one level make such a tie. The loss is right, so it's unlikely to hurt anyone.
   - Input: `tank a 12`, `tank b 12`, `tap t 0 6 1`, `pipe q 20mm 10 a t`, `pipe p 25mm 10 b t`.
   - Right answer: `costliest p loss=0.08`. Both pipes run from a level of 12 to the same tap, so
     they lose just the same, and NOTES.md says that a tie goes to the name that sorts first.
   - What it did: `costliest q loss=0.08`.
2. **A token with a space in it is accepted at startup, but its member can never join.**
   - Input: start with `TOKENS='rana:rana-0123456789abcdef,huda:water runs down the hill'`, and send
     `join house water runs down the hill`.
   - Right answer: `ok 0`, since NOTES.md says that a member is whoever has one of the tokens, and
     README.md only asks for 16 bytes. Or else the server shouldn't start, as with a short token.
   - What it did: it started with no warning of that, and the reply was `refused arguments`.

### For the owner to decide
These follow README.md or NOTES.md, or neither rules them out, but they could hurt a user.

1. **What a valve at a tee shuts off depends on which way its pipe was drawn.** `tank a 12`,
   `tap low 0 6 1`, `pipe r 25mm 12 a low`, `branch b 6 r 6`, `tap t 7 6 1`, `pipe q 20mm 3 b t`,
   `valve v r 6`, `close v` leaves `t` dry. With `pipe r 25mm 12 low a`, it's `ok 4.73`.
2. **Connecting a high tap straight to a riser dries all that's below it, even if it's closed.**
   `tank a 12`, `tap low 0 6 1`, `pipe r 25mm 12 a low`, `tap heater 12.5 6 1`,
   `connect heater r 1`, `close heater` gives `pressure:low dry`, since the riser now runs through
   the tap. No row says which point stops the water.
3. **A tank always takes water in, since there are no float valves.** `flows real`, `tank roof 12`,
   `tank well 0`, `pipe r 25mm 12 roof well`, `tap t 9 6 1`, `connect t r 3` shows the roof draining
   into the well, and `t` as weak. A closed valve at the well has to stand in for one.
4. **Another spelling of a plan's name opens an empty plan.** `عمارة-احمد` isn't `عمارة-أحمد`, so two
   members can survey one building in two plans. Nothing lists the plans, or joins two of them.
5. **README.md doesn't say how much memory its limits need.** 10,000 full plans took 4 GB and 8 s to
   start, or 7 GB and 29 s with the longest names. With `STET_MEMORY=256M`, the first edit to the
   458th plan got `bye down` and not `refused full`. The log said why, and older plans still opened.
6. **A phone that stops reading for a minute on a busy plan is reset, with no `bye`.** That's the
   listener's way, and it can join again. README.md only says that a slow phone skips versions.

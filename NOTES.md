# Notes

## Open questions about the spec
None.

## Rules that must always hold
1. As much water flows out of a point as flows into it. Under either setting, the flows that are
   shown balance to the last digit, counting what each tap and tank is shown to give.
2. A plan never has a loop, and a connection or a merge is refused as a loop only if it would make
   one.
3. A tap that isn't connected to a tank is shown as unfed, and never with a pressure.
4. Two people who add branches to the same pipe both succeed, and the pipe stays as long as it was.
5. The pressure at a tap is the height of the water above it, less what our table says that the
   pipes, bends and valves on the way lose.
6. Every phone ends up showing the same plan, weak taps and parts list.
7. An edit that was confirmed is never lost, and one that was refused changes nothing.
8. If a change to a pipe's length is accepted, changing it straight back is accepted too, and leaves
   the plan exactly as it was.
9. An open tap whose water passes a point with pressure below zero always has a warning, and no
   other tap has one.
10. Under `flows real`, a tap never gives less than nothing or more than its FLOW, and it gives what
    its own pressure allows unless it or a tank joined to it is marked `unsettled`.
11. A merge removes only OTHER, and leaves KEEP on every pipe that either point was on, and on no
    other. It changes no pipe's size or length, and moves no bend, valve or third point.
12. A stretch has a `too_short` row exactly when it's over 2 m shorter than the difference in its
    points' heights.
13. A tap with all the pressure that it needs is never weak, and a weak tap is short by at least
    0.01.
14. There's a `costliest` row exactly when some stretch shows a flow, and no pipe loses more, to the
    centimetre, than the one that it names.

## Other rules
- The server only reads the friction table as it starts.
- Under `flows real`, what's lost in rounding one short tap's flow is carried to the next, so that
  it doesn't add up in a shared pipe. So two taps that are just alike may be shown 0.001 apart.
- A member is whoever has one of the tokens that the server was started with. Any member may change
  any part of any plan.
- Plans are never deleted, and an emptied one counts toward the 10,000.
- For a `siphon` row, a tap's way goes up every stretch that's shown to bring water in, and no
  stretch whose flow is 0. Other taps on the way count, open or closed, and the tap itself doesn't.
- A point's pressure is its head less its height, rounded to the centimetre as a tap's is. So -0.004
  isn't below zero, and -1.001 ties with -1.004.
- A token that isn't allowed stops the server before it listens or touches the data. The error says
  what's wrong, but not whose token it is, since one may have been written in a name's place. A
  no-break or zero-width space is allowed in a token, since a member can join with it.
- In a line, a tab, a carriage return or a form feed counts as a space, so a line of those is blank
  too. One that has a no-break or a zero-width space isn't, and closes the connection.
- Only the letters A to Z have their case ignored in a command's word, and in `real` and `stated`. A
  token is exact.
- Arabic digits are only taken as 0 to 9 in the numbers that a phone sends. So `t١` and `t1` are
  different names, `٢٠mm` isn't `20mm`, and the friction table's numbers need plain digits.
- Under `flows stated`, if a tap is below zero, the other taps would really do better than is shown.
- Between two rows of the table, the loss follows a straight line, as it does from zero to the first
  row. Past the last row, it grows with the square of the flow.
- A junction loses nothing. To allow for a tee's loss, add a bend beside it.
- A pipe's cost is all that it loses from end to end, with its bends and valves. It's rounded
  once, so it may differ from the sum of what its stretches show.
- Tanks may be joined, and that isn't a loop. Each holds its level, so they share the flow, and a
  higher one fills a lower one.
- A pipe's loose end counts as capped.
- A bend at the same spot as a point is on the side toward the pipe's start, as a valve is. At the
  start itself, either comes after the point.
- Two points at one spot on a pipe have a stretch of no length between them, which can be
  `too_short` like any other.
- When a pipe's length is corrected, whatever is at its far end moves with that end.
- Removing a pipe removes its bends and valves, and leaves its points. Removing a point leaves its
  pipes.
- A merge is first checked for `name`. A merge of a name with itself is then `refused arguments`,
  whether or not a part has it. Then KEEP is checked for `missing` and `kind`, then OTHER is, and
  `loop` comes last.
- If two members correct the same measurement, the later one wins.
- The parts list counts unconnected parts too, and a tee for each way in or out of a point after the
  second. A tap or a tank is itself one of those ways. If several points are at one end of a pipe,
  it ends at the one that was put there first, and runs through the others.
- Wrong tokens are only limited, with `refused busy`, if they come from a public address.
- A phone that has joined may stay silent for as long as it likes.

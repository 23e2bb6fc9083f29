# Notes

## Open questions about the spec
- **What is the cooperative's table of friction losses?** The spec doesn't give it, so the server
  reads it from a file.
- **Does "which pipe costs the most" mean pressure or money?** The spec gives friction losses and no
  prices, so it's the pipe that loses the most pressure.
- **How much does an open tap draw, and when is it weak?** Each tap is entered with the flow that it
  should give and the pressure that it needs, as when pipes are sized by hand. It's weak if less
  pressure is left when every open tap draws its flow.
- **Should a tap be `ok` if the pressure is negative somewhere on the way to it?** Today only the
  pressure at the tap counts. From a tank at 12 m, 10 m of pipe along the roof at 11.9 m may lose
  2 m, and a tap at the street is still `ok`, though its water has to siphon. At worst, a low tank
  is shown as feeding a junction far above it, which a higher tank only reaches by a thin pipe. Such
  a tap could be marked, or called weak, but so would many that work under a flat roof.
- **Who is a member?** Whoever has one of the tokens that the server was started with. Any member
  may change any part of any plan.
- **Should a short token be refused?** One under 16 bytes only gets a warning in the log. On a
  private network nothing limits wrong guesses, and the server answers some 30,000 a second.
- **Should a plan ever be deleted?** Today even an emptied one counts toward the 10,000 for good, so
  a faulty client with a token could use them all up in seconds.

## Rules that must always hold
1. As much water flows out of a junction as flows into it.
2. A plan never has a loop, and a connection is refused as a loop only if it would make one.
3. A tap that isn't connected to a tank is shown as unfed, and never with a pressure.
4. Two people who add branches to the same pipe both succeed, and the pipe stays as long as it was.
5. The pressure at a tap is the height of the water above it, less what our table says that the
   pipes, bends and valves on the way lose.
6. Every phone ends up showing the same plan, weak taps and parts list.
7. An edit that was confirmed is never lost, and one that was refused changes nothing.
8. If a change to a pipe's length is accepted, changing it straight back is accepted too, and leaves
   the plan exactly as it was.

## Other rules
- A pressure can be negative. The tap can't give its flow then, and the other taps would really do
  better than is shown.
- A pressure is rounded to the centimetre before it's compared with what the tap needs. So a tap
  that needs 0.404 m and has just that is weak, with `short=0.00`.
- Between two rows of the table, the loss follows a straight line, as it does from zero to the first
  row. Past the last row, it grows with the square of the flow.
- A junction loses nothing. To allow for a tee's loss, add a bend beside it.
- A pipe's cost is all that it loses from end to end, with its bends and valves. A tie goes to the
  name that sorts first.
- Tanks may be joined, and that isn't a loop. Each holds its level, so they share the flow, and a
  higher one fills a lower one. There are no float valves or non-return valves.
- Water stops at a point that's above the water in the last tank on its way, even if a higher tank
  fills that one.
- A pipe's loose end counts as capped.
- A bend or a valve at the same spot as a point is on the side toward the pipe's start. At the start
  itself, it comes after the point.
- A pipe's length isn't checked against the heights of its points, so a rough figure blocks nobody.
- When a pipe's length is corrected, whatever is at its far end moves with that end. The new length
  has to be more than the spot of everything else on the pipe, or it's `refused beyond`.
- Removing a pipe removes its bends and valves, and leaves its points. Removing a point leaves its
  pipes.
- If two members correct the same measurement, the later one wins.
- The parts list counts unconnected parts too, and a tee for each way in or out of a point after the
  second. A tap or a tank is itself one of those ways. If several points are at one end of a pipe,
  it ends at the one that was put there first, and runs through the others.
- Wrong tokens are only limited, with `refused busy`, if they come from a public address.
- A phone that has joined may stay silent for as long as it likes. It has a minute to join, and to
  go on with a line that it has begun.

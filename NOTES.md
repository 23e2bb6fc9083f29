# Notes

## Open questions about the spec
- **What is the cooperative's table of friction losses?** The spec doesn't give it, so the server
  reads it from a file.
- **Does "which pipe costs the most" mean pressure or money?** The spec gives friction losses and no
  prices, so it's the pipe that loses the most pressure.
- **How much does an open tap draw, and when is it weak?** Each tap is entered with the flow that it
  should give and the pressure that it needs, as when pipes are sized by hand. It's weak if less
  pressure is left when every open tap draws its flow.
- **Who is a member?** Whoever has one of the tokens that the server was started with. Any member
  may change any part of any plan.

## Rules that must always hold
1. As much water flows out of a junction as flows into it.
2. A plan never has a loop, and a connection is refused as a loop only if it would make one.
3. A tap that isn't connected to a tank is shown as unfed, and never with a pressure.
4. Two people who add branches to the same pipe both succeed, and the pipe stays as long as it was.
5. The pressure at a tap is the height of the water above it, less what our table says that the
   pipes, bends and valves on the way lose.
6. Every phone ends up showing the same plan, weak taps and parts list.
7. An edit that was confirmed is never lost, and one that was refused changes nothing.

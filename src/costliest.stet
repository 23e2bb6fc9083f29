// Finds the pipe that loses the most pressure.
import ./network { Stretch }
import ./units { Flow, Name }

spec fn carries_water(pipe: Name, stretches: [Stretch], flows: [Flow]) -> Bool {
  any index, stretch in stretches {
    stretch.pipe == pipe and index < flows.size and flows[index] != 0
  }
}

// Adds up what a pipe's stretches lose. One with no flow loses nothing.
spec fn whole_loss(pipe: Name, stretches: [Stretch], flows: [Flow]) -> F64 {
  stretch = stretches.last() else return 0.0
  earlier = whole_loss(pipe, stretches[..stretches.size - 1], flows)
  flow = flows.get(stretches.size - 1) else return earlier
  if stretch.pipe == pipe and flow != 0 { earlier + stretch.loss(F64(flow.abs())) } else { earlier }
}

spec fn outranks(pipe: Name, loss: F64, other: Name, other_loss: F64) -> Bool {
  (shown, other_shown) = (units.round_head(loss), units.round_head(other_loss))
  shown > other_shown or (shown == other_shown and pipe < other)
}

// Returns the pipe that loses the most head from end to end, and how much.
pub fn costliest_pipe(stretches: [Stretch], flows: [Flow]) -> (Name, F64)? {
  proved require flows.size == stretches.size

  // **The costliest pipe.** There's one exactly when water flows. No pipe that carries water loses
  // more to the centimetre, or loses as much and sorts before it.
  claim (result is not none) == any flow in flows { flow != 0 }
  claim if result is some((pipe, loss)) {
    carries_water(pipe, stretches, flows) and identical(loss, whole_loss(pipe, stretches, flows))
  }

  claim if result is some((pipe, loss)) {
    not any other: Name {
      carries_water(other, stretches, flows)
        and outranks(other, whole_loss(other, stretches, flows), pipe, loss)
    }
  }

  var losses = Map<Name, F64>()
  for index, stretch in stretches {
    invariant losses.is_empty() == every flow in flows[..index] { flow == 0 }
    invariant every pipe: Name {
      losses.has(pipe) == carries_water(pipe, stretches[..index], flows)
        and identical(losses.get(pipe) else 0.0, whole_loss(pipe, stretches[..index], flows))
    }

    if flows[index] == 0 { continue }
    losses.get_or_insert(stretch.pipe, 0.0) += stretch.loss(F64(flows[index].abs()))
  }

  worst = try losses.entry_list().min_by(pipe => (-units.round_head(pipe.value), pipe.key[..]))
  (worst.key, worst.value)
}

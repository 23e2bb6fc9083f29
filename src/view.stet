// What every phone shows of a plan, as rows that each have a key. README.md lists them.
import ./friction { LossTable }
import ./plan { Plan }
import ./units { show }

pub type Rows = Map<Text, Text>

pub fn rows_of(plan: Plan, losses: LossTable) -> Rows {
  var rows = Rows()
  rows["sizes"] = losses.columns.keys().join(" ")
  add_plan(edit rows, plan)
  rows
}

fn add_plan(edit rows: Rows, plan: Plan) {
  for name, part in plan.parts {
    match part {
      :tank(height) => rows["tank:{name}"] = "height={show(height)}"
      :junction(height) => rows["junction:{name}"] = "height={show(height)}"
      :tap(tap) => {
        demand = "flow={show(tap.flow)} need={show(tap.need)}"
        rows["tap:{name}"] = "height={show(tap.height)} {demand} {position(tap.is_open)}"
      }
      :pipe(pipe) => rows["pipe:{name}"] = "size={pipe.size} length={show(pipe.length)}"
      :bend => rows["bend:{name}"] = "fitted"
      :valve(is_open) => rows["valve:{name}"] = position(is_open)
    }
  }

  for link in plan.links { rows["on:{link.pipe}:{link.part}"] = "at={show(link.at)}" }
}

fn position(is_open: Bool) -> Str {
  if is_open { "open" } else { "closed" }
}

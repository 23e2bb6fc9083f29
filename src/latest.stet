// Keeps the rows that were last worked out. An edit wakes all of its plan's phones together, so
// only the first of them has to solve the plan, and they all share one copy of its rows.
import ./friction { LossTable }
import ./state { Survey }
import ./units { Name }
import ./view { Rows }

data Entry { plan: Name, version: Int, rows: Frozen<Rows> }

type Slot { entry: Entry? = none }

fn Slot.find(self, plan: Name, version: Int) -> Frozen<Rows>? {
  entry = try @entry
  if entry.plan == plan and entry.version == version { entry.rows } else { none }
}

fn Slot.keep(edit self, take entry: Entry) { @entry = entry }

shared port Latest = Slot { find, keep }

default Latest = Slot {}

// The survey has to be a saved one, since only then does its version always mean the same plan.
pub fn rows_of(plan: Name, survey: Survey, losses: LossTable) -> Frozen<Rows> {
  if Latest.find(plan, survey.version) is some(kept) { return kept }

  rows = Frozen.of(view.rows_of(survey.plan, losses))
  Latest.keep(Entry { plan, version: survey.version, rows })
  rows
}

// The saved plans, one for each building.
part proofs/state

import server/saved_state
import server/store
import ./edits { Edit }
import ./friction { LossTable }
import ./links { Link, is_loop_free }
import ./plan { Plan, max_parts }
import ./refusal { Refusal }
import ./units { Distance, Height, Length, Name }

const max_plans = 10_000

// A plan's version counts its edits, and `editor` is the member who made the last of them.
pub data Survey { plan: Plan = Plan.new(), version: Int = 0, editor: Text = "" }

pub type State { surveys: store.Table<Name, Survey> = store.Table(max_rows: max_plans) }

pub State is store.Tables

pub const database = saved_state.Database<State>.new()

pub State is saved_state.Stored {
  // These are proved for every change that the server makes, so they cost nothing as it runs.
  fn rules(before: State, after: State, edit _tx: saved_state.Tx) {
    // **Loops.** No saved plan has one.
    proved require if before.has_no_loop() { after.has_no_loop() }

    // A phone is only sent a plan whose version is new to it, so every change needs a new version.
    proved require every name: Name {
      identical(after.surveys.row(name), before.surveys.row(name))
        or after.version_of(name) == before.version_of(name) + 1
    }
  }
}

spec fn State.version_of(self, name: Name) -> Int { @surveys.row(name)?.version else 0 }

spec fn State.has_no_loop(self) -> Bool {
  every name: Name {
    if @surveys.row(name) is some(survey) { is_loop_free(survey.plan.links) }
  }
}

pub proof fn new_state_has_no_loop() { claim State {}.has_no_loop() }

spec fn State.has_room_for(self, name: Name) -> Bool {
  @surveys.has(name) or @surveys.size() < max_plans
}

// A plan that nobody has edited is empty.
pub fn State.survey(self, name: Name) -> Survey { @surveys.get(name) else Survey {} }

pub fn State.version(self, name: Name) -> Int {
  claim result == @survey(name).version

  @surveys.read(name, survey => survey.version) else 0
}

// Returns the plan's new version.
pub fn State.apply(edit self, name: Name, editor: Str, change: Edit, losses: LossTable) -> Int {
  spec before = (old self).survey(name)
  spec fits = (old self).has_room_for(name) and change.fits(before.plan, losses)
  claim succeeds == (fits and not change.makes_loop(before.plan))
  claim (fails Refusal.loop) == (fits and change.makes_loop(before.plan))
  claim if succeeds {
    @surveys.row(name) is some(after)
      and change.is_made(before.plan, after.plan)
      and result == after.version == before.version + 1
      and after.editor == editor
  }

  // An edit that's refused changes nothing, and no edit changes another building's plan.
  claim if fails { identical(self, old self) }
  claim every other: Name {
    other == name or identical(@surveys.row(other), (old @surveys).row(other))
  }

  claim if (old self).has_no_loop() { @has_no_loop() }

  if @surveys.size() >= max_plans and not @surveys.has(name) { fail Refusal.full }

  var survey = @survey(name)
  edits.apply(edit survey.plan, change, losses)
  version = survey.version + 1
  @surveys.put(name, Survey { plan: take survey.plan, version, editor })
  version
}

// Returns a plan and a size that it uses, if the table doesn't have that size.
pub fn State.missing_size(self, losses: LossTable) -> (Name, Name)? {
  for row in @surveys.all() {
    for _, part in row.value().plan.parts {
      if part is :pipe(pipe) and not losses.columns.has(pipe.size) { return (row.key(), pipe.size) }
    }
  }

  none
}

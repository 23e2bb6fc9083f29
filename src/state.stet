// The saved plans, one for each building.
import server/saved_state
import server/store
import ./edits { Edit }
import ./friction { LossTable }
import ./plan { Plan }
import ./refusal { Refusal }
import ./units { Name }

const max_plans = 10_000

// A plan's version counts its edits, and `editor` is the member who made the last of them.
pub data Survey { plan: Plan = Plan.new(), version: Int = 0, editor: Text = "" }

pub type State { surveys: store.Table<Name, Survey> = store.Table(max_rows: max_plans) }

pub State is store.Tables

pub const database = saved_state.Database<State>.new()

pub State is saved_state.Stored {
  fn rules(_before: State, _after: State, edit _tx: saved_state.Tx) {}
}

// A plan that nobody has edited is empty.
pub fn State.survey(self, name: Name) -> Survey { @surveys.get(name) else Survey {} }

pub fn State.version(self, name: Name) -> Int {
  @surveys.read(name, survey => survey.version) else 0
}

// Returns the plan's new version. An edit that's refused changes nothing.
pub fn State.apply(edit self, name: Name, editor: Str, change: Edit, losses: LossTable) -> Int {
  if @surveys.size() >= max_plans and not @surveys.has(name) { fail Refusal.full }

  var survey = @survey(name)
  edits.apply(edit survey.plan, change, losses)
  version = survey.version + 1
  @surveys.put(name, Survey { plan: take survey.plan, version, editor })
  version
}

// Returns a plan and a size that it uses, if the table doesn't have that size.
pub fn State.missing_size(self, losses: LossTable) -> (Name, Name)? {
  for row in @surveys.all() {
    for _, part in row.value().plan.parts {
      if part is :pipe(pipe) and not losses.columns.has(pipe.size) { return (row.key(), pipe.size) }
    }
  }

  none
}

// The stored data, and the rules that every change to it has to follow.
import server/saved_state { Tx }
import server/store
import ./releases { Release }
import ./trial { Trial }

// The role of the browser team's accounts. Site owners have role 0.
pub const team_role = 1

pub type State {
  pub current_release: Release = 1,
  pub trials: store.Table<Text, Trial> = store.Table(),  // by feature
}

pub State is store.Tables

pub const database = saved_state.Database<State>.new()

pub State is saved_state.Stored {
  keeps_members = true

  fn rules(before: State, after: State, edit tx: Tx) {
    State { current_release, trials } = after  // A new table won't compile until it's listed here.
    is_team = tx.role >= team_role

    same_trials = trials.all_changes(before.trials, (_, _, _) => false)
      and current_release == before.current_release
    tx.guard_rule("only the team runs trials", is_team or same_trials)
  }
}

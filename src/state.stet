// The stored data, and the rules that every change to it follows.
import server/saved_state { Tx }
import server/store
import ./access { Role }
import ./names { Name }

pub type MinMatches = Int where it >= 1

// A week with fewer than `min_matches` matched prices gets no figure.
pub data City { name: Name, min_matches: MinMatches }

// Only the proportions between weights matter.
pub type Weight = Int where 1 <= it <= 1_000_000

pub type State {
  pub cities: store.Table<Text, City> = store.Table(),
  pub weights: store.Table<Text, Weight> = store.Table(),  // by category
}

pub State is store.Tables

pub const database = saved_state.Database<State>.new()

pub State is saved_state.Stored {
  keeps_members = true

  // This runs after every change, whichever route made it. If a rule is broken, nothing is saved.
  fn rules(before: State, after: State, edit tx: Tx) {
    State { cities, weights } = after  // A new table won't compile until it's listed here.
    is_editor = tx.role >= Role.editor.rank

    cities_by_editors = cities.all_changes(before.cities, (_, _, _) => is_editor)
    tx.guard_rule("only an editor changes a city", cities_by_editors)

    weights_by_editors = weights.all_changes(before.weights, (_, _, _) => is_editor)
    tx.guard_rule("only an editor changes the basket", weights_by_editors)
  }
}

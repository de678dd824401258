// The stored data, and the rules that every change to it follows.
import server/saved_state { Tx }
import server/store
import ./query { Query }

// Members who sign up are teams, and have role 0.
pub const organizer_role = 1

pub const max_queries = 50

pub type Title = Text where not it.is_blank() and it.size <= 200, "must be 1 to 200 bytes of text"

// Everyone who's signed in may see all of this.
pub data Contest { title: Title, queries: List<Query> }

pub type State { pub contests: store.Table<Text, Contest> = store.Table() }
pub State is store.Tables

pub const database = saved_state.Database<State>.new()

pub State is saved_state.Stored {
  keeps_members = true

  // This runs after every change, whichever route made it. If a rule is broken, nothing is saved.
  fn rules(before: State, after: State, edit tx: Tx) {
    // A new table won't compile until it's listed here.
    State { contests } = after
    is_organizer = tx.role >= organizer_role

    run_by_organizer = contests.all_changes(before.contests, (_, _, _) => is_organizer)
    tx.guard_rule("only an organizer can change a contest", run_by_organizer)

    stays_as_published = contests.all_old_rows(before.contests, _ => false)
    tx.guard_rule("a contest stays as it was published", stays_as_published)
  }
}

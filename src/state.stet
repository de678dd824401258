// The stored data, and the rules that every change to it follows. access.stet says who may look
// inside a private row.
part access, valid, proofs/state

import error
import server/http
import server/private_rows { Private }
import server/saved_state { Tx }
import server/store
import ./by_query { Plan }
import ./planner { cheapest_order, Counts }
import ./query { Query }
import ./ranking {
  costs_of, measure_of, rank_among, Ranking, ranks_follow_measures, ranks_each, Scoring, Standing,
  Total, total_of, true_costs,
}

// Members who sign up are teams, and have role 0.
pub const organizer_role = 1

pub const max_queries = 50
pub const max_teams = 1_000

pub type Title = Text where not it.is_blank() and it.size <= 200, "must be 1 to 200 bytes of text"

// Everyone who's signed in may see all of this.
pub data Contest {
  title: Title,
  queries: List<Query>,
  is_closed: Bool = false,
  is_withdrawn: Bool = false,
  invite_only: Bool = false,
  scoring: Scoring = :sum,
  open_results: Bool = false,
} where not (is_closed and is_withdrawn)

pub fn Contest.is_open(self) -> Bool { not @is_closed and not @is_withdrawn }

pub data Entry { team: Text, sealed_at: Moment, estimates: List<Counts> }

data Invitation {}

// The two secret tables are private, since `==` could confirm a guess at a row, and their keys say
// who has entered. valid.stet says how the tables fit together.
pub type State {
  pub readonly contests: store.Table<Text, Contest> = store.Table(),
  truths: store.Table<Text, Private<List<Counts>>> = store.Table(),    // by contest, its owner
  entries: store.Table<(Text, Text), Private<Entry>> = store.Table(),  // by contest and team
  pub readonly rankings: store.Table<Text, Ranking> = store.Table(),   // by contest
  invitations: store.Table<(Text, Text), Invitation> = store.Table(),  // by contest and team
}

pub State is store.Tables

pub const database = saved_state.Database<State>.new()

pub fn State.contest(self, id: Str) -> Contest { error.found(@contests.get(id)) }

fn State.contest_unless_withdrawn(self, id: Str) -> Contest {
  contest = @contest(id)
  if contest.is_withdrawn {
    fail error.conflict("the contest was withdrawn", code: "withdrawn")
  }

  contest
}

pub fn State.open_contest(self, id: Str) -> Contest {
  contest = @contest_unless_withdrawn(id)
  if contest.is_closed {
    fail error.conflict("the contest has closed", code: "closed")
  }

  contest
}

pub fn State.closed_contest(self, id: Str) -> Contest {
  contest = @contest_unless_withdrawn(id)
  if not contest.is_closed {
    fail error.conflict("the contest is still open", code: "not_closed")
  }

  contest
}

pub fn State.ranking(self, id: Str) -> Ranking {
  _ = @closed_contest(id)
  @rankings.get(id) else panic("a closed contest has a ranking")
}

pub fn State.publish(edit self, id: Str, contest: Contest, truth: List<Counts>) {
  require contest.is_open() and truth.size == contest.queries.size
  claim @contests.row(id) == contest and @truth(id) == truth
  claim if (old self).is_valid() { @is_valid() }

  @contests.insert(id, contest)
  @truths.insert(id, Private(id, truth))
  proof other_rankings_stay(old self, self, id)
}

pub fn State.invite(edit self, id: Str, team_id: Str) {
  claim succeeds
    == (@contests.row(id) is some(contest) and contest.is_open() and contest.invite_only)
  claim if succeeds { @is_invited(id, team_id) }
  claim if (old self).is_valid() { @is_valid() }

  if not @open_contest(id).invite_only {
    fail error.conflict("any team may enter this contest", code: "not_invite_only")
  }

  @invitations.put((id, team_id), Invitation {})
}

pub fn State.has_entered(self, id: Str, team_id: Str) -> Bool { @entries.has((id, team_id)) }

// `State.rules` refuses a change that leaves a contest like this.
pub fn State.is_overfull(self, id: Str) -> Bool { @entries.count_under(id) > max_teams }

pub type Sealed = first | replacement

// As for an invitation, the limit on teams is left to `State.rules`.
pub fn State.seal(edit self, id: Str, team_id: Str, entry: Entry) -> Sealed {
  claim succeeds == (old self).may_enter(id, team_id)
  claim if succeeds { @entry(id, team_id) == entry }
  claim if (old self).is_valid() { @is_valid() }

  contest = @open_contest(id)
  if contest.invite_only and not @invitations.has((id, team_id)) {
    fail error.forbidden("only invited teams may enter this contest", code: "not_invited")
  }

  if entry.estimates.size != contest.queries.size { panic("an entry has counts for each query") }
  sealed: Sealed = if @entries.has((id, team_id)) { :replacement } else { :first }
  @entries.put((id, team_id), Private(team_id, entry))
  sealed
}

// The ranking is made in the change that closes the contest, so it has every accepted entry.
pub fn State.close(edit self, id: Str) {
  claim succeeds == ((old self).contests.row(id)?.is_open() == true)
  claim if (old self).is_valid() { @is_valid() }

  contest = @open_contest(id)
  @contests.put(id, Contest { ..contest, is_closed: true })
  ranking = @ranking_of(id)
  spec closed = self
  spec saved = ranking
  @rankings.put(id, ranking)
  proof ranking_stays(closed, self, id, saved)
  proof other_rankings_stay(old self, self, id)
}

pub fn State.withdraw(edit self, id: Str) {
  claim succeeds == ((old self).contests.row(id)?.is_open() == true)
  claim if succeeds { @contests.row(id)?.is_withdrawn == true }
  claim if (old self).is_valid() { @is_valid() }

  contest = @open_contest(id)
  @contests.put(id, Contest { ..contest, is_withdrawn: true })
  proof other_rankings_stay(old self, self, id)
}

pub State is saved_state.Stored {
  keeps_members = true

  // This runs after every change, whichever route made it. If a rule is broken, nothing is saved.
  fn rules(before: State, after: State, edit tx: Tx) {
    // A new table won't compile until it's listed here.
    State { contests, truths, entries, rankings, invitations } = after
    is_organizer = tx.role >= organizer_role

    run_by_organizer = contests.all_changes(before.contests, (_, _, _) => is_organizer)
    kept_run_by_organizer =
      tx.keeps_rule("only an organizer can change a contest", run_by_organizer)
    proved require kept_run_by_organizer

    ends_once = contests.all_changes(before.contests, (_, was, now) => match was {
      some(contest) => contest.is_open()
        and (now == Contest { ..contest, is_closed: true }
          or now == Contest { ..contest, is_withdrawn: true })
      none => now?.is_open() == true
    })

    kept_ends_once =
      tx.keeps_rule("a contest starts open, and its only change is to end, once", ends_once)
    proved require kept_ends_once

    truth_is_fixed = truths.all_changes(before.truths, (id, _, now) => {
      not before.contests.has(id) and contests.has(id) and now is some(row) and row.owner == id
    }) and contests.all_changes(before.contests, (id, was, _) => was is not none or truths.has(id))

    kept_truth_is_fixed =
      tx.keeps_rule("true counts come with their contest, and never change", truth_is_fixed)
    proved require kept_truth_is_fixed

    only_own_entry = entries.all_changes(before.entries, ((_, team_id), _, now) => {
      team_id == tx.user_id and now is some(row) and row.owner == team_id and not is_organizer
    })

    kept_only_own_entry =
      tx.keeps_rule("an entry is sealed by its own team, and never removed", only_own_entry)
    proved require kept_only_own_entry

    sealed_in_time = entries.all_changes(before.entries, ((id, _), _, _) => {
      contests.get(id) is some(contest) and contest.is_open()
    })

    kept_sealed_in_time =
      tx.keeps_rule("an entry can only change while its contest is open", sealed_in_time)
    proved require kept_sealed_in_time

    only_invited = entries.all_changes(before.entries, ((id, team_id), _, _) => {
      contests.get(id)?.invite_only == false or invitations.has((id, team_id))
    })

    kept_only_invited =
      tx.keeps_rule("only an invited team can enter an invite-only contest", only_invited)
    proved require kept_only_invited

    invited_by_organizer = invitations.all_changes(before.invitations, ((id, _), _, now) => {
      is_organizer
        and now is not none
        and contests.get(id) is some(contest)
        and contest.is_open()
        and contest.invite_only
    })

    kept_invited_by_organizer = tx.keeps_rule(
      "an organizer invites a team to an open invite-only contest, for good",
      invited_by_organizer,
    )
    proved require kept_invited_by_organizer

    ranked_at_closing = rankings.all_changes(before.rankings, (id, _, _) => {
      before.contests.get(id)?.is_closed == false and contests.get(id)?.is_closed == true
    })
      and contests.all_changes(before.contests, (id, _, now) => {
        now?.is_closed != true or rankings.has(id)
      })

    kept_ranked_at_closing = tx.keeps_rule(
      "a ranking is saved as its contest closes, and never changes",
      ranked_at_closing,
    )
    proved require kept_ranked_at_closing

    // A request may break this one, and then gets 409.
    has_room = entries.all_changes(before.entries, ((id, _), _, _) => not after.is_overfull(id))
      and invitations.all_changes(before.invitations, ((id, _), _, _) => {
        invitations.count_under(id) <= max_teams
      })

    tx.guard_rule("a contest has at most 1,000 teams", has_room, message: "The contest is full.")

    // Only the tests that break a rule on purpose skip these.
    if not tx.skips_proof {
      proved require if before.is_valid() { after.is_valid() }

      // A withdrawn contest stays as it was. This doesn't rest on `is_open`, as the rules above do.
      proved require every id: Text {
        if before.contests.row(id)?.is_withdrawn == true {
          is_same_contest(before, after, id) and after.rankings.row(id) == before.rankings.row(id)
        }
      }

      // An entry goes by the name of its team's account, and is dated when it's sealed.
      proved require every id: Text {
        if after.entry(id, tx.user_id) is some(entry) and before.entry(id, tx.user_id) != entry {
          tx.members.get(tx.user_id)?.name == entry.team and entry.sealed_at == tx.now
        }
      }
    }
  }
}

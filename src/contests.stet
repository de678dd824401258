// The routes that publish contests, invite teams to them, and close or withdraw them.
import format
import json { Json }
import server/http { Created, Reply, Request, Response, SignedIn, Staff }
import server/verbs { Verbs }
import ./graph { completes, Order }
import ./planner { Counts }
import ./query { Description, Join, Name, NamedCounts, Query, Tables }
import ./ranking { Scoring }
import ./reading
import ./state { Contest, database, max_queries, organizer_role, State, Title }

// The largest contest or entry takes about 2 MB of JSON.
pub const large_bodies: http.Options = http.Options { max_body: 4 << 20, cpu: 2s }

pub fn add_routes(edit router: http.Router<Text>) {
  router.with(large_bodies, group => group.write("POST /contests", create))
  router.read("GET /contests", list)
  router.with(reading.may_wait, group => group.read("GET /contests/:id", show))
  router.write("POST /contests/:id/invitations", invite)
  router.write("POST /contests/:id/withdraw", withdraw)

  // Ranking the largest contest takes about 0.2 s, or 2 s in a build that isn't optimized. A
  // contest can't be made smaller, so closing may compute for as long as a request may last.
  router.with(http.Options { cpu: 30s }, group => group.write("POST /contests/:id/close", close))
}

data NewQuery {
  name: Name,
  description: Description = "",
  tables: Tables,
  joins: List<Join>,
  true_counts: NamedCounts,
}

type NewQueries = List<NewQuery> where 1 <= it.size <= max_queries, "must have 1 to 50 queries"

data NewContest is Json {
  title: Title,
  invite_only: Bool = false,
  scoring: Scoring = :sum,
  open_results: Bool = false,
  queries: NewQueries,
}

data Summary is Json {
  id: Text,
  title: Text,
  is_closed: Bool,
  is_withdrawn: Bool,
  invite_only: Bool,
  scoring: Scoring,
  open_results: Bool,
}

fn summary(id: Str, contest: Contest) -> Summary {
  Contest { title, is_closed, is_withdrawn, invite_only, scoring, open_results, .. } = contest
  Summary { id, title, is_closed, is_withdrawn, invite_only, scoring, open_results }
}

// Whether this is the query that the organizer sent, with its own joins and its own true counts.
spec fn NewQuery.is_kept_as(self, kept: Query, truth: Counts) -> Bool {
  kept.name == @name
    and kept.description == @description
    and kept.tables == @tables
    and kept.has_counts(@true_counts, truth)
    and every order: Order {
      completes(kept.graph, 0, order) == query.is_allowed(@tables, @joins, order)
    }
}

spec fn are_queries_as_sent(given: [NewQuery], queries: [Query], truth: [Counts]) -> Bool {
  queries.size == given.size
    and truth.size == given.size
    and every at, sent in given { sent.is_kept_as(queries[at], truth[at]) }
}

fn read_queries(given: [NewQuery]) -> (List<Query>, List<Counts>) {
  claim if succeeds { are_queries_as_sent(given, result.0, result.1) }

  var queries = List<Query>(), truth = List<Counts>()
  for at, NewQuery { name, description, tables, joins, true_counts } in given {
    invariant are_queries_as_sent(given[..at], queries, truth)

    if queries.any(earlier => earlier.name == name) {
      fail query.invalid("queries[{at}].name", "is the name of an earlier query")
    }

    graph = query.connect(tables, joins, "queries[{at}].joins")
    queries.push(Query { name, description, tables, graph })
    truth.push(queries[at].read_counts(true_counts, "queries[{at}].true_counts"))
  }

  (queries, truth)
}

fn create(caller: Staff<Text>, request: Request, new: NewContest) -> Response {
  claim before State.publish(_, _, kept, kept_truth) {
    kept.invite_only == new.invite_only
      and kept.scoring == new.scoring
      and kept.open_results == new.open_results
      and are_queries_as_sent(new.queries, kept.queries, kept_truth)
  }

  NewContest { title, invite_only, scoring, open_results, .. } = new
  (queries, truth) = read_queries(new.queries)
  database.write(request, caller, (state, tx) => {
    id = tx.new_id()
    state.publish(id, Contest { title, queries, invite_only, scoring, open_results }, truth)
    Created(summary(id, state.contest(id))).respond()
  })
}

data NewInvitation is Json { team: Text }

fn invite(caller: Staff<Text>, request: Request, id: Str, new: NewInvitation) -> Response {
  database.write(request, caller, (state, tx) => {
    _ = state.contest(id)  // As for an entry, 404 comes before 400, and that before 409.

    // `by_name` would miss a team whose name is an email address, since none is ever confirmed.
    account = tx.members.any_by_name(new.team)
    if account is some(team) and team.role < organizer_role {
      state.invite(id, team.id)
      return http.empty(204)
    }

    fail query.invalid("team", "isn't the name of a team")
  })
}

fn close(caller: Staff<Text>, request: Request, id: Str) -> Response {
  database.write(request, caller, (state, _) => {
    state.close(id)
    http.empty(204)
  })
}

fn withdraw(caller: Staff<Text>, request: Request, id: Str) -> Response {
  database.write(request, caller, (state, _) => {
    state.withdraw(id)
    http.empty(204)
  })
}

type PageSize = Int where 1 <= it <= 200
data Wanted is http.Query { from: Text = "", limit: PageSize = 50 }

data Listing { contests: List<Summary>, next: Text? }
Listing is Json { writes_null = true }

fn list(caller: SignedIn<Text>, request: Request, wanted: Wanted) -> Listing {
  reading.at_once(caller, request, state => {
    page = state.contests.all().reversed().page(wanted.from, wanted.limit, summary)
    Listing { contests: page.items, next: page.next }
  })
}

data QueryView {
  name: Text,
  description: Text,
  tables: List<Name>,
  joins: List<Join>,
  steps: List<Text>,
}

data ContestView is Json { summary: format.Flat<Summary>, queries: List<QueryView> }

fn show(caller: SignedIn<Text>, request: Request, id: Str) -> ContestView {
  reading.in_turn(caller, request, id, state => {
    contest = state.contest(id)
    queries = contest.queries.map(query => QueryView {
      name: query.name,
      description: query.description,
      tables: query.tables,
      joins: query.joins(),
      steps: query.step_names(),
    })

    ContestView { summary: format.Flat(summary(id, contest)), queries }
  })
}

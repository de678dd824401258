// The routes by which a team seals its estimates, and reads them back.
import json { Json }
import server/http { Request, Response, SignedIn }
import server/verbs { Verbs }
import ./contests
import ./planner { Counts }
import ./query { NamedCounts, Query }
import ./reading
import ./sealing
import ./state { State }

pub fn add_routes(edit router: http.Router<Text>) {
  router.with(contests.large_bodies, group => group.write("PUT /contests/:id/entry", seal))
  router.with(reading.may_wait, group => group.read("GET /contests/:id/entry", show))
}

// By the name of each query.
pub type Estimates = Map<Text, NamedCounts>

// Whether each query has, at its own place in the list, the counts that were sent under its name,
// and no others.
pub spec fn are_estimates_as_sent(given: Estimates, queries: [Query], estimates: [Counts]) -> Bool {
  estimates.size == queries.size and every at, query in queries {
    given.get(query.name) is some(named)
      and query.has_counts(named, estimates[at])
      and query.is_zero_off_steps(estimates[at])
  }
}

pub proof fn kept_just_one_way(given: Estimates, queries: [Query], one: [Counts], other: [Counts]) {
  require are_estimates_as_sent(given, queries, one), are_estimates_as_sent(given, queries, other)
  claim one == other
}

spec fn is_complete(given: Estimates, queries: [Query]) -> Bool {
  (every name, _ in given {
    any query in queries { query.name == name }
  })
    and every query in queries {
      given.get(query.name) is some(named) and query.has_just_steps(named)
    }
}

pub fn read_estimates(queries: [Query], given: Estimates) -> List<Counts> {
  claim succeeds == is_complete(given, queries)
  claim if succeeds { are_estimates_as_sent(given, queries, result) }

  for name, _ in given {
    if not queries.any(query => query.name == name) {
      fail query.invalid("estimates.{name}", "isn't one of the contest's queries")
    }
  }

  queries.map(each => {
    field = "estimates.{each.name}"
    named = given.get(each.name) else fail query.invalid(field, "is missing")
    each.read_counts(named, field)
  })
}

// `team` and `sealed_at` are ignored. They're here so that an `EntryView` can be sent on as it's
// read.
pub data NewEntry { team: Text? = none, sealed_at: Moment? = none, estimates: Estimates }
pub NewEntry is Json { null_is_none = false }

fn seal(caller: SignedIn<Text>, request: Request, id: Str, new: NewEntry) -> Response {
  claim before State.seal(saved, contest_id, _, entry) {
    contest_id == id
      and saved.contests.row(id) is some(contest)
      and are_estimates_as_sent(new.estimates, contest.queries, entry.estimates)
  }

  // Queries and options never change, so this can be done without holding up other writers.
  contest = reading.before_write(state => state.contest(id))
  sealing.save(caller, request, id, contest, read_estimates(contest.queries, new.estimates))
}

data EntryView is Json { team: Text, sealed_at: Moment, estimates: Estimates }

fn show(caller: SignedIn<Text>, request: Request, id: Str) -> EntryView {
  reading.in_turn(caller, request, id, state => {
    entry = state.own_entry(caller, id)
    var estimates = Estimates()
    for at, query in state.contest(id).queries {
      estimates[query.name] = query.name_counts(entry.estimates[at])
    }

    EntryView { team: entry.team, sealed_at: entry.sealed_at, estimates }
  })
}

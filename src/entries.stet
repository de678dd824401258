// The routes by which a team seals its estimates, and reads them back.
import error
import json { Json }
import server/http { Request, Response, SignedIn }
import server/verbs { Verbs }
import ./contests
import ./planner { Counts }
import ./query { NamedCounts, Query }
import ./state { database, Entry, organizer_role }

pub fn add_routes(edit router: http.Router<Text>) {
  router.with(contests.large_bodies, group => group.write("PUT /contests/:id/entry", seal))
  router.read("GET /contests/:id/entry", show)
}

// By the name of each query.
type Estimates = Map<Text, NamedCounts>

fn read_estimates(queries: [Query], given: Estimates) -> List<Counts> {
  for name, _ in given {
    if not queries.any(query => query.name == name) {
      fail query.invalid("estimates.{name}", "isn't one of the contest's queries")
    }
  }

  queries.map(each => {
    field = "estimates.{each.name}"
    named = given.get(each.name) else fail query.invalid(field, "is missing")
    each.read_counts(named, field)
  })
}

data NewEntry is Json { estimates: Estimates }
data Receipt is Json { team: Text, sealed_at: Moment }

fn seal(caller: SignedIn<Text>, request: Request, id: Str, new: NewEntry) -> Response {
  // Queries never change, so this can be done without holding up other writers.
  estimates = read_estimates(database.state().contest(id).queries, new.estimates)

  database.write(request, caller, (state, tx) => {
    if tx.role >= organizer_role {
      fail error.forbidden("an organizer can't enter a contest", code: "organizer")
    }

    team = error.found(tx.members.get(tx.user_id)).name
    state.seal(id, tx.user_id, Entry { team, sealed_at: tx.now, estimates })
    http.json_of(200, Receipt { team, sealed_at: tx.now })
  })
}

data EntryView is Json { team: Text, sealed_at: Moment, estimates: Estimates }

fn show(caller: SignedIn<Text>, request: Request, id: Str) -> EntryView {
  database.read(request, state => {
    entry = state.own_entry(caller, id)
    var estimates = Estimates()
    for at, query in state.contest(id).queries {
      estimates[query.name] = query.name_counts(entry.estimates[at])
    }

    EntryView { team: entry.team, sealed_at: entry.sealed_at, estimates }
  })
}

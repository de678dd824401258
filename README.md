# Estimates judged by their plans

An HTTP service for a contest in row count estimation. An organizer publishes small join queries and
lodges their true counts, and teams seal their estimates. At closing, the service finds the cheapest
join order under each team's numbers, prices it by the truth and ranks the teams. Each team is also
shown the single correction that would have helped each query most.

## Running it

    stet build
    ORGANIZER_NAME=olga ORGANIZER_PASSWORD='a long password' tmp/main

Those two settings create the organizer's account. It listens on `HOST` and `PORT` (127.0.0.1:8080),
and keeps its data, unencrypted, in the folder `DATA` (data/). Here is a whole contest:

```sh
api=127.0.0.1:8080
field() { python3 -c "import json, sys; print(json.load(sys.stdin)['$1'])"; }
olga=$(curl -s $api/login --json '{"name": "olga", "password": "a long password"}' | field token)
ann=$(curl -s $api/join --json '{"name": "ann", "password": "another password"}' | field token)

id=$(curl -s $api/contests --oauth2-bearer "$olga" --json '{"title": "Spring", "queries": [{
  "name": "shop", "description": "Customers in Oslo, with their orders of tea",
  "tables": ["c", "o", "i"], "joins": [["c", "o"], ["o", "i"]],
  "true_counts": {"c+o": 5000, "o+i": 700, "c+o+i": 90}}]}' | field id)

curl -s -X PUT $api/contests/$id/entry --oauth2-bearer "$ann" \
  --json '{"estimates": {"shop": {"c+o": 800, "o+i": 900, "c+o+i": 100}}}'

curl -s -X POST $api/contests/$id/close --oauth2-bearer "$olga"
curl -s $api/contests/$id/report --oauth2-bearer "$ann"
```
```json
{"team":"ann","rank":1,"cost":5090,"best_cost":790,"queries":[
  {"name":"shop","order":["c","o","i"],"estimated_cost":900,"true_cost":5090,"best_cost":790,
   "correction":{"step":"c+o","estimate":800,"true_count":5000,
                 "order":["o","i","c"],"true_cost":790,"saving":4300}}]}
```

| Route | For | What it does |
|-|-|-|
| `POST /join`, `/login`, `/logout` | anyone | Signs a team up, or anyone in or out. Other routes take the token |
| `POST /password` | all accounts | Takes `old_password` and `new_password`, ends all of the account's sessions, and answers as a login does |
| `POST /contests` | an organizer | Publishes the queries, and lodges their true counts |
| `GET /contests?limit=&from=` | all accounts | Lists contests, newest first. Pass `next` as `from` for more |
| `GET /contests/:id` | all accounts | Shows the queries, with the `steps` to estimate |
| `POST /contests/:id/invitations` | an organizer | Invites a team, as `{"team": "ann"}`, to an invite-only contest |
| `PUT /contests/:id/entry` | a team | Seals an estimate for every step, or replaces its entry |
| `GET /contests/:id/entry` | a team | Shows its own entry |
| `POST /contests/:id/close` | an organizer | Closes the contest for good, and ranks the teams |
| `POST /contests/:id/withdraw` | an organizer | Ends an open contest for good, without judging it |
| `GET /contests/:id/ranking` | all accounts | After closing: each team's rank and cost |
| `GET /contests/:id/truth` | all accounts | After closing: the true counts and the best plans |
| `GET /contests/:id/report` | a team | After closing: its own plans and corrections |

`GET /healthz` says that it's up. A refusal is JSON with an `error`, a `message` and, for a bad input,
its `field`. A request that comes too early gets 409 `not_closed`, and one that's too late 409 `closed`.

**Withdraw a mistaken contest, and don't close it.** Closing a contest discloses any true counts that
another shares. A withdrawn one can still be listed and read, with `is_withdrawn` true and `is_closed`
false, and a team can still read its own entry, to send it to the replacement. Sealing, closing, inviting,
withdrawing again, and asking for its ranking, truth or report get 409 `withdrawn`.

**To choose who enters,** publish the contest with `"invite_only": true`, which never changes. Otherwise
one stranger can sign up enough teams to use up its places. Invite each team once it has signed up, by
the name that it logs in with, in any case. An invitation is for that contest alone, and can't be taken
back. A team without one can read the contest as usual, but its entry gets 403 `not_invited`. Inviting
a 1,001st team gets 409. An open contest that isn't invite-only answers 409 `not_invite_only`.

**If a password leaks,** change it by `POST /password`. A new `ORGANIZER_PASSWORD` is ignored for a name
that exists. If a thief changed an organizer's first, dismiss that account and add another:

    DISMISS_ORGANIZER=olga ORGANIZER_NAME=pia ORGANIZER_PASSWORD='a new password' tmp/main

That shuts olga out for good, even once the setting is gone. Her tokens get 401, she can't log in, and
her name stays taken. Any other organizer can run her contests. Read the log after that start: it warns
if the name to dismiss is no organizer's, or if the new name was already taken.

## How estimates are judged
- **A plan** starts with any table, and joins one more at a time. Each has to share a join condition
  with an earlier one.
- **A step** is a set of tables that some plan produces by a join. Its name has those tables in the
  query's order, as in `c+o`.
- **A plan's cost** is the sum of its steps' row counts, including the last.
- **The tie-break** goes to the plan that, where they first differ, has the table listed earlier.
- **A team's cost** is the sum of its plans' true costs. Lowest wins, and ties share a rank (1, 1, 3).
- **A correction** replaces one estimate with its true count, and plans again. The one that saves
  most is shown, or of equals the first in `steps`. It's `null` if no single correction saves anything,
  which can happen to a bad plan that needs two.

A count is a whole number from 0 to 10^12. A contest has up to 50 queries of 2 to 8 tables, and up to
1,000 teams. One of that size took 0.2 s to close. Entries stay in memory for good, at 2 KB for each
query however small it is, so a full contest takes 100 MB.

## Limits
- **Names may look alike.** "ann" and "аnn", with a Cyrillic "а", are two teams in a ranking. So get
  the name to invite from the team itself.
- **Restored data forgets all that came after its backup.** A contest that has since closed is open
  again, and takes entries, though its true counts are known. Withdraw it. Later withdrawals, password
  changes and dismissals are undone too, and have to be repeated.

## What's proved
These hold for every query of up to 8 tables and all counts, in calls that return.

**Plans and scores**
- The planner chooses among just the orders that the organizer's joins allow. Joins that name two of
  the query's tables each, and that allow some order, are never refused.
- A query's steps are just the sets of tables that those orders produce, each once and with its own
  name. No other count affects a plan or its cost.
- The planner's order is the cheapest under the numbers that it's given, and wins the tie-break. It
  never panics or loops forever. A query's score is that order's cost under the truth, and a team's
  total is the sum of its scores.
- Perfect estimates score no more than any plan costs. No entry beats them, on a query or in total.
- A correction saves something, no other would save more, and it's the first of its equals in
  `steps`. If there's none, none would help.

**Requests and reports**
- Each query is stored with its own joins and true counts, and each estimate under the query and the
  step that it was sent for. Estimates pass validation just if they have every step of every
  query, and nothing else.
- A team's report is about its own entry, and has each query's order, costs and correction as above.
  Its rank and totals are the ranking's, and its queries' costs add up to them. That takes the server
  library's word that no two teams share a name.

**Every route,** including any that's added later, taking that library's word for sign-in and storage:
- Only an organizer can create, close or withdraw a contest, or invite a team to one.
- No route can dismiss or rename an account, change its role, or set another account's password.
- Stored true counts are read only by the routes that close a contest, show its truth or make a report,
  and only once it's marked as closed. So validating an entry never reads them.
- A withdrawn contest is never closed, ranked or reopened, and its entries never change. Its true
  counts are never read.
- A stored entry is read only for its own team, or to work out a closed contest's ranking.
- Only its own team can write an entry, only under its account's name, and only while the contest is
  open. An organizer can't enter.
- Queries and true counts never change, a closed contest stays closed, and its ranking never changes.
- A contest is invite-only just if it was published so. Only an open one of those takes invitations,
  and none is ever removed.
- In an invite-only contest only invited teams have entries, so there are no more entries than
  invitations. With the limit below, an invited team never finds it full.
- Stored true counts and entries have one set of counts for each of their contest's queries.
- A closed contest's ranking has each of its stored entries exactly once, under that entry's name and
  at its total, and nothing else. A team's rank is one more than the number that cost less.

**Where the proofs stop.** They start from a request that has been read from JSON, and end before the
reply is written as JSON. The last three rules are proved of a store that starts empty, and aren't checked
when one is opened. Secrecy doesn't cover timing, the organizer's own request, or someone who can read
the data folder. Two more leaks could be written without breaking a proof, though no code has them:
- The state module could confirm an exact guess at a secret row with `==`. A test sends such a guess.
- The organizer's closing route reads the true counts before the closing is saved, so it could show
  them and then not save it.

**Checked on every change:** the limit of 1,000 on a contest's entries, and on its invitations. The
routes also check, before they save them, that counts fit the stored contest's queries.

**Only tested**
- Against a model that tries every order, for drawn queries of up to 6 tables and sparse ones of 7 or
  8: the order that steps and teams are listed in, and the fields of the replies that show a contest's
  joins and steps, an entry, the ranking, the truth and a report.
- That a valid request is accepted and saved, the status of each refusal, and the list of contests.
- That signing up can't make an organizer or take a name that's in use.
- That an invitation goes to the team that logs in by that name, and that replies show `is_closed`,
  `is_withdrawn` and `invite_only` as they're stored.
- That a password change ends the old password and its tokens, and that `DISMISS_ORGANIZER` shuts out
  just that organizer, for good. Both are tested against a model, and through crashes and repeats.
- That no reply to a team differs between two sets of true counts before closing or after a
  withdrawal, and that the counts which the organizer sends aren't repeated in an error or the log.
- That accepted entries survive races and crashes, and that the largest contest closes in time.

To check it all, run `stet prove --thorough` and `stet test --thorough --scripts`.

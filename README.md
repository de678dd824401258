# Estimates judged by their plans

An HTTP service for a contest in row count estimation. An organizer publishes small join queries and
lodges their true counts, and teams seal their estimates. At closing, the service finds the cheapest
join order under each team's numbers, prices it by the truth and ranks the teams. Each team is also
shown the single correction that would have helped each query most, and which query to fix first.
After that, anyone who's signed in can try other estimates, and see how they would have done.

## Running it

    stet build
    ORGANIZER_NAME=olga ORGANIZER_PASSWORD='a long password' tmp/main

Those two settings create the organizer's account. It listens on `HOST` and `PORT` (127.0.0.1:8080),
and keeps its data, unencrypted, in the folder `DATA` (data/). Here is a whole contest:

```sh
api=127.0.0.1:8080
field() { python3 -c "import json, sys; print(json.load(sys.stdin)['$1'])"; }
olga=$(curl -s $api/login --json '{"name": "olga", "password": "a long password"}' | field token)
ann=$(curl -s $api/join --json '{"name": "ann", "password": "another password"}' | field token)

id=$(curl -s $api/contests --oauth2-bearer "$olga" --json '{"title": "Spring", "queries": [{
  "name": "shop", "description": "Customers in Oslo, with their orders of tea",
  "tables": ["c", "o", "i"], "joins": [["c", "o"], ["o", "i"]],
  "true_counts": {"c+o": 5000, "o+i": 700, "c+o+i": 90}}]}' | field id)

curl -s -X PUT $api/contests/$id/entry --oauth2-bearer "$ann" \
  --json '{"estimates": {"shop": {"c+o": 800, "o+i": 900, "c+o+i": 100}}}'

curl -s -X POST $api/contests/$id/close --oauth2-bearer "$olga"
curl -s $api/contests/$id/report --oauth2-bearer "$ann"
```
```json
{"team":"ann","rank":1,"cost":5090,"best_cost":790,"fix_first":"shop","queries":[
  {"name":"shop","order":["c","o","i"],"estimated_cost":900,"true_cost":5090,"best_cost":790,
   "ratio":6437,
   "correction":{"step":"c+o","estimate":800,"true_count":5000,
                 "order":["o","i","c"],"true_cost":790,"saving":4300}}]}
```

| Route | For | What it does |
|-|-|-|
| `POST /join`, `/login`, `/logout` | anyone | Signs a team up, or anyone in or out. Other routes take the token |
| `POST /logout/all` | all accounts | Ends all of the account's tokens for good, including the caller's. It takes no password |
| `POST /password` | all accounts | Takes `old_password` and `new_password`, ends all of the account's sessions, and answers as a login does |
| `POST /contests` | an organizer | Publishes the queries, and lodges their true counts |
| `GET /contests?limit=&from=` | all accounts | Lists contests, newest first. Pass `next` as `from` for more |
| `GET /contests/:id` | all accounts | Shows the queries, with the `steps` to estimate |
| `POST /contests/:id/invitations` | an organizer | Invites a team, as `{"team": "ann"}`, to an invite-only contest |
| `PUT /contests/:id/entry` | a team | Seals an estimate for every step, or replaces its entry |
| `GET /contests/:id/entry` | a team | Shows its own entry |
| `POST /contests/:id/close` | an organizer | Closes the contest for good, and ranks the teams |
| `POST /contests/:id/withdraw` | an organizer | Ends an open contest for good, without judging it |
| `GET /contests/:id/ranking` | all accounts | After closing: each team's rank and cost, and its score in a ratio contest |
| `GET /contests/:id/queries/:name/ranking` | all accounts | After closing, with open results: each team's plan for one query |
| `GET /contests/:id/truth` | all accounts | After closing: the true counts and the best plans |
| `GET /contests/:id/report` | a team | After closing: its own plans and corrections |
| `POST /contests/:id/trial` | all accounts | After closing: judges the estimates that it's sent, and keeps nothing |

`GET /healthz` says that it's up. A refusal is JSON with an `error`, a `message` and, for a bad input,
its `field`. A request that comes too early gets 409 `not_closed`, and one that's too late 409 `closed`.

**Withdraw a mistaken contest, and don't close it.** Closing a contest discloses any true counts that
another shares. A withdrawn one can still be listed and read, with `is_withdrawn` true and `is_closed`
false. Sealing, closing, inviting, withdrawing again, and asking for any ranking, its truth, a report or a
trial get 409 `withdrawn`. A team can still read its own entry, and send that reply unchanged to the
replacement. An entry or a trial accepts its `team` and `sealed_at`, and ignores them, so an entry is
always its sender's, and dated when it's sealed. Any other unknown field gets 400.

**To choose who enters,** publish the contest with `"invite_only": true`, which never changes. Otherwise
one stranger can sign up enough teams to use up its places. Invite each team once it has signed up, by
the name that it logs in with, in any case. An invitation is for that contest alone, and can't be taken
back. A team without one can read the contest as usual, but its entry gets 403 `not_invited`. Inviting
a 1,001st team gets 409. An open contest that isn't invite-only answers 409 `not_invite_only`.

**To show the results by query,** publish the contest with `"open_results": true`, which never changes.
Once it has closed, a query's ranking has its `name`, its `best_cost` and `standings`. Those give each
team's `rank` by true cost on that query, and its `order`, `true_cost` and `ratio`, but never its
estimates or corrections. An unknown query gets 404, before any 409. A closed contest without open
results answers 403 `private_results`, even to an organizer.

**If a token leaks,** send `POST /logout/all` with any token of that account, and log in again. Do that
before any password change, since a thief's wrong passwords can hold that up, but never the logout.
Then check your entries, since one that the thief sealed stands until you replace it.

**If a password leaks,** change it by `POST /password`. A new `ORGANIZER_PASSWORD` is ignored for a name
that exists. If a thief changed an organizer's first, dismiss that account and add another:

    DISMISS_ORGANIZER=olga ORGANIZER_NAME=pia ORGANIZER_PASSWORD='a new password' tmp/main

That shuts olga out for good, even once the setting is gone. Her tokens get 401, she can't log in, and
her name stays taken. Any other organizer can run her contests. Read the log after that start: it warns
if the name to dismiss is no organizer's, or if the new name was already taken.

## How estimates are judged
- **A plan** starts with any table, and joins one more at a time. Each has to share a join condition
  with an earlier one.
- **A step** is a set of tables that some plan produces by a join. Its name has those tables in the
  query's order, as in `c+o`.
- **A plan's cost** is the sum of its steps' row counts, including the last.
- **The tie-break** goes to the plan that, where they first differ, has the table listed earlier.
- **A team's cost** is the sum of its plans' true costs.
- **A plan's ratio** is (its true cost + 1) / (the query's best cost + 1). It's shown in thousandths,
  rounded up, so only a best plan shows 1000.
- **A correction** replaces one estimate with its true count, and plans again. The one that saves
  most is shown, or of equals the first in `steps`. It's `null` if no single correction saves anything,
  which can happen to a bad plan that needs two.

A contest is published with one of two kinds of `scoring`, which never changes. Under both, the lowest
wins, and teams that tie share a rank (1, 1, 3) and are listed by name.
- **`"sum"`,** the default, ranks teams by their cost. So the largest query tends to decide.
- **`"ratio"`** ranks them by the geometric mean of their exact ratios, so every query counts alike. The
  ranking and the report show that mean as `score`, in thousandths, rounded up. Teams tie only if their
  means are exactly equal, so two may show the same score and have different ranks.

Say that the query shop has the best cost 790, and big has 1,000,000. ann misses one, and bob the other:

| Team | On shop | On big | `cost` | Rank by sum | `score` | Rank by ratio |
|-|-|-|-|-|-|-|
| ann | 5,090 (ratio 6437) | 1,000,000 (1000) | 1,005,090 | 1 | 2537 | 2 |
| bob | 790 (1000) | 1,100,000 (1100) | 1,100,790 | 2 | 1049 | 1 |

ann's score is 1000 × √(5091/791 × 1), rounded up.

**`fix_first`** in a report names the query whose correction would improve the team's result most. By sum
that's the largest saving, and by ratio the largest (true cost + 1) / (corrected true cost + 1). So a
team that missed both queries above is told big in a sum contest, and shop in a ratio contest. Of
equals it's the earliest query, and it's `null` if no query has a correction.

A count is a whole number from 0 to 10^12. A contest has up to 50 queries of 2 to 8 tables, and up to
1,000 teams. One of that size took at most 0.3 s to close, under either scoring.

## Trying other estimates
A trial takes the body of an entry, and answers as a report on it would, without `team` and `rank`. You
needn't have entered or been invited, and may try as often as you like. It has to wait until the contest
has closed, since its answer gives true counts away. One for the largest contest took under 0.2 s.

In the contest above, these estimates choose a bad plan that no single correction mends:

```sh
try() { curl -s $api/contests/$id/trial --oauth2-bearer "$ann" --json "{\"estimates\": {\"shop\": $1}}"; }
try '{"c+o": 100, "o+i": 9000, "c+o+i": 90}'
```
```json
{"cost":5090,"best_cost":790,"fix_first":null,"queries":[
  {"name":"shop","order":["c","o","i"],"estimated_cost":190,"true_cost":5090,"best_cost":790,
   "ratio":6437,"correction":null}]}
```

With `c+o` corrected to 5000, or `o+i` to 700, `c+o` still looks the smaller. Correcting both mends it:

```sh
try '{"c+o": 5000, "o+i": 700, "c+o+i": 90}'
```
```json
{"cost":790,"best_cost":790,"fix_first":null,"queries":[
  {"name":"shop","order":["o","i","c"],"estimated_cost":790,"true_cost":790,"best_cost":790,
   "ratio":1000,"correction":null}]}
```

## Limits
- **A full contest needs about 135 MB of memory, for good.** Entries stay there even once a contest has
  ended, at up to 2.7 KB for each query however small it is. The service's limit is `STET_MEMORY`, or else
  the machine's. Allow 300 MB for each full contest of 50 queries that's open to all.
- **Contests that are open to all only get half of memory.** Once the service is using half of its limit,
  or is within about 2 MB of that, a team's first entry in one gets 507 `memory`, and nothing is kept. Any
  other refusal comes first. The rest is left for invited teams, replaced entries, signing up and
  everything else, which are refused from three quarters. Restart with a higher limit to make room.
- **A crowd waits its turn.** On 4 cores, when all 1,000 teams of the largest contest asked at once, their
  reports or trials took up to 22 s, and anything else up to 7 s. Sealing in another contest took under 2 s.
  A request that has waited for a minute gets 503 with `retry-after`, so a larger crowd may have to try again.
  So may a smaller one, on a server that has used half of its memory or has under 500 MB.
- **A crowd's trials wait in memory,** of which large bodies may take a quarter. With the longest names,
  1,000 trials come to 2 GB. So with a limit under 8 GB, they can hold up an entry of over 64 KB, by 20 s
  in a test with 500 MB.
- **Tokens end by themselves.** Each lasts 30 days, which a contest may outlast, so log in again on a 401.
  An account keeps at most 20, and a further login ends the one that has gone unused for longest.
- **Names may look alike.** "ann" and "аnn", with a Cyrillic "а", are two teams in a ranking. So get
  the name to invite from the team itself.
- **A total can give away its parts,** even without open results. The ranking and the true counts may be
  enough to work out a team's cost on a query. With one query, the total is that cost.
- **Restored data forgets all that came after its backup.** A contest that has since closed is open
  again, and takes entries, though its true counts are known. Withdraw it. Later withdrawals, logouts,
  password changes and dismissals are undone too, and have to be repeated.
- **A closed contest can reopen without a restore.** Stop the service before you move or replace its data
  folder. Otherwise closing may answer 204, and the contest still be open after a restart. It can also
  reopen if the end of the data is cut off after a kill. So after any damage, check which contests are
  open, and withdraw any that had ended.

## What's proved
These hold for every query of up to 8 tables and all counts, whenever the code gives an answer. They
trust Stet's libraries for big integers, storage and sign-in, and that no two accounts share a name.

**Plans and scores**
- The planner chooses among just the orders that the organizer's joins allow. Joins that name two of
  the query's tables each, and that allow some order, are never refused.
- A query's steps are just the sets of tables that those orders produce, each once and with its own
  name. No other count affects a plan or its cost.
- The planner's order is the cheapest under the numbers that it's given, and wins the tie-break. It
  never panics or loops forever. A query's true cost is that order's cost under the truth, and a team's
  total is the sum of those.
- A ratio, and a ratio contest's score, are the exact values in thousandths, rounded up. Each is at least
  1000, and is 1000 just if its plans all have the best cost.
- Perfect estimates cost no more than any plan. No entry beats them, on a query or under either scoring.
- A correction saves something, no other would save more, and it's the first of its equals in
  `steps`. If there's none, none would help.
- `fix_first` names the query whose correction helps most under the contest's scoring, or the earliest
  of equals. It's `null` just if no query has a correction. That it goes by the corrected costs shown
  in the report is only tested.

**Requests and reports**
- Each query is stored with its own joins and true counts, and each estimate under the query and the
  step that it was sent for. Estimates pass validation just if they have every step of every
  query, and nothing else.
- A team's report is about its own entry, and has each query's order, costs, ratio and correction as
  above. Its rank, totals and score are the ranking's, and its queries' costs add up to the totals.
- A query's ranking is given just if the contest has that query and open results, and has closed. It has
  a standing for each entry and no other, with the order, true cost and ratio of that team's report, so
  those costs add up to the team's total. A rank there is one more than the number that cost less.
- A trial's estimates are judged just if the contest has closed. Its plans, costs, ratios, corrections,
  score and `fix_first` are as above, and it reads nobody's entry. For the body that a team sealed, each
  of its fields is the same as in that team's report.

**Every route,** including any that's added later
- Only an organizer can create, close or withdraw a contest, or invite a team to one.
- No route can dismiss or rename an account, change its role, or set another account's password.
- Stored true counts are read only by the routes that close a contest, show its truth, rank a query, make
  a report or judge a trial, and only once it's marked as closed. So validating an entry or a trial never
  reads them.
- A withdrawn contest is never closed, ranked or reopened, and its entries never change. Its true
  counts can't be read while it's marked as withdrawn.
- A stored entry is read only for its own team, to work out a closed contest's ranking, or to plan a
  query of a closed contest with open results. Planning gives out just the team's name and join order.
- Only its own team can write an entry, only under its account's name and the time of its sealing, and only
  while the contest is open. An organizer can't enter.
- Queries and true counts never change, a closed contest stays closed, and its ranking never changes.
- A contest's `scoring`, `open_results` and `invite_only` are as it was published, for good.
- Only an open invite-only contest takes invitations, and none is ever removed.
- In an invite-only contest only invited teams have entries, so there are no more entries than
  invitations. Both are limited to 1,000, so an invited team always has a place.
- Stored true counts and entries have one set of counts for each of their contest's queries.
- A closed contest's ranking has each of its stored entries exactly once, under that entry's name and
  with its total and any score, and nothing else. A team's rank is one more than the number that cost
  less, or in a ratio contest, whose exact ratios multiply to less.

**Where the proofs stop**
- They start from a request that has been read from JSON, and end once a result has been worked out.
  That a route asks for the right result, and sends it unchanged, is only tested.
- They assume that the data began empty, and that only this service has changed it. When it opens a data
  folder, it doesn't check that the rankings, entries and invitations there agree.
- **Secrecy is only partly proved.** No code has these three leaks, but the proofs would allow them:
  - A route that shows results could use an unsaved copy of the data, in which a contest is marked as
    closed or as having open results. That would disclose true counts or plans, even after a withdrawal.
    Tests look for this.
  - The organizer's closing route could show the true counts, and then not save the closing.
  - The code that stores true counts and entries could confirm an exact guess at them. A test sends such
    a guess.
- The secrecy rules cover what's stored. They don't cover the requests that bring counts or estimates,
  timing, or someone who can read the data folder. That sealing keeps a team's estimates out of the log
  is only tested.

**Checked on every change:** the limit of 1,000 on a contest's entries, and on its invitations. The
routes also check, before they save them, that counts fit the stored contest's queries.

**Only tested**
- Against a model that tries every order, for drawn queries of up to 6 tables and sparse ones of 7 or
  8: the order that steps and teams are listed in, and the fields of the replies that show a contest's
  joins and steps, an entry, the ranking, a query's ranking, the truth, a report and a trial.
- That a valid request is accepted and saved, the status of each refusal, and the list of contests.
- That signing up can't make an organizer or take a name that's in use.
- That an invitation goes to the team that logs in by that name, and that replies show `is_closed`,
  `is_withdrawn` and a contest's three options as they're stored.
- That a password change ends the old password and its tokens, and that `DISMISS_ORGANIZER` shuts out
  just that organizer, for good. Both are tested against a model, and through crashes and repeats.
- That logging out everywhere ends just that account's tokens, for good, and that their requests which
  are still arriving or waiting are refused too.
- That no reply to a team differs between two sets of true counts before closing or after a
  withdrawal, and that the counts which the organizer sends aren't repeated in an error or the log.
- That no reply to anyone else differs between two entries with the same total and score, without open
  results, or between two with the same plans, with them.
- That a trial changes no row, that its estimates reach neither the disk nor the log, and that no reply to
  anyone else differs with them. The compiler also checks that its route can't save.
- That entries in contests that are open to all stop at half of memory and leave the rest, even when many
  come at once or are replaced over and over.
- That accepted entries survive races and crashes, and that the largest contest closes in time. The
  time that a lone trial takes was only measured.
- That 1,000 teams who ask at once are all answered in a minute, as they would be alone, and don't hold up
  sealing.

To check it all, run `stet prove --thorough` and `stet test --thorough --scripts`. slow/crowded_reads_of_largest.py sends those
crowds to the largest contest, and is run by hand.

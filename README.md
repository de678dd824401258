# Estimates judged by their plans

A database chooses the order of its joins by guessing how many rows each will produce. This HTTP service
runs a contest in making those guesses. An organizer publishes small queries and lodges their true counts,
and teams seal their estimates, which nobody else can read. At closing, the service finds the cheapest join
order under each team's numbers, prices it by the truth, and ranks the teams. It also shows each team the
single correction that would have helped each query most.

## Run a contest
Build and start the service. These two settings create the organizer's account.

```sh
stet build
ORGANIZER_NAME=olga ORGANIZER_PASSWORD='a long password' tmp/main
```

It listens on `HOST` and `PORT` (127.0.0.1:8080), and keeps its data, unencrypted, in the folder `DATA`
(data/). Now run this in another terminal. olga publishes a contest, ann signs up and enters it, olga
closes it, and ann reads her report.

```sh
api=127.0.0.1:8080
field() { python3 -c "import json, sys; print(json.load(sys.stdin)['$1'])"; }
olga=$(curl -s $api/login --json '{"name": "olga", "password": "a long password"}' | field token)
ann=$(curl -s $api/join --json '{"name": "ann", "password": "another password"}' | field token)

id=$(curl -s $api/contests --oauth2-bearer "$olga" --json '{"title": "Spring", "queries": [{
  "name": "shop", "description": "Customers in Oslo, with their orders of tea",
  "tables": ["c", "o", "i"], "joins": [["c", "o"], ["o", "i"]],
  "true_counts": {"c+o": 5000, "o+i": 700, "c+o+i": 90}}]}' | field id)

curl -s -o /dev/null -X PUT $api/contests/$id/entry --oauth2-bearer "$ann" \
  --json '{"estimates": {"shop": {"c+o": 800, "o+i": 900, "c+o+i": 100}}}'

curl -s -X POST $api/contests/$id/close --oauth2-bearer "$olga"
curl -s $api/contests/$id/report --oauth2-bearer "$ann"
```
```json
{"team":"ann","rank":1,"cost":5090,"best_cost":790,"fix_first":"shop","queries":[
  {"name":"shop","order":["c","o","i"],"estimated_cost":900,"true_cost":5090,"best_cost":790,
   "ratio":6437,
   "correction":{"step":"c+o","estimate":800,"true_count":5000,
                 "order":["o","i","c"],"true_cost":790,"saving":4300}}]}
```

ann thought that `c+o` was the smaller join, so her plan starts there, and costs 5,000 + 90 rows. With the
true count for `c+o`, it would have started with `o+i`, and cost 700 + 90.

## How estimates are judged
- **A plan** starts with any table, and joins one more at a time. Each has to share a join condition
  with an earlier one.
- **A step** is a set of tables that some plan produces by a join. Its name has those tables in the
  query's order, as in `c+o`. An entry estimates every step.
- **A plan's cost** is the sum of its steps' row counts, including the last.
- **A team's plan** is the cheapest by its estimates. A tie goes to the plan that, where they first differ,
  has the table listed earlier. The team's `cost` is the sum of its plans' true costs.
- **A plan's ratio** is (its true cost + 1) / (the query's best cost + 1). It's shown in thousandths,
  rounded up, so only a best plan shows 1000.
- **A correction** replaces one estimate with its true count, and plans again. The one that saves most is
  shown, or of equals the first in `steps`. It's `null` if none saves anything, as when a bad plan needs two.

A contest has one of two kinds of `scoring`. Under both, the lowest wins, and teams that tie share a rank
(1, 1, 3) and are listed by name.
- **`"sum"`,** the default, ranks teams by their cost, so the largest query tends to decide.
- **`"ratio"`** ranks them by the geometric mean of their exact ratios, so every query counts alike. That
  mean is shown as `score`, in thousandths, rounded up. Two teams may show the same score and still not tie.

Say that shop's best cost is 790, and big's is 1,000,000. ann misses one query, and bob the other:

| Team | On shop | On big | `cost` | Rank by sum | `score` | Rank by ratio |
|-|-|-|-|-|-|-|
| ann | 5,090 (ratio 6437) | 1,000,000 (1000) | 1,005,090 | 1 | 2537 | 2 |
| bob | 790 (1000) | 1,100,000 (1100) | 1,100,790 | 2 | 1049 | 1 |

A report's `fix_first` names the query whose correction would improve the team's result most. By sum that's
the largest saving, and by ratio the largest (true cost + 1) / (corrected true cost + 1). Of equals it's the
earliest query, and it's `null` if no query has a correction.

## Routes
| Route | For | What it does |
|-|-|-|
| `POST /join`, `/login` | anyone | Signs a team up, or anyone in, and gives the token that other routes take |
| `POST /logout`, `/logout/all` | all accounts | Ends the caller's token, or all of the account's |
| `POST /password` | all accounts | Takes `old_password` and `new_password`, ends all of the account's tokens, and gives a new one |
| `POST /contests` | an organizer | Publishes the queries, and lodges their true counts |
| `GET /contests?limit=&from=` | all accounts | Lists contests, newest first. Pass `next` as `from` for more |
| `GET /contests/:id` | all accounts | Shows the queries, with the `steps` to estimate |
| `POST /contests/:id/invitations` | an organizer | Invites a team, as `{"team": "ann"}` |
| `PUT /contests/:id/entry` | a team | Seals its entry, or replaces it, while the contest is open |
| `GET /contests/:id/entry` | a team | Shows its own entry |
| `POST /contests/:id/close` | an organizer | Closes the contest for good, and ranks the teams. No clock does that |
| `POST /contests/:id/withdraw` | an organizer | Ends an open contest for good, without judging it |
| `GET /contests/:id/ranking` | all accounts | After closing, shows each team's rank, cost and any score |
| `GET /contests/:id/queries/:name/ranking` | all accounts | After closing, with open results, shows each team's plan for one query |
| `GET /contests/:id/truth` | all accounts | After closing, shows the true counts and the best plans |
| `GET /contests/:id/report` | a team | After closing, shows its own plans and corrections |
| `POST /contests/:id/trial` | all accounts | After closing, judges the estimates that it's sent, and keeps nothing |
| `GET /healthz` | anyone | Says that the service is up |

A refusal is JSON with an `error`, a `message` and, for a bad input, its `field`. A request that comes too
early gets 409 `not_closed`, and one that's too late gets 409 `closed`.

## Beyond a first contest
A contest's options, `scoring`, `invite_only` and `open_results`, go beside its title, and never change.

**To choose who enters,** publish with `"invite_only": true`. Otherwise one stranger can sign up enough
teams to use up every place. Invite each team once it has signed up, by the name that it logs in with, in
any case. An invitation is for that contest alone, and can't be taken back. A team without one can read the
contest, but its entry gets 403 `not_invited`.

**To show the results by query,** publish with `"open_results": true`. A query's ranking then gives each
team's `rank`, `order`, `true_cost` and `ratio` on that query, but never its estimates or corrections.
Without that option, even an organizer gets 403 `private_results`.

**Withdraw a mistaken contest, and don't close it,** since closing discloses any true counts that its
replacement shares. It can still be listed and read, with `is_withdrawn` true, and a team can send the reply
that shows its entry, unchanged, to the replacement. Sealing, inviting, ending it again and asking for any
result get 409 `withdrawn`.

**To retry an entry safely,** send it with an `idempotency-key` header of your choosing. For a day, a repeat
of that request gets the first reply and isn't sealed again, so a late repeat can't replace a newer entry.
That stops being certain when memory is short, as the limits below say.

**To try other estimates,** send the body of an entry as a trial. It's answered as a report would be, without
`team` and `rank`. You needn't have entered or been invited, and may try as often as you like. To go on with
the example, these estimates choose a bad plan that no single correction mends:

```sh
curl -s $api/contests/$id/trial --oauth2-bearer "$ann" \
  --json '{"estimates": {"shop": {"c+o": 100, "o+i": 9000, "c+o+i": 90}}}'
```
```json
{"cost":5090,"best_cost":790,"fix_first":null,"queries":[
  {"name":"shop","order":["c","o","i"],"estimated_cost":190,"true_cost":5090,"best_cost":790,
   "ratio":6437,"correction":null}]}
```

## Limits
- **A contest has up to 50 queries** of 2 to 8 tables. It takes 1,000 teams and 1,000 invitations, and
  another gets 409. A count is a whole number from 0 to 10^12. The largest contest took at most 0.3 s to
  close, and a trial on it under 0.2 s.
- **A full contest needs about 135 MB of memory, for good.** Entries stay there after it has ended, at up to
  2.7 KB for each query however small. The service's limit is `STET_MEMORY`, or else the machine's. Allow
  300 MB for each full contest of 50 queries that's open to all.
- **Contests that are open to all only get half of memory.** From about 2 MB short of half, a team's first
  entry in one gets 507 `memory`, unless it's refused for another reason. Everything else, such as invited
  teams, replaced entries and signing up, is refused from three quarters. Restart with a higher limit to
  make room.
- **Idempotency keys are then rationed.** Once half of memory is used, each entry that a team sends to a
  contest that's open to all uses its allowance of 10 a day, with or without a key. Past that, its entries
  are still sealed, but even a key that was kept is ignored, so a late repeat can replace a newer entry.
- **A crowd waits its turn.** On 4 cores, when all 1,000 teams of the largest contest asked at once, their
  reports or trials took up to 22 s, and anything else up to 7 s. Sealing in another contest took under 2 s.
  A request that has waited for a minute gets 503 with `retry-after`. So may some of a smaller crowd, on a
  server that has used half of its memory or has under 500 MB.
- **A crowd's trials wait in memory,** of which large bodies may take a quarter. With the longest names,
  1,000 trials come to 2 GB. So with a limit under 8 GB, they can hold up an entry of over 64 KB, by 20 s
  in a test with 500 MB.
- **A token lasts 30 days,** which a contest may outlast, so log in again on a 401. An account keeps at most
  20, and a further login ends the one that has gone unused for longest.
- **Names may look alike.** "ann" and "аnn", with a Cyrillic "а", are two teams. So get the name to invite
  from the team itself.
- **A total can give away its parts,** even without open results. The ranking and the true counts may be
  enough to work out a team's cost on a query. With one query, the total is that cost.

## If something goes wrong
**If a token leaks,** send `POST /logout/all` with any token of that account, and log in again. Do that
before any password change, since a thief's wrong passwords can hold that up, but never the logout.
Then check your entries, since one that the thief sealed stands until you replace it.

**If a password leaks,** change it by `POST /password`. A new `ORGANIZER_PASSWORD` is ignored for a name
that exists. If a thief changed an organizer's first, dismiss that account and add another:

    DISMISS_ORGANIZER=olga ORGANIZER_NAME=pia ORGANIZER_PASSWORD='a new password' tmp/main

That shuts olga out for good, even once the setting is gone, and her name stays taken. Any organizer can run
any contest. The log warns if the name to dismiss is no organizer's, or if the new name was already taken.

**Restored data forgets all that came after its backup.** A contest that has since closed takes entries
again, though its true counts are known, so withdraw it. Later withdrawals, logouts, password changes and
dismissals have to be repeated.

**A closed contest can also reopen without a restore.** That can happen if the data folder is moved or
replaced while the service runs, even though closing answered 204, or if the end of the data is cut off after
a kill. So stop the service before you touch that folder. After any damage, withdraw each contest that had
ended and is open again.

## What's proved
These hold for every query and all counts, whenever the code gives an answer.

**Plans and costs**
- The planner chooses among just the orders that the organizer's joins allow. Joins that each name two of
  the query's tables, and that allow some order, are never refused.
- A query's steps are just the sets of tables that those orders produce, each once and with its own
  name. No other count affects a plan or its cost.
- The planner finds the cheapest order under the numbers that it's given, with the tie-break above, and
  never panics or loops forever.
- True costs, totals, ratios, scores, corrections and `fix_first` are as "How estimates are judged" says.
  A ratio or a score is at least 1000, and is 1000 just if its plans all have the best cost.
- Perfect estimates cost no more than any plan. No entry beats them, on a query or under either scoring.

**Requests and results**
- Each query is stored with its own joins and true counts, and each estimate under the query and the step
  that it was sent for. Estimates pass validation just if they have every step, and nothing else.
- A closed contest's ranking has each entry exactly once, with its name, total and any score, and nothing
  else. A team's rank is one more than the number that did better, by their exact totals or ratios.
- A team's report is about its own entry. Its rank, totals and score are the ranking's, and its queries'
  costs add up to the totals.
- A query's ranking is given just if the contest has that query and open results, and has closed. It has
  each entry and no other, with the order, true cost and ratio of that team's report. A rank there is one
  more than the number that cost less.
- A trial is judged just if the contest has closed, and reads nobody's entry. For the body that a team
  sealed, each of its fields is the same as in that team's report.

**Every route,** including any that's added later
- Only an organizer can create, close or withdraw a contest, or invite a team to one.
- No route can dismiss or rename an account, change its role, or set another account's password.
- Stored true counts are read only to close a contest, show its truth, rank a query, make a report or judge
  a trial, and only once it's marked as closed. So validation never reads them.
- A stored entry is read only for its own team, to rank a closed contest, or to plan a query of a closed
  contest with open results. Planning gives out just the team's name and join order.
- Only its own team can write an entry, under its account's name and the time of its sealing, and only while
  the contest is open. An organizer can't enter.
- A contest's queries, true counts and options never change. Its true counts and each of its entries have
  one set of counts for each query. A closed contest stays closed, and its ranking never changes.
- A withdrawn contest is never closed, ranked or reopened, and its entries never change. Its true counts
  can't be read while it's marked as withdrawn.
- Only an open invite-only contest takes invitations, and none is ever removed. Only invited teams have
  entries there, so they can't outnumber the invitations, and each invited team has a place.

The limit of 1,000 on a contest's entries and invitations isn't proved, but is checked on every change. The
routes also check, before they save them, that counts fit the stored contest's queries.

### Where the proofs stop
- They trust Stet's libraries for big integers, storage and sign-in, and that no two accounts share a name.
- They start from a request that has been read from JSON, and end once a result has been worked out.
- They assume that the data began empty, and that only this service has changed it. When it opens a data
  folder, it doesn't check that the rankings, entries and invitations there agree.
- **Secrecy is only partly proved.** No code has these three leaks, but the proofs would allow them:
  - A route that shows results could use an unsaved copy of the data, in which a contest is marked as
    closed or as having open results. That would disclose true counts or plans, even after a withdrawal.
    Tests look for this.
  - The organizer's closing route could show the true counts, and then not save the closing.
  - The code that stores true counts and entries could confirm an exact guess at them. A test sends such
    a guess.
- The secrecy rules cover what's stored. They don't cover the requests that bring counts or estimates,
  timing, or someone who can read the data folder.

## What's only tested
- Each route asks for the right result and sends it unchanged, with steps and teams listed in the right
  order. `fix_first` goes by the corrected costs that the report shows. The tests compare replies with a model
  that tries every order, for drawn queries of up to 6 tables and sparse ones of 7 or 8.
- A valid request is accepted and saved, and each refusal has the right status. The list of contests is
  right, and replies show a contest's options and how it has ended.
- Signing up can't make an organizer or take a name that's in use, and an invitation goes to the team that
  logs in by that name.
- A password change ends the old password and its tokens, and `DISMISS_ORGANIZER` shuts out just that
  organizer. Logging out everywhere ends just that account's tokens, even for requests that are still
  arriving or waiting. All three survive crashes and repeats.
- No reply to a team differs between two sets of true counts, before closing or after a withdrawal. The
  counts that the organizer sends aren't repeated in an error, and neither they nor a team's estimates reach
  the log.
- Without open results, no reply to anyone else differs between two entries with the same total and score.
  With them, none differs between two with the same plans.
- A trial changes no row, its estimates don't reach the disk, and no reply to anyone else differs with them.
  The compiler also checks that its route can't save.
- Entries in contests that are open to all stop at half of memory and leave the rest, even when many come at
  once or are replaced over and over. Idempotency keys work, and are rationed, as above.
- Accepted entries survive races and crashes, and the largest contest closes in time. The time that a lone
  trial takes was only measured.
- When 1,000 teams ask at once, each is answered within a minute as it would be alone, and sealing isn't held
  up.

To check it all, run `stet prove --thorough` and `stet test --thorough --scripts`. The crowds for the largest
contest take longer, so run slow/crowded_reads_of_largest.py by hand. NOTES.md has the finer rules.

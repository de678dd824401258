# Notes

## Rules that must always hold
1. Nobody, not even an organizer, is told a true count before closing, and no validation error or trial
   gives one away. A withdrawn contest never discloses one, and is never judged or reopened.
2. I'm asked to estimate every step that an allowed order takes, and each count is used for the query
   and the step that it was sent for.
3. Every team's plan is the cheapest under its own numbers, of the join orders that the organizer's
   joins allow, with the same cost formula and tie-break, and is priced by the truth.
4. Perfect estimates get the best possible cost, and a score of 1000 by ratio. No entry beats them.
5. The correction that I'm shown is the one that would have helped that query most, and `fix_first`
   names the query whose correction would have helped my result most, under the contest's scoring.
6. In a sum contest, a team that cost less than mine ranks above me, and one that cost the same shares
   my rank. In a ratio contest that goes for the product of our exact ratios, however small the
   difference.
7. If my entry was accepted before closing, the ranking has it exactly once, under my name and at my
   total. My report and the results by query agree, and my costs in each add up to that total.
8. Nobody else can read or change my entry. Whatever `team` and `sealed_at` I send, it's mine alone, and
   is judged by its estimates alone.
9. Nobody else is shown my plan or my cost on a query, unless the contest has open results and has
   closed. Even then, my estimates stay my own. But every ranking shows every team's totals, even where
   a rival can work out a plan or a cost from them.
10. A trial is judged just as an entry is, so for the estimates that I sealed, each of its fields is the
    same as in my report. It changes no entry, ranking or report, and nobody else sees what I tried.
11. A contest's queries, true counts and options never change. After closing, nor do its entries or its
    ranking.
12. Only an organizer can create, close or withdraw a contest, or invite a team to one.
13. In an invite-only contest only invited teams have entries, and each invited team has a place.
14. Access that has ended stays ended, whatever its holder keeps sending. That goes for a dismissed
    organizer, for a password or a token from before a password change, and for a token from before its
    account logged out everywhere. Wrong passwords never hold that logout up.
15. No route can dismiss or rename an account, change its role, or set another account's password.
16. Entries in contests that are open to all never take the memory that's left for invited teams.
17. If all 1,000 teams of the largest contest ask for a result at once, each is answered within a minute
    on 4 cores, and sealing in another contest still takes under five seconds.

## Other rules
Contests
- The name of a query or a table is 1 to 32 ASCII letters, digits or underscores, and case matters. A title
  may take 200 bytes and can't be blank, a description may take 4,000, and the body of a contest, an entry or
  a trial 4 MiB.
- A join that's listed twice counts once. To join a table to itself, list it under two names.
- True counts needn't agree with each other, and nor need estimates. Only their range is checked.
- A count may be written as `100` or `100.0`, but not with an exponent, as in `1e2`.
- A page of contests has 50, unless `limit` asks for 1 to 200.
- An invitation with a name that's no team's gets 400, whatever state its contest is in. An open contest
  that isn't invite-only answers 409 `not_invite_only`. No route lists a contest's invitations.

Entries and results
- An entry or a trial with a missing or unknown query, step or field is refused whole, and any earlier entry
  stands. That 400 comes before any 409.
- An entry or a trial accepts `team` as any text and `sealed_at` as any RFC 3339 time, and ignores both.
  Anything else there, including `null`, gets 400.
- An entry can't be withdrawn. A team that's already in a full contest may still replace its entry.
- First entries in contests that are open to all are saved 16 at a time. One that has waited for 20 s gets
  503 `busy`.
- A team's allowance of 10 entries a day is shared by all of the contests that are open to all, and a
  restart renews it. A repeat uses it too, and so does an entry that's refused after passing validation.
- A team that didn't enter isn't ranked, and gets 404 for its entry and its report.
- Teams that tie are listed by the bytes of their names, so "Zed" comes before "ann".
- The ranking of an unknown query gets 404, before any 409, and that comes before 403 `private_results`.

Accounts
- Anyone who can reach the service may sign up as a team, even an organizer under another name.
- No two accounts share a name, even in a different case, and no account can be deleted.
- Someone who keeps guessing passwords can delay other logins from the same address, even an organizer's.
- A wrong `old_password` gets 403 `bad_password`, even if its account logged out while it waited. The new
  password may be the same as the old one.
- `POST /logout/all` takes no password and ignores an `idempotency-key`, so it runs each time. It works when
  memory is full.
- A team whose password a thief changes first has lost that account, since only an organizer can be
  dismissed. It can sign up under another name and be invited again, but the thief keeps the old name's
  invitations and entries.
- `DISMISS_ORGANIZER` takes one name, in any case. It may be the last organizer's, or the one that the
  same start adds. A dismissed organizer's tokens get 401, and its login gets 403 `shut_out`, or 401 with a
  wrong password.
- A dismissed organizer's invitations stand. So a thief who invited their own teams keeps those places,
  and the cure is to withdraw the contest.

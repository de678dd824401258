# Notes

## Rules that must always hold
1. Nobody is told a true count before closing, not even by a validation error or a trial. A withdrawn
   contest never discloses one, and is never judged or reopened.
2. I'm asked to estimate every step that an allowed order takes, and each count is used for the query
   and the step that it was sent for.
3. Every team's plan is the cheapest under its own numbers, of the join orders that the organizer's
   joins allow, with the same cost formula and tie-break, and is priced by the truth.
4. Perfect estimates get the best possible cost, and a score of 1000 by ratio. No entry beats them.
5. The correction that I'm shown is the one that would have helped that query most, and `fix_first`
   names the query whose correction would have helped my result most, under the contest's scoring.
6. In a sum contest, a team that cost less than mine ranks above me, and one that cost the same shares
   my rank. In a ratio contest that goes for the product of our exact ratios, however small the
   difference.
7. If my entry was accepted before closing, the ranking has it exactly once, under my name and at my
   total. My report and the results by query agree, and my costs in each add up to that total.
8. Nobody else can read or change my entry. Whatever `team` and `sealed_at` I send, it's mine alone, and
   is judged by its estimates alone.
9. Nobody else is shown my plan or my cost on a query, unless the contest has open results and has
   closed. Even then, my estimates stay my own. But every ranking shows every team's totals, even where
   a rival can work out a plan or a cost from them.
10. A trial is judged just as an entry is, so for the estimates that I sealed, each of its fields is the
    same as in my report. It changes no entry, ranking or report, and nobody else sees what I tried.
11. A contest's queries, true counts and options never change. After closing, nor do its entries or its
    ranking.
12. Only an organizer can create, close or withdraw a contest, or invite a team to one.
13. In an invite-only contest only invited teams have entries, and each invited team has a place.
14. Access that has ended stays ended, whatever its holder keeps sending. That goes for a dismissed
    organizer, for a password or a token from before a password change, and for a token from before its
    account logged out everywhere. Wrong passwords never hold that logout up.
15. No route can dismiss or rename an account, change its role, or set another account's password.
16. Entries in contests that are open to all never take the memory that's left for invited teams.
17. If all 1,000 teams of the largest contest ask for a result at once, each is answered within a minute
    on 4 cores, and sealing in another contest still takes under five seconds.

## Other rules
- A plan joins one table at a time, with no cross products, so bushy plans aren't considered. It costs
  the sum of the rows that its joins produce.
- A sealed entry is hidden, but its team may replace it while the contest is open.
- A contest closes when an organizer says so. There's no deadline by the clock.
- Anyone who can reach the service may sign up as a team, or as several, and enter any contest that
  isn't invite-only. So may an organizer, under another name.
- Closing discloses the true counts and the ranking to everyone who's signed in, invited or not. A
  team's estimates and its report stay its own, and not even an organizer sees them. With open results,
  the same people see each team's order, true cost and ratio on each query.
- Names may look alike. "ann" and "аnn", with a Cyrillic "а", are two teams.
- Restored data is taken as it is. A contest that ended after the backup is open again, even if its
  true counts are known.
- An organizer is an account that the server's settings created. Starting with a name that no account
  has adds another, and any of them may run any contest. No account can be renamed or deleted.
- `DISMISS_ORGANIZER` takes one name, in any case. It may be the last organizer's, or the one that the
  same start adds. A dismissed organizer's login gets 403 `shut_out`, or 401 with a wrong password.
- A dismissed organizer's invitations stand. So a thief who invited their own teams keeps those places,
  and the cure is to withdraw the contest.
- A team whose password a thief changes first has lost that account, since only an organizer can be
  dismissed. It can sign up under another name and be invited again, but the thief keeps the old name's
  invitations and entries.
- A wrong `old_password` gets 403 `bad_password`. The new password may be the same as the old one.
- `POST /logout/all` ignores an `idempotency-key`, so it runs each time, and it works when memory is full.
- Not even an organizer can read the true counts back before closing.
- True counts needn't agree with each other, and nor need estimates. Only their range is checked.
- A count may be written as `100` or `100.0`, but not with an exponent, as in `1e2`.
- An entry with a missing or unknown query or step is refused whole, and the earlier entry stands.
  It gets 400 even if the contest has closed or was withdrawn.
- In an entry or a trial, `team` may be any text and `sealed_at` any RFC 3339 time. Anything else there,
  including `null`, gets 400.
- Only a closed contest takes trials, since they disclose true counts (rule 1). An open one
  answers 409 `not_closed` and a withdrawn one 409 `withdrawn`, even to an organizer. As for an entry, a
  bad body gets its 400 first.
- An invitation with a name that's no team's gets 400 whatever state its contest is in. No route
  lists a contest's invitations.
- An entry can't be withdrawn. A team that's already in a full contest may still replace its entry.
- Once half of memory is used, each entry that a team sends to a contest that's open to all uses its
  allowance of 10 a day, with or without an `idempotency-key`. Past that, even a key that was kept is
  ignored, so a late repeat can replace a newer entry.
- A team that didn't enter isn't ranked, and gets 404 for its entry and its report.
- No two accounts share a name, even in a different case.
- Teams that tie are listed by the bytes of their names, so "Zed" comes before "ann".
- A join that's listed twice counts once. To join a table to itself, list it under two names.
- The name of a query or a table is 1 to 32 ASCII letters, digits or underscores, and case matters.
  A title may take 200 bytes, a description 4,000, and the body of a contest, an entry or a trial
  4 MiB.

# Notes

## Open questions
- May a replaced entry lose its `idempotency-key` when memory is short? The ticket leaves the second half
  of memory to replaced entries, but strangers could fill it with those keys, which breaks rule 22. So the
  keys are rationed, as Other rules says. A late repeat of an entry whose key wasn't kept is sealed again,
  even over a newer one.

## Rules that must always hold
1. Nobody is told a true count before closing, not even by a validation error or a trial.
2. Every team's plan is the cheapest under its own numbers, of the join orders that the organizer's
   joins allow, with the same cost formula and tie-break, and is priced by the truth.
3. Perfect estimates score the best possible cost, or 1000 by ratio, and no entry beats them.
4. The correction that I'm shown is the one that would have helped that query most, and `fix_first`
   names the query whose correction would have helped my result most, under the contest's scoring.
5. In a sum contest, a team that cost less than mine ranks above me, and one that cost the same shares
   my rank. In a ratio contest that goes for the product of our exact ratios, however small the
   difference.
6. Nobody else can read or change my entry, and one that was accepted before closing is judged.
7. The queries and true counts never change, and after closing, nor do the entries or the ranking.
8. I'm asked to estimate every step that an allowed order takes, and each count is used for the query
   and the step that it was sent for.
9. The ranking has my entry exactly once, under my name and at my total, and my report adds up to that.
10. Only an organizer can create, close or withdraw a contest, or invite a team to one.
11. A withdrawn contest never discloses a true count, and is never judged or reopened.
12. In an invite-only contest only invited teams have entries, and each invited team has a place.
13. A dismissed organizer can do nothing, and nor can a password or token from before a password change.
14. No route can dismiss or rename an account, change its role, or set another account's password.
15. A contest's `scoring` and `open_results` never change.
16. Nobody else is shown my plan or my cost on a query, unless the contest was published with open
    results and has closed. Even then, my estimates stay my own.
17. The results by query agree with my report, and my costs in them add up to my cost in the ranking.
18. The ranking shows every team's totals, with or without open results. That holds even where a rival
    can work out a plan or a cost from them, as in a contest with one query.
19. A trial is judged just as an entry is. If I try the estimates that I sealed, each of its fields is
    the same as in my report.
20. A trial changes no entry, ranking or report, and nobody else sees the estimates that I tried.
21. Once I've logged out everywhere, no earlier token of mine can do anything, whatever its holder keeps
    sending. Wrong passwords never hold that logout up.
22. Entries in contests that are open to all never take the memory that's left for invited teams.
23. If all 1,000 teams of the largest contest ask for a result at once, each is answered within a minute
    on 4 cores, and sealing in another contest still takes under five seconds.
24. Whatever `team` and `sealed_at` I send, my entry is mine alone, and is judged by its estimates alone.

## Other rules
- A plan joins one table at a time, with no cross products, so bushy plans aren't considered. It costs
  the sum of the rows that its joins produce.
- A sealed entry is hidden, but its team may replace it while the contest is open.
- A contest closes when an organizer says so. There's no deadline by the clock.
- Anyone who can reach the service may sign up as a team, or as several, and enter any contest that
  isn't invite-only. So may an organizer, under another name.
- Closing discloses the true counts and the ranking to everyone who's signed in, invited or not. A
  team's estimates and its report stay its own, and not even an organizer sees them. With open results,
  the same people see each team's order, true cost and ratio on each query.
- Names may look alike. "ann" and "аnn", with a Cyrillic "а", are two teams.
- Restored data is taken as it is. A contest that ended after the backup is open again, even if its
  true counts are known.
- An organizer is an account that the server's settings created. Starting with a name that no account
  has adds another, and any of them may run any contest. No account can be renamed or deleted.
- `DISMISS_ORGANIZER` takes one name, in any case. It may be the last organizer's, or the one that the
  same start adds. A dismissed organizer's login gets 403 `shut_out`, or 401 with a wrong password.
- A dismissed organizer's invitations stand. So a thief who invited their own teams keeps those places,
  and the cure is to withdraw the contest.
- A team whose password a thief changes first has lost that account, since only an organizer can be
  dismissed. It can sign up under another name and be invited again, but the thief keeps the old name's
  invitations and entries.
- A wrong `old_password` gets 403 `bad_password`. The new password may be the same as the old one.
- `POST /logout/all` ignores an `idempotency-key`, so it runs each time, and it works when memory is full.
- Not even an organizer can read the true counts back before closing.
- True counts needn't agree with each other, and nor need estimates. Only their range is checked.
- A count may be written as `100` or `100.0`, but not with an exponent, as in `1e2`.
- An entry with a missing or unknown query or step is refused whole, and the earlier entry stands.
  It gets 400 even if the contest has closed or was withdrawn.
- In an entry or a trial, `team` may be any text and `sealed_at` any RFC 3339 time. Anything else there,
  including `null`, gets 400.
- Only a closed contest takes trials, since they disclose true counts (rules 1 and 11). An open one
  answers 409 `not_closed` and a withdrawn one 409 `withdrawn`, even to an organizer. As for an entry, a
  bad body gets its 400 first.
- An invitation with a name that's no team's gets 400 whatever state its contest is in. No route
  lists a contest's invitations.
- An entry can't be withdrawn. A team that's already in a full contest may still replace its entry.
- Once half of memory is used, an `idempotency-key` only counts on 10 of a team's entries a day in contests
  that are open to all, since keys take memory too (rule 22). The others are sealed as if they had no key.
- A team that didn't enter isn't ranked, and gets 404 for its entry and its report.
- No two accounts share a name, even in a different case.
- Teams that tie are listed by the bytes of their names, so "Zed" comes before "ann".
- A join that's listed twice counts once. To join a table to itself, list it under two names.
- The name of a query or a table is 1 to 32 ASCII letters, digits or underscores, and case matters.
  A title may take 200 bytes, a description 4,000, and the body of a contest, an entry or a trial
  4 MiB.

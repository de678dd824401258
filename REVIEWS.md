# Reviews

## 2027-01-09, of commit 5187127
**No bug found.** All of this was tried on the built server:
- 250 drawn contests, with 2 to 8 tables, both scorings, many ties, and counts of 0 and 10^12. Every
  report, trial, ranking and truth matched a separate model that tries each order, in exact fractions.
  The reports and rankings were the same after a restart, and the list of contests was in order.
- Odd numbers, repeated keys, names, paths and cursors. A bad body got the same 400 as an entry and as
  a trial. Strangers were refused, and a repeated idempotency key gave nobody another's reply.
- 16 teams replacing their entries while the contest closed, the server was killed, or both, 24 times.
  No accepted entry was lost or left unranked.
- Each data file cut short, altered or removed, the journal replaced while in use, the folder reached
  through a link, and two servers on one folder. The server refused, or kept the data, but for item 2.
- 1,000 teams on 50 queries of 8 tables: closing took 0.3 s, and a report or a trial under 0.1 s. Bodies
  of nearly 4 MiB were answered in about 0.1 s. Nothing panicked.

### For the owner to decide
These follow from gaps that README.md or NOTES.md names, or from how the server library works.
1. **Strangers can keep a team out of an invite-only contest, by using up memory.** A 1 KB entry for 50
   two-table queries takes 100 KB for good. With `STET_MEMORY=200M`, 400 new accounts sent entries to
   four other contests that were open to all, and filled it in 3 s. An invited team's entry then got
   507, though closing still worked. Strangers can add at most 100 MB for each contest that's open to
   all, so it's a risk only on a small machine, or once there have been many of those.
2. **A closed contest can reopen, with its true counts known.** After I restored an earlier copy of the
   data, ann sealed the true counts, and got 200. It also reopened in two ways that README.md doesn't give:
   - I killed the server just after a closing, and cut the last 100 bytes of records from its journal.
     The log says that an incomplete line was removed, but not what it was.
   - I moved the data folder aside while the server ran, and put a copy in its place. Closing answered
     204, with no warning, but the contest was open after a restart.
3. **A team can pass for another.** Besides the Cyrillic case, "ａｎｎ" signs up beside "ann", "a b" with
   two spaces beside "a b" with one, and the Kelvin sign beside "K". Each needs its own invitation.
4. **Whoever learns a team's password can take its entries for good.** Once I had changed it, the team's
   own token got 401, and mine read its entry. No organizer can give the account back.
5. **Wrong passwords delay the organizer.** While one caller at the same address kept guessing, the
   organizer's own login took 49 s. A contest stays open until an organizer closes it.
6. **Trials have no rate limit.** One account sent 400 of the largest, 200 at a time. All were answered,
   in 6.4 s, and another team's request for the ranking wasn't held up.

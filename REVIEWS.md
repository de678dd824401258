# Reviews

## 2027-01-09, of commit 5187127
**No bug found.** All of this was tried on the built server:
- 250 drawn contests, with 2 to 8 tables, both scorings, many ties, and counts of 0 and 10^12. Every
  report, trial, ranking and truth matched a separate model that tries each order, in exact fractions.
  The reports and rankings were the same after a restart, and the list of contests was in order.
- Odd numbers, repeated keys, names, paths and cursors. A bad body got the same 400 as an entry and as
  a trial. Strangers were refused, and a repeated idempotency key gave nobody another's reply.
- 16 teams replacing their entries while the contest closed, the server was killed, or both, 24 times.
  No accepted entry was lost or left unranked.
- Each data file cut short, altered or removed, the journal replaced while in use, the folder reached
  through a link, and two servers on one folder. The server refused, or kept the data, but for item 2.
- 1,000 teams on 50 queries of 8 tables: closing took 0.3 s, and a report or a trial under 0.1 s. Bodies
  of nearly 4 MiB were answered in about 0.1 s. Nothing panicked.

### For the owner to decide
These follow from gaps that README.md or NOTES.md names, or from how the server library works.
1. **Strangers can keep a team out of an invite-only contest, by using up memory.** A 1 KB entry for 50
   two-table queries takes 100 KB for good. With `STET_MEMORY=200M`, 400 new accounts sent entries to
   four other contests that were open to all, and filled it in 3 s. An invited team's entry then got
   507, though closing still worked. Strangers can add at most 100 MB for each contest that's open to
   all, so it's a risk only on a small machine, or once there have been many of those.
2. **A closed contest can reopen, with its true counts known.** After I restored an earlier copy of the
   data, ann sealed the true counts, and got 200. It also reopened in two ways that README.md doesn't give:
   - I killed the server just after a closing, and cut the last 100 bytes of records from its journal.
     The log says that an incomplete line was removed, but not what it was.
   - I moved the data folder aside while the server ran, and put a copy in its place. Closing answered
     204, with no warning, but the contest was open after a restart.
3. **A team can pass for another.** Besides the Cyrillic case, "ａｎｎ" signs up beside "ann", "a b" with
   two spaces beside "a b" with one, and the Kelvin sign beside "K". Each needs its own invitation.
4. **Whoever learns a team's password can take its entries for good.** Once I had changed it, the team's
   own token got 401, and mine read its entry. No organizer can give the account back.
5. **Wrong passwords delay the organizer.** While one caller at the same address kept guessing, the
   organizer's own login took 49 s. A contest stays open until an organizer closes it.
6. **Trials have no rate limit.** One account sent 400 of the largest, 200 at a time. All were answered,
   in 6.4 s, and another team's request for the ranking wasn't held up.

## 2027-01-09, a second review, of commit 928425f
**No bug found.** This looked where the review above didn't, on the built server:
- Data written by the builds of the three earlier tickets (63dfb65, a37c220 and 915d838), opened directly
  and through each in turn, after a stop and after a kill. Every contest, entry and result read as before,
  and 307 trials of old entries matched their reports. Going back, an older build refused data with a
  withdrawal or an option that it didn't know, and kept a dismissed organizer out.
- Saves that fail, by a limit on the size of files. Each got 507, and a closing that failed disclosed
  nothing. After a kill, just the accepted entries and closings were there.
- 1,060 teams racing for 1,000 places, and for 1,000 invitations. Exactly 1,000 got in and were ranked.
  Replacing an entry for the largest contest 9,000 times grew neither memory nor the data folder.
- Misspelled options, joins of three tables, other encodings and methods, invisible characters in names,
  and 4 MiB bodies of tiny keys, one key or one number. Each bad one was refused, and nothing panicked.
  Estimates, accepted or refused, didn't reach the log.
- Missing, short and taken organizer settings, logging out, and a late retry of an entry under its
  idempotency key, which didn't undo the entry that had replaced it.
- Strangers who stalled 1,600 uploads, sent 600 trials at once, or used up the room for idempotency keys
  with `STET_MEMORY=200M`. Another team could still seal its entry.

### For the owner to decide
The first two are how the server library holds off callers.
1. **A stolen token can block the password change that would end it.** With ann's token, but not her
   password, I sent 40 wrong `old_password`s a second to `POST /password`. ann, at another address and with
   the right one, waited as `retry-after` said, and got 429 all 60 times in 3 minutes. My token then replaced
   her perfect entry, and she was ranked at 5090 and not 790. It blocks an organizer's change too, but an
   organizer can be dismissed. ann did get through by retrying every 10 ms, on her 1,578th try. README.md
   gives the password change as the cure for a leak, and doesn't mention this.
2. **A crowd just after closing gets some 503s.** On 4 cores and the largest contest, 300 teams asking at once
   were all answered. Of 1,000, 166 got 503 for their report, 164 for a trial and 527 for a query's ranking.
   So clients have to retry. The ranking and the truth were always answered.
3. **An entry can't be sent on just as it's read.** README.md says to read it from a withdrawn contest, to
   send to the replacement. That reply gets 400 `unknown_name` until all but `estimates` is taken out.
4. **Neither README.md nor NOTES.md says that tokens end by themselves.** A 21st login ended one of the
   account's other tokens, and the log says that each lasts 30 days, which a contest may outlast.

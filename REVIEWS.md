# Reviews

## 2027-01-08, of a181207

**No bug found.** All of this was tried on the built server:
- 7,000 random airports in four time zones, with permits, beds and an added child, against a new model
  that steps by half hours. They agreed on every route's cost, apart from stays that end on the minute's
  margin, which the model can't show.
- 38,000 random writes of every kind, at odd seconds. None panicked, overfilled an area or spent a permit
  twice. No refusal changed anything, no added child changed another group, and the histories added up.
- The edges of closings, stays and dates (1970 to 9998), odd names, and other lists' page cursors.
- Strangers, agents, repeated keys, 16 callers after one bed, permit or entry, a kill while busy, a second
  server on the same folder, a journal cut short (it refuses to start), and the first release's data.
- 5,000 bookings in one area, and new tables for 80,000 parties, which were all reviewed in 23 s.

Not tried: a change of the clocks, or any scan more than a few minutes after its pass was issued. The
project's own tests cover both.

### For the owner to decide

Each of these was seen, and is as README.md or NOTES.md says, but could hurt someone. The worst is first.

1. **A baby who's noticed after the border keeps an unspent permit.** Ann is scanned in, so adding her baby
   gets 409 `group_inside`. After her exit the baby is added, with the single-entry permit V3. Another
   party that lists V3 then gets passes on it. Should staff be able to record that entry? This goes with
   the open question in NOTES.md.
2. **A supervisor who has left can't be shut out.** After a restart with a new `ADMIN_NAME`, removing the old
   supervisor gets 403, and their session still reads papers and replaces the tables. A new
   `ADMIN_PASSWORD` for the old name is ignored, and the old password still works.
3. **A typing slip in an added child's passport costs the family its beds.** Ann has a hotel bed, and Raj is
   added with an expiry of 2004 for 2040. That gets 200, and cancels the booking. Another family takes the
   beds, so once his passport is corrected, booking again gets `no_beds`. Should such a child be refused?
4. **A child who's added by mistake can't be removed,** short of closing the party. Nothing notices the same
   passport twice in one party, either. Raj was in the country with Ann, was added to Bo as `raj2`, and was
   let in again on the same passport. Rule 10 only speaks of other parties.
5. **Two single-entry permits for two nights may not count.** The route enters on the 10th and the 11th, and
   Ann's permits begin on the 10th and the 11th. She gets no passes, and needs an `entry_permit`, because
   both have to be valid from the first entry.
6. **Someone who misses their flight while in the country is on no list.** Until staff rebook them, they have
   no need, `?need=rebooking` leaves them out, and their exit scan gets 409 `too_late`.
7. **A party that's spread over many areas can't be rebooked on the largest tables.** With 30 adults in 21
   areas, a rebooking got 422 after 1.1 s.

These gaps are as described too, and the owner has had them before: a late entry scan over a closed link,
a permit that comes free without reworking the party that waits for it, a second entry in a party that doesn't
list the passport used for the first, and a closed party's papers in the reply to a repeated `idempotency-key`.

## 2027-01-08, of 91cd352

**No bug found.** This looked where the review above didn't.
- Clock changes and late scans, on a scratch copy whose only change was a clock that can be set. It ran
  3,900 random layovers, each beginning in the day before a change of the clocks, in eight zones, some of
  which change at midnight, by half an hour or by two. Of their 127,000 writes, 15,000 were scans that were
  taken, and 5,000 of those were an hour or more late. A new model that steps by minutes agreed on each
  scan's answer, whether a route was kept, each new route's cost and stay, who needs an escort or a bed, and
  the free beds.
- On the program as it's committed, in simulated time: an entry five hours late, the clock put back eight
  hours, and a closed party's name and passport, which were gone from the files after a day with six kills.
- On the built server: the data of all three earlier releases, with people in the country, people who had
  left it, and the third's bookings. Also misspelled and doubled fields, odd times and zones, a key that's
  reused for another request or retried after a refusal, and an agent's name as `ADMIN_NAME`.
- Pages through 500 parties on two flights, closing some on the way, and lists of 260 agents and of 200 of
  the largest parties. Reading and closing a party of 100 after 600 rebookings. Routes of up to 914 passes.

### For the owner to decide

Each of these was seen on the built server, and could hurt someone. The worst is first. The seven above still stand.

1. **A scan ignores the documents of people who aren't in the group.** Raj is listed under Bo, but crosses
   with Ann, and her entry scan has `shown` for both. It gets 200, and only Ann is recorded. Raj's
   single-entry permit isn't spent, and handing him to Ann then gets `not_together`. It's the same for a
   baby who isn't in the party, who then gets `group_inside`. Should such a scan be refused? That would
   catch a baby who was left off while they can still be added.
2. **Two people can enter on one multiple-entry permit.** Ann and Bo are in different parties, with
   different IND passports, and both list M1 as `multiple`. Both get passes, and are in the country at once.
   NOTES.md says that a permit covers one person, but for such a permit that's only checked within a party.
   Should it be tied to the document that it was first used with, though a renewed passport would then need
   an override?
3. **A leftover booking can cost a single-entry permit, for a minute in bed.** On TICKET.md's tables, Ann
   has an IND passport with such a permit, and the hotel from 18:40 to 09:00. She's rebooked to 20:41 that
   evening. Her passes still enter the country, for a bed from 18:40 to 18:41, and she has no need that
   would warn staff. Once the bed is given up she takes the bus, and keeps her permit. That's README.md's
   rule. Should a stay have a least length?
4. **A party can be registered that's too slow to scan.** It took 100 adults, 14 days, and six areas in a
   row whose closings send them back and forth three times a day, for 416 passes each. Registering got 201,
   and the first scan got 422 after a second. With twelve areas, rebooking got 422 too, and its review after
   new tables held up another party's write for 3.8 s. With six areas and two such trips a day, each write
   took under 0.5 s.

# Notes

## Rules that must always hold

1. I leave the country on the same document that I entered on, however often I'm rebooked.
2. My single-entry permit is never counted twice: not in one layover, not after a rebooking, and not
   for another party.
3. My child's passes take the same route, at the same times, as those of the adult they're with.
   Rebookings, scans and handovers treat a child who was added later like any other.
4. My passes take me from where I am to my flight in time, and never keep me in a closed area or send
   me over a closed link.
5. I'm never sent across the border without papers that let me in.
6. A pass that has been withdrawn lets nobody through.
7. Only the airport's staff see my papers, and a supervisor who has been removed never sees them again.
   Only supervisors change the airport's tables.
8. A party with someone in the country is closed only by a supervisor, after its flight has gone.
9. Once I'm in the country, my papers never cost me or my children our passes for a route with no
   further entry.
10. While I'm in the country, nobody else is let in on the document that I entered on, and no other party
    lets in anyone who even lists it.
11. An area never has more beds booked at once than it has.
12. My children and I have beds together or not at all, and only where and when our passes have us.
13. Adding my child changes nothing for the party's other groups.
14. No scan is taken that leaves out someone whose document was shown.
15. If my flight goes while I'm in the country, staff are told within a minute that I need a rebooking.

## Other rules

These are the ones that neither SPEC.md nor README.md gives.

### Times and routes

- The present time is taken to the minute, rounded down. A flight has gone once that's past its `at`.
- People may arrive as an area opens and leave as it closes. Those who find themselves in a closed
  area, as after a late flight, get a pass of no length, and have to leave it at once.
- Nobody may come into an area just as it closes. If the way from a bed leads through one that's about
  to close, the stay ends in time to reach it a minute before.
- If a change of the clocks skips or repeats a closing's time, the closing takes its longer reading.
- Each walk begins as early as it can without shortening a booked stay, so people wait as far along
  their route as they can get.
- Only an adult and their children have to stay together. A group that can take its best route doesn't
  wait for the rest of its party.
- A pass keeps its number as long as its area stays on the route. Numbers are never used again.
- New tables, new documents, handovers and added children leave passes on their route while it's still
  permitted, even if there's now a better one. A route is planned again if part of it has moved across
  the border. New tables don't touch a party whose flight has gone.
- If new tables remove the area where people are, or move it across the border, they need a
  `rebooking`, and get no passes until the area is put back.

### Documents and permits

- Passes take an accepted document that's valid through the local day of the onward flight, unless their
  holder has been scanned into the country in this party, even if they've left it since. While such a
  traveler has no such document, they need a `document`, and count as `transit: escorted`. A further entry
  still takes good papers.
- A permit has to be valid from the local day of the route's first entry through that of the onward
  flight, even if its holder would leave the day before.
- If a group's permits don't cover its best route, it gets the best that they do cover of those whose
  first entry sets off on a later local day. If there's none, its needs are those of the best route.
- A permit is meant for one person, so a party may list its number only once. Staff are trusted on
  whether it's for a single entry. One traveler may list a document twice.
- A traveler enters with no permit if they can, else on a multiple-entry one, else on the single-entry
  one that expires soonest. Passes then stay on those papers while they're still good, even if better
  ones come free, until a rebooking or that traveler's own new documents.
- A single-entry permit is promised to the first party whose passes count on it, even after its flight
  has gone, until the passes change or the party is closed, since an entry may have gone unscanned.
  Another party that lists it needs an `entry_permit`, and isn't told which party has it. That party
  isn't reworked when the permit comes free, but gets it at its next rework.
- A permit's number that's spent or promised elsewhere doesn't count even if it's declared `multiple`,
  and one that was used as `multiple` doesn't count as `single`. Until it's used, a party that lists it
  as `single` takes it from those that list it as `multiple`, whose passes are then reviewed.
- Someone in the country whose permit ends before their new flight keeps their passes, and needs an
  `entry_permit` until that permit's `expires` is extended among their documents.
- Someone leaves on the document that they entered on even if it has since expired or been removed
  from their list.

### Scans

- The service learns where people are by scans alone, never by the clock. So a rebooking starts from the
  last scan, and someone whose exit wasn't scanned has missed their flight.
- A scan may skip earlier passes, unless one of them crosses the border. It's taken from the time its
  walk sets off, while the area is open. It's taken even if its link has closed, and even at the border,
  since the walk may have been made in time.
- A scan after the pass's period plans the rest of the way again. If there's none, it's refused.
- A party's arrival can't change once anyone in it has been scanned.
- One person may be registered and given passes in several parties, since a return trip may be booked
  ahead. A document counts toward `already_inside` whether or not it's still good. Within a party, only
  those that people enter on count, and not all that they list.

### Children

- A child is whoever staff list under an adult, and no ages are kept. A child has one adult at a time,
  and one who flies alone can't be registered as a child.
- A child may be added even after the party's flight has gone. They're taken to be where their group was
  last scanned, and their passes are numbered from 1. If the group has been in the country and left, the
  child doesn't count as having entered, so they need a good document.

### Beds

- Time that has passed counts for nothing toward beds: not in a stay, not in how many are free, and not
  against new tables. A period that's all past has every bed free.
- Of two stays that are as long and cost as much, a group gets the earlier. Which beds are free has no
  bearing on its route.
- Booking or giving up beds reworks only that group, whether the path names the adult or a child. It
  doesn't choose papers again, and is in the history even if no pass changes.
- Every rework of a group cuts its booking to the stay that's left, even if its route is kept, and even
  if it's for another group's scan. Only staff's `PUT` lengthens a booking.
- If no route with a stay is left that a group's papers cover, as after a child joins it, its booking is
  cancelled, and it's planned as if it had none. Its adult needs a `bed` until staff book again or give
  it up.
- A booking whose `until` has come is dropped at the group's next rework, with no need. Until then it's
  shown, `beds_in` lists its party, and giving it up plans the group again.
- A child who's handed over gives up their bed, and joins any booking that their new adult keeps.

### Records and staff

- Records are kept until staff close the party, which erases its names, documents and history, though
  they can stay in the store's files for a day. The numbers of the permits that it used are kept for
  good, and those that were only promised come free. The reply to a write that had an
  `idempotency-key` is kept for a day, so whoever sent it can see it again even then.
- An agent who closes a party with `inside=true` gets 403, whoever is in the country.
- Each new supervisor has a `role` one higher than anyone else's. Those whom older releases added all have
  role 1, so none of them can remove another.

# Notes

## Open questions

- **How does the service learn where people are?** The spec doesn't say. Here staff scan passes, and
  the service goes by scans alone, never by the clock. A crossing that isn't scanned hasn't happened:
  its permit isn't spent, and a rebooking starts from the last scan.
- **May someone leave the country on their only passport once it has expired?** Here they can't. If a
  rebooking goes past its last day, they need a `document`, and neither they nor their children have
  passes out until staff list one. The alternative is to keep their passes and only show the need, as
  for a permit that ends.
- **How is someone recorded who stays in the country, or leaves it another way?** Here they can't be, so
  their party can never be closed or erased. The same goes for someone whose area new tables have
  removed or renamed, until it's put back. A supervisor could be given a way to settle such cases.
- **Should an entry wait for a permit to begin?** Here it doesn't. Someone whose permit begins at
  midnight, and whose pier is open until 01:00, is told that they need a permit, until staff rebook
  them after midnight. Nor does a permit count that ends after they would leave but before their
  flight's day.
- **Should a late scan be refused if its link has closed?** Here it's taken, even at the border, since
  the walk may have been made in time. Refusing it would leave people recorded on the wrong side.
- **Should a permit come free when its party's flight has gone?** Here it waits for staff to rebook or
  close that party, since an entry may have gone unscanned. Another party that lists it needs an
  `entry_permit`, isn't told which party has it, and isn't reworked when it comes free.
- **Can one person be in two parties at once?** Here nothing notices. Someone who's in the country, and
  is registered afresh instead of being rebooked, gets passes that may name another of their passports.
- **Who is a child?** Whoever staff list under an adult. The service keeps no ages. A child has one
  adult at a time, and a child who flies alone can't be registered as one.
- **Must a whole party stay together?** Here only an adult and their children must. One adult may get
  passes for a night in the country while another waits for a permit.
- **Can one permit cover several people?** Here it can't. A party may list a permit's number once, and
  staff are trusted on whether it's for a single entry.
- **How long should records be kept?** Here until staff close the party, which erases its names,
  documents and history, though they can stay in the store's files for a day. The numbers of the
  permits that it used are kept for good. The reply to a write that had an `idempotency-key` is kept
  for a day, so whoever sent it can see it again even then.

## Rules that must always hold

1. I leave the country on the same document that I entered on, however often I'm rebooked.
2. My single-entry permit is never counted twice: not in one layover, not after a rebooking, and not
   for another party.
3. My child's passes take the same route, at the same times, as those of the adult they're with.
4. My passes take me from where I am to my flight in time, and never keep me in a closed area or send
   me over a closed link.
5. I'm never sent across the border without papers that let me in.
6. A pass that has been withdrawn lets nobody through.
7. Only the airport's staff see my papers, and only supervisors change the airport's tables.

## Other rules

- The present time is taken to the minute, rounded down.
- People may arrive as an area opens and leave as it closes. Those who find themselves in a closed
  area, as after a late flight, get a pass of no length, and have to leave it at once.
- If a change of the clocks skips or repeats a closing's time, the closing takes its longer reading.
- Each walk begins as early as it can, so people wait as far along their route as they can get.
- A document has to be valid through the local day of the onward flight. A permit has to be too, and
  from the day of the route's first entry.
- A traveler enters with no permit if they can, else on a multiple-entry one, else on the single-entry
  one that expires soonest. Passes then stay on those papers while they're still good, even if better
  ones come free, until a rebooking or that traveler's own new documents.
- A single-entry permit is promised to the first party whose passes count on it, even after its flight
  has gone, until the passes change or the party is closed. Another party that was waiting for it gets
  it at its next rework.
- A permit's number that's spent or promised elsewhere doesn't count even if it's declared `multiple`,
  and one that was used as `multiple` doesn't count as `single`. Until it's used, a party that lists it
  as `single` takes it from those that list it as `multiple`, whose passes are then reviewed.
- Someone in the country whose permit ends before their new flight keeps their passes, and needs an
  `entry_permit` until that permit's `expires` is extended among their documents.
- Someone leaves on the document that they entered on even if it has since expired or been removed
  from their list. They still need some accepted document to be given passes.
- A pass keeps its number as long as its area stays on the route. Numbers are never used again.
- A scan may skip earlier passes, unless one of them crosses the border. It's taken from the time its
  walk sets off, while the area is open. The link's hours aren't checked again, since the walk is over.
- A scan after the pass's period plans the rest of the way again. If there's none, it's refused.
- A party's arrival can't change once anyone in it has been scanned.
- New tables, new documents and handovers leave passes on their route while it's still permitted, even
  if there's now a better one. A route is planned again if part of it has moved across the border. New
  tables don't touch a party whose flight has gone.
- If new tables remove the area where people are, or move it across the border, they need a
  `rebooking`, and get no passes until the area is put back.
- Only agents can be added and removed by a route. Each supervisor comes from `ADMIN_NAME`.

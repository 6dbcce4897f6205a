# Notes

## Rules that must always hold

1. I leave the country on the same document that I entered on, however often I'm rebooked.
2. My single-entry permit is never counted twice: not in one layover, not after a rebooking, and not
   for another party.
3. My child's passes take the same route, at the same times, as those of the adult they're with.
4. My passes take me from where I am to my flight in time, and never keep me in a closed area or send
   me over a closed link.
5. I'm never sent across the border without papers that let me in.
6. A pass that has been withdrawn lets nobody through.
7. Only the airport's staff see my papers, and only supervisors change the airport's tables.

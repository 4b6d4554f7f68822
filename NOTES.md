# Notes

## Open questions about the spec
- **What does "kept him moving" ask for?** It's taken to mean that the road is empty at the end of
  every day. That makes the smallest pace the busiest day's count. A pace that only catches up by
  the last day would be lower, but he would sit still on the way.
- **When is a day drawn?** At dusk, after that day's crabs have arrived and the pace has been spent.
  So a crab can cross on the day that it arrives, and one that doesn't is yellow on that day's strip
  and red from the next. Pace that isn't used can't be saved for another day.

## Rules that must always hold
1. Every crab that has arrived is either on the road or in the sea.
2. The oldest cross first. Each day as many cross as my pace allows, and no more.
3. A crab on the road is yellow on the day that it arrives, and red once it has waited overnight.
4. The car moves exactly when the road is empty.
5. The pace at the bottom would have kept him moving every day, and no smaller one would.
6. The picture never hides a backlog: even one waiting crab shows, and the worst day fits.
7. A line that can't be read is refused by its number, and no chart is drawn from the rest.

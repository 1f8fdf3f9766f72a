# Notes

## Open questions
1. **When does a chain's delay begin?** Here it runs from the start of the sensor's task to the end
   of the motor's task. An event just after a reading also waits for the next one, so a deadline
   that counts from the event has to be written one sensor period shorter.
2. **What about a reading that a slower step never uses,** because a newer one replaced it? It
   still counts, and arrives when the newer one does. That's the stricter choice.
3. **How much room should be left?** The spec gives no amount. Deadlines come first. After that,
   each controller and the network get the longest spare slot that can be found at their shortest
   period, since a slot that comes often also suits slower work.
4. **What if the search can't decide?** No method settles every plan quickly. After a set amount
   of work the program says that it doesn't know, and never passes that off as a conflict.
5. **Are the controllers' clocks in step?** The table assumes so, and adds no gap for drift or for
   switching tasks. Those belong in the worst-case durations.

## Rules that must always hold
1. Nothing overlaps on a controller or on the network, not even across the end of the cycle.
2. Every task and message that I listed is in the table, and recurs at exactly its period.
3. A chain passes only if its slowest reading meets the deadline, and that's the delay I'm shown.
4. If I'm told that some tasks don't fit together, then no table for them exists.
5. Room that I'm shown is really free, so a task that I add there moves nothing else.
6. The same plan always gives the same table.

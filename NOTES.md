# Notes

## Open questions about the spec
- **What confirms a report?** Here one report that fits only one bus is confirmed, and a board says
  how many different riders confirm it. If it should take two riders, clients can use that count.
- **How rough is "roughly when", and how many are "some stops"?** Five minutes either way, unless
  the rider says otherwise, and five stops.
- **Where does a delay begin?** At the stop that the dispatcher names. The bus is taken to have
  passed earlier stops as was expected until then, so name the first stop at which it was late.
- **Who clears a fault?** Only a dispatcher. Riders can't report that a ramp works again.

## What must always hold
1. A report that could describe two buses is uncertain on both, and confirms neither.
2. My report is matched with every bus that fits what I said, and no other, even if the delay is
   only reported after I post.
3. I'm only told that a bus is packed for a few stops after it was seen, and never on its next trip.
4. I'm told about a broken ramp wherever that bus goes next, until a dispatcher clears it.
5. When buses are swapped, a fault stays with the physical bus.
6. Only dispatchers change timetables, delays, buses and repairs. No other rider can change or
   remove my report, or learn that it's mine.
7. A report that was accepted isn't lost in a crash, and a retry doesn't post it twice.

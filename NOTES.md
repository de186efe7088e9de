# Notes

## Open questions
- SPEC.md gives no format for a map or a change, and no commands. README.md has the ones chosen here.
- It speaks only of travel times that change. So a store's streets and junctions are fixed when it's
  built, and a new street needs a new store. A street that will open later can be listed as closed.

## Rules that must always hold
1. A route takes exactly as many seconds as a plain shortest-path search finds, and there's no route
   only if that search finds none.
2. I can drive a route as it's listed: its streets join up, none is closed or taken the wrong way,
   and their times add up to its time.
3. A change spreads no further along shortcuts whose times stay the same.
4. After a kill or a power cut, I have all of an update or none of it, and all of it if I was told
   that it's done.
5. A route never sees half of an update, and updates that arrive together don't undo each other.
6. A damaged file is reported, and never gives me a wrong route.

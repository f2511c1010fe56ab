# Notes

## Open questions
- **Is a refused request for a changed forecast waste?** The spec says that a request for a changed forecast never is, so it isn't, however often it's repeated. A confined key that hammers a closed product therefore isn't suspended for that. But such a day isn't clean either, so the key earns nothing back until it stops.
- **Can polling for severe weather warnings be waste?** Taken as no: nobody should hesitate to check for one.
- **Is a 304 waste?** Taken as yes, when the forecast hadn't changed. It's counted apart from repeated downloads.
- **The spec gives no numbers.** The notice period is 7 days, 5 clean days earn a step back, and a day may have 50 wasted requests beyond its allowances.

## Rules that must always hold
1. I can always fetch severe weather warnings with my key, even when it's suspended.
2. My request for a forecast that changed since I last got it never counts as waste.
3. My retry after the agency's own failure never counts as waste.
4. My key drops one step at a time, and at most once in a notice period.
5. I'm told of every step, and a step down comes with examples and a schedule.
6. If I poll no more often than the suggested schedule, my day is clean, and clean days earn my access back.
7. No other key's holder can see my traffic or my standing.

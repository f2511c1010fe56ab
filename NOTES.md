# Notes

## Open questions
- **Should requests count once a product's first publication is served, but before its `at`?** A load that changes the ETag is a change, but counting it here would make some days' grades worse than they were, against rule 20. So for now a download of something new in that time is `changed`, and a repeat or a refusal stays `unjudged`.

## Rules that must always hold
1. I can always fetch severe weather warnings with my key, even when it's suspended.
2. My request for a forecast that changed since I last got it never counts as waste.
3. My retry after the agency's own failure never counts as waste.
4. My key drops one step at a time, and at most once in a notice period.
5. I'm told of every step as it was taken, and a step down comes with examples and a schedule.
6. If I poll no more often than a day's schedule, with its rechecks, that day is clean, even if I read it before the last one or two days' publications were loaded. Clean days earn my access back.
7. No other key's holder can see my traffic or my standing.
8. If I poll no more often than a notice of mine suggested, with its rechecks, my later days are clean, whatever the agency publishes.
9. The ids in the log never change how many of my requests are waste.
10. My key drops only for a day that was graded wasteful, and climbs only for five clean days or a corrected grade.
11. Every five clean days in a row earn back a drop that came before them, if I still have one, however late their records arrive. No day is spent twice.
12. A disproved drop doesn't keep my key lower, even if I had already earned it back.
13. An outage never takes back a second that has passed, and no later report or review counts a covered request against me.
14. Declaring an outage never adds to my waste or makes a day's grade worse.
15. An outage excuses nothing for another product, or before it starts.
16. A review that didn't see an outage never replaces a grade that did.
17. A recheck never falls on a poll, and no time is listed twice.
18. A notice that I was sent never changes.
19. A warning isn't hidden by one that was loaded before it was issued, and a replaced one doesn't come back.
20. Counting a load as a change never adds to my waste or makes a day's grade worse.
21. No other key's traffic can keep my day from being reviewed. README.md gives the one known exception.

## Other rules
- The notice period is 7 days, 5 clean days earn a step back, and a day may have 50 wasted requests beyond its allowances.
- A refused request for a changed forecast isn't waste, however often it's repeated. So a confined key that hammers a closed product isn't suspended for that. But such a day isn't clean either, and the key earns nothing back until it stops. That holds for a 403 even after the agency's failure or an outage, but not for one that an outage covers.
- Polling for severe weather warnings is never waste.
- A 304 is waste when the forecast hadn't changed. It's counted apart from repeated downloads.
- An operator says that a day's records are complete by asking for its review. Until then no key moves, up or down. Only loaded logs are judged, so calls to this server's own feed count when a front server logs them.
- A day with no requests is clean.
- A wasteful day costs no step if a later day has already been reviewed.
- A review takes the steps back that are due before any drop. Five clean days that are owed a step get it at the next review of any day, and until then `clean_days_needed` may be 0. A withdrawal waits for a review of its own day.
- A wasteful latest day that cost nothing because the key was suspended does cost a step if it's reviewed again after a correction has lifted the key.
- A restoration's notice has the day whose review gave it, which needn't be one of its five.
- A notice period runs from the review, and goes on after a restoration or a withdrawal.
- A download's size isn't judged, since a log can't say who cut it short, and fetching part of a large file is good manners.
- A day that was cut off is graded on the part that was judged.
- Each day is judged by itself, along with the five minutes before it. So a key's first fetch of a product in that time is never waste.
- Times are compared in whole seconds, and a tie goes in the key's favor.
- A request isn't waste if its status isn't 200, 304 or 4xx, or if no publication of its product with an earlier `at` is loaded. Refusals of a product that has never been published can still make a day noisy.
- A key's day is judged up to its millionth request for a forecast. Requests for warnings don't count toward that, and a report shows 100,000 of those at most. Findings that stop early have `cut_off_at`.
- A retry storm is 10 or more requests, each within 30 s of an error on the one before. Storms against the agency's failures are reported, and cost nothing.
- A rhythm takes three requests, and is steady if four gaps in five are within a tenth of the median, or a second.
- A drop's notice has up to ten products whose waste counted against the day, each with up to three examples and five storms. It raises later allowances for just those products.
- A product that hasn't changed in 14 days gets one poll a day, at midnight, and no rechecks. Severe weather warnings have no schedule.
- A drop's message mentions the recheck times even if its products have none.
- A notice from before there were rechecks suggested only its polls. But a day from back then is graded by today's allowances, if it's reported or reviewed again.
- A version's content may be loaded after the version. The feed's ETag then changes, so those who fetched it earlier get the content too.
- A name is 1 to 64 of a-z, 0-9, - and _.
- A batch is refused if it names an unknown key or product, has a time over five minutes ahead, or contradicts a loaded record. Records are kept for good, and may be older than their key's registration.
- A holder may read 120 daily reports an hour. The feed has no such limit. A caller's reports are made one at a time, and one that has waited four minutes gets 429.
- If an outage's times or products are set while a day that it reaches is being reviewed, the keys that aren't saved yet are graded afresh. So a PUT's `days_to_review` misses no review that was under way.
- A storm in an outage is still reported. Its `agency_failures` are just its 5xx answers, and its `wasted` leaves out what the outage excuses.
- An outage's `products` of null is the same as leaving it out. Their order and repeats aren't a change.
- A PUT of an outage that's both bad input and a forbidden change gets 400. A path whose name isn't of the usual form gets 404, as a product's does.
- An outage that has ended may still be lengthened, up to its 7 days.

# Notes

## Rules that must always hold
1. I can always fetch severe weather warnings with my key, even when it's suspended.
2. A warning isn't hidden by one that was loaded before it was issued, and a replaced one doesn't come back.
3. My request never counts as waste if the forecast has changed since I last got it, or if it's a retry after the agency's own failure.
4. The ids in the log never change how many of my requests are waste.
5. If I poll no more often than I was told to, with the rechecks, my day is clean. A day's schedule is safe for that day, even if I read it before the last one or two days' publications were loaded. A notice of mine is safe for every later day, whatever the agency publishes.
6. A recheck never falls on a poll, and no time is listed twice.
7. My key drops only for a day that was graded wasteful, one step at a time, and at most once in a notice period.
8. My key climbs only for five clean days or a corrected grade. Every five clean days in a row earn back a drop that came before them, if I still have one, however late their records arrive. No day is spent twice.
9. A disproved drop doesn't keep my key lower, even if I had already earned it back.
10. I'm told of every step as it was taken, in a notice that never changes. A step down comes with examples and a schedule.
11. An outage never takes back a second that has passed, and excuses nothing for another product or before it starts. No later report or review counts a covered request against me, and a review that didn't see an outage never replaces a grade that did.
12. Neither declaring an outage nor counting a load as a change ever adds to my waste or makes a day's grade worse.
13. No other key's holder can see my traffic or my standing.
14. No other key's traffic can keep my day from being reviewed. README.md gives the one known exception.

## Other rules

### Loads and names
- A name is 1 to 64 of a-z, 0-9, - and _. A path whose name isn't of that form gets 404.
- A batch is refused if it names an unknown key or product, has a time over five minutes ahead, or contradicts a loaded record.
- A record may be older than its key's registration.

### Verdicts
- Only loaded logs are judged, so calls to this server's own feed count when a front server logs them.
- Each day is judged by itself, along with the five minutes before it. So a key's first fetch of a product in that time is never waste.
- Times are compared in whole seconds, and a tie goes in the key's favor.
- A request isn't waste if its status isn't 200, 304 or 4xx.
- Before the `at` of a product's first publication, repeats and refusals are `unjudged`, even if the feed already serves it. A download of something new in that time is `changed`. Refusals of a product that has never been published can still make a day noisy.
- A day from before there were rechecks is graded by today's allowances, if it's reported or reviewed again.

### Reports and notices
- Requests for warnings don't count toward the million that are judged in a key's day, and a report shows 100,000 of them at most. Findings that stop there have `cut_off_at` too.
- A retry storm is 10 or more requests, each within 30 s of an error on the one before. One against the agency's failures or in an outage is reported, and costs nothing. Its `agency_failures` are just its 5xx answers, and its `wasted` leaves out what an outage excuses.
- A rhythm takes three requests, and is steady if four gaps in five are within a tenth of the median, or a second.
- A finding has up to three examples and five storms. The products whose waste passed their allowance by most come first, and those that tie are in the order of the day's first requests.
- A drop's notice has only products whose waste counted against the day, and raises later allowances for just those. Its message mentions the recheck times even if they have none.
- A restoration's notice has the day whose review gave it, which needn't be one of its five.
- A product that hasn't changed in 14 days gets one poll a day, at midnight. Severe weather warnings have no schedule.
- A holder may read 120 daily reports an hour. The feed has no such limit. A caller's reports are made one at a time, and one that has waited four minutes gets 429.

### Steps
- A wasteful day costs no step if a later day has already been reviewed.
- A review takes the steps back that are due before any drop. Five clean days that are owed a step get it at the next review of any day, and until then `clean_days_needed` may be 0. A withdrawal waits for a review of its own day.
- A wasteful latest day that cost nothing because the key was suspended does cost a step if it's reviewed again after a correction has lifted the key.
- A notice period runs from the review, and goes on after a restoration or a withdrawal.

### Outages
- If an outage's times or products are set while a day that it reaches is being reviewed, the keys that aren't saved yet are graded afresh. So a PUT's `days_to_review` misses no review that was under way.
- An outage's `products` of null is the same as leaving it out. Their order and repeats aren't a change.
- A PUT of an outage that's both bad input and a forbidden change gets 400.
- An outage that has ended may still be lengthened, up to its 7 days.

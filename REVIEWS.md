# Reviews

## 2027-01-08, of 93b6b7a
Two bugs were found, both on the built server.

### Bugs
**1. A key is dropped for following the schedule that it was given, if the day before's publications are loaded after it read that schedule.** On a fresh server, with essential products `city` and `sea`, the key `ann`, and a new version in every publication:
1. Load 24 publications of each product for 2026-12-01: on the hour at even hours, and a minute past at odd ones (00:00, 01:01, 02:00, … 23:01).
2. As ann, read `GET /products/city/schedule?day=2026-12-03`. It has 24 polls and 36 rechecks. Her report for December 2 gives the same schedule, if she made a request that day.
3. Load 24 publications of each for December 2, all a minute past the hour. Nothing is published on December 3.
4. Load ann's requests for December 3: for each product, one at each of the 60 times from step 2. The first is a 200, and the rest are 304s.
5. Review 2026-12-03.

*Right answer:* clean, and no step. Rule 6 in NOTES.md says "If I poll no more often than a day's schedule, with its rechecks, that day is clean", and README.md says that such a schedule is for its one day. The order is the usual one, since README.md has operators load a day's publications once a day, and a holder needs the schedule by midnight.

*What it did:* the day is `wasteful`, with 59 wasted and an allowance of 24 for each product. Ann drops to `warned`, with a notice that tells her to poll and recheck at the suggested times. Reviewing again doesn't withdraw it. The schedule route now shows 24 polls and 24 rechecks for that day. Without step 3 the day is clean, and so is a key that makes just the polls.

The times needn't be picked: for 15 of 200 hourly products that were up to ten minutes late at random, loading the last day took two or more times out of the next day's schedule.

**2. The feed's first delivery of a new forecast is called a repeated download, if it was loaded after its `at`.** The harm is small, at one request for each such forecast.
1. Load version `a` of `city` ("Sun"), with an `at` of two hours ago. Ann fetches `/feed/city`, and gets it.
2. Two seconds later, load version `b` ("Rain"), with an `at` of a minute ago.
3. Ann fetches again with her ETag, and gets a 200 with "Rain".
4. Load both requests as they happened, as NOTES.md allows for this server's own feed, and read her report for today.

*Right answer:* nothing is waste. SPEC.md and rule 2 say that a request for a changed forecast never is, and this server had given her only "Sun".

*What it did:* the second request is a `repeated_download`, and its example says "The key already had this forecast at …, and it hadn't changed since." It's also a `repeated_download` when step 2 loads the content of a version that had none, though the feed changes its ETag so that she'll fetch it.

### For the owner to decide
README.md or NOTES.md names each of these. Each was tried, and could hurt someone.
- **One request can turn a clean day wasteful.** With two products of 24 polls and 36 rechecks, 60 wasted requests for each is clean, and 61 for each is wasteful. So a holder who makes every recheck has little of the 50 spare requests. This is the open question in NOTES.md.
- **A review before the logs are loaded can't be undone.** Five empty days restored a key, which stayed `good` when their logs came and all five were graded wasteful. Another key's wasteful day cost nothing, since later days had been reviewed.
- **A download that was cut short counts as received.** Ninety 200s of 0 bytes, a minute apart, made a wasteful day.
- **Some floods cost no step.** 5,000 206s in a day are clean, and 5,000 403s are only noisy. A million 206s hid 1,000 later downloads, and the day was clean.
- **A mistyped outage of the past stays for good.** One for a week of every product couldn't be deleted.

### Tried, and found right
- 400 random days against a separate model of verdicts, grades, rechecks and the 30-minute promise, with ties, fractions of a second, midnight and outages.
- Six reviews at once, and a kill in the middle of a review: each wasteful key got one notice. Notices were the same after a restart, and after an upgrade from the build before rechecks.
- Strangers, another key's holder, a replaced secret, repeated writes, bad cursors, conditional fetches, the limit on reports, time zones, a leap second, and the years 0 and 9999. Nothing panicked.
- 5,000 keys, 500 products and a million publications: a review took 20 s, and a warning was loaded and served at once during one.

Confined and suspended keys take weeks to reach on a real clock, so that code was read, and not run.

# Reviews

## 2027-01-08, of 93b6b7a
Two bugs were found, both on the built server.

### Bugs
**1. A key is dropped for following the schedule that it was given, if the day before's publications are loaded after it read that schedule.** On a fresh server, with essential products `city` and `sea`, the key `ann`, and a new version in every publication:
1. Load 24 publications of each product for 2026-12-01: on the hour at even hours, and a minute past at odd ones (00:00, 01:01, 02:00, … 23:01).
2. As ann, read `GET /products/city/schedule?day=2026-12-03`. It has 24 polls and 36 rechecks. Her report for December 2 gives the same schedule, if she made a request that day.
3. Load 24 publications of each for December 2, all a minute past the hour. Nothing is published on December 3.
4. Load ann's requests for December 3: for each product, one at each of the 60 times from step 2. The first is a 200, and the rest are 304s.
5. Review 2026-12-03.

*Right answer:* clean, and no step. Rule 6 in NOTES.md says "If I poll no more often than a day's schedule, with its rechecks, that day is clean", and README.md says that such a schedule is for its one day. The order is the usual one, since README.md has operators load a day's publications once a day, and a holder needs the schedule by midnight.

*What it did:* the day is `wasteful`, with 59 wasted and an allowance of 24 for each product. Ann drops to `warned`, with a notice that tells her to poll and recheck at the suggested times. Reviewing again doesn't withdraw it. The schedule route now shows 24 polls and 24 rechecks for that day. Without step 3 the day is clean, and so is a key that makes just the polls.

The times needn't be picked: for 15 of 200 hourly products that were up to ten minutes late at random, loading the last day took two or more times out of the next day's schedule.

**2. The feed's first delivery of a new forecast is called a repeated download, if it was loaded after its `at`.** The harm is small, at one request for each such forecast.
1. Load version `a` of `city` ("Sun"), with an `at` of two hours ago. Ann fetches `/feed/city`, and gets it.
2. Two seconds later, load version `b` ("Rain"), with an `at` of a minute ago.
3. Ann fetches again with her ETag, and gets a 200 with "Rain".
4. Load both requests as they happened, as NOTES.md allows for this server's own feed, and read her report for today.

*Right answer:* nothing is waste. SPEC.md and rule 2 say that a request for a changed forecast never is, and this server had given her only "Sun".

*What it did:* the second request is a `repeated_download`, and its example says "The key already had this forecast at …, and it hadn't changed since." It's also a `repeated_download` when step 2 loads the content of a version that had none, though the feed changes its ETag so that she'll fetch it.

### For the owner to decide
README.md or NOTES.md names each of these. Each was tried, and could hurt someone.
- **One request can turn a clean day wasteful.** With two products of 24 polls and 36 rechecks, 60 wasted requests for each is clean, and 61 for each is wasteful. So a holder who makes every recheck has little of the 50 spare requests. This is the open question in NOTES.md.
- **A review before the logs are loaded can't be undone.** Five empty days restored a key, which stayed `good` when their logs came and all five were graded wasteful. Another key's wasteful day cost nothing, since later days had been reviewed.
- **A download that was cut short counts as received.** Ninety 200s of 0 bytes, a minute apart, made a wasteful day.
- **Some floods cost no step.** 5,000 206s in a day are clean, and 5,000 403s are only noisy. A million 206s hid 1,000 later downloads, and the day was clean.
- **A mistyped outage of the past stays for good.** One for a week of every product couldn't be deleted.

### Tried, and found right
- 400 random days against a separate model of verdicts, grades, rechecks and the 30-minute promise, with ties, fractions of a second, midnight and outages.
- Six reviews at once, and a kill in the middle of a review: each wasteful key got one notice. Notices were the same after a restart, and after an upgrade from the build before rechecks.
- Strangers, another key's holder, a replaced secret, repeated writes, bad cursors, conditional fetches, the limit on reports, time zones, a leap second, and the years 0 and 9999. Nothing panicked.
- 5,000 keys, 500 products and a million publications: a review took 20 s, and a warning was loaded and served at once during one.

Confined and suspended keys take weeks to reach on a real clock, so that code was read, and not run.

## 2027-01-08, of b82099a
This review looked where the one above didn't, and numbers its bugs on from there. All were seen on the built server. Bugs 3 to 5 take a large catalog, such as a forecast for each town or postcode, and nothing limits a catalog's size. They were run on four cores with `STET_MEMORY=2G`, as README.md advises. In them, every product is essential, and has a new version each hour from 2026-12-01 through 2026-12-15.

### Bugs
**3. One key that fetches each of 100,000 products once stops the day's review, every time.**
1. Load 100,000 products and their publications, and register `ann`, `mirror` and `zed`.
2. For December 15, load one 200 of each product for `mirror`. For each of the others, load 200 downloads of one product, a minute apart.
3. Review 2026-12-15.

*Right answer:* `mirror` is clean, and `ann` and `zed` are warned. Ann's own report says `wasteful`. `mirror` wasted nothing, and made a tenth of the requests that README.md says are judged.

*What it did:* after 17 s it answered 500, "this needs more than a request's memory limit of 1073741824 bytes", and all three stayed `good`. A repeat did the same, and so did 16 GB of memory. With 300 more keys, one in the first hundred by name was warned, and a wasteful one after `mirror` wasn't. Records are never removed, so the operator has no way to finish that day.

A report fails sooner. For a key that fetched 50,000 products once each, it was 500 `over_cpu` after 10 s, on both tries and on an idle server. For 30,000 it took 6 s.

**4. Ten holders who read their reports at once can end a review, and half of them get no report.**
1. Load 20,000 products and their publications. For December 14, load one 200 of each product for each of 30 keys, as in bug 5.
2. Start that day's review, and have ten of those holders each ask for that day's report.

*Right answer:* all eleven succeed, if need be in turn. README.md asks for more than 2 GB only for keys with a million requests a day, and these have 20,000.

*What it did:* the review ended with 500 for lack of memory in three tries of four, and three to six of the reports got 503 or 507. With no review, six of ten reports failed. Four at once worked, and so did the review by itself. Warnings were still served during the reports.

**5. A review takes minutes or seconds, depending on what the keys are called.**
1. Load the same 20,000 products, and register `k0000` to `k2999`.
2. For December 14, have `k0000` to `k0029` fetch each product once. For December 16, have `k0000`, `k0100`, … `k2900` do so.
3. Review both days. Each has 600,000 requests, and 14 days of publications to read.

*Right answer:* about the same time for both.

*What it did:* December 14 took 7 s, and December 16 took 110 s. The grades were right.

**6. The first download of a changed forecast is called a repeat in two more ways than bug 2's.** The harm is again small, at one request for each forecast.
- *After a HEAD.* The feed answers HEAD with a 200, and a log line has no method. Publish `city` at 00:00 and 01:00. Load ann's download at 00:01, her HEAD at 01:01:00 (200, 0 bytes), and her download at 01:01:01.
- *Before its `at`.* Ann fetches `/feed/city`. Load a new version with an `at` four minutes ahead, which is allowed. She fetches with her ETag, and gets the new version. Load both requests as they happened.

*Right answer:* neither download is waste, by SPEC.md and rule 2.

*What it did:* each is a `repeated_download`. README.md doesn't tell operators how to log a HEAD.

### For the owner to decide
README.md or NOTES.md allows each of these. The first two were run on a simulated clock.
- **A disproved confinement can still leave a key lower,** despite rule 12. A warned key was wrongly confined, and for five days retried its 403 for a standard product 60 times, where one 200 would have done. When the late 503 was loaded and every day was reviewed again, the drop was withdrawn, but those days stayed noisy and the key stayed `warned`. With the 503 on time, it was `good`.
- **A notice doesn't say that it left products out.** A key wasted requests on eleven products, and its notice named ten. It cut those ten to the one poll a day that it was told, kept its habit for the eleventh, and was confined nine days later.
- **A warning from a fast clock hides a newer one.** "Watch" was loaded with an `at` four minutes ahead, and then "Take cover" with the true time. Both loads succeeded, and the feed served "Watch".

### Tried, and found right
- On a simulated clock, a suspended key got warnings and nothing else, after a kill, with a new secret and with `If-None-Match: *`. It climbed a step every five days while it polled warnings 1,000 times a day.
- Data from 30b719b and from 79c484c, with drops and a restoration: keys and notices read the same after an upgrade, and the steps that were owed came. The old builds refused the upgraded data.
- Each log and table file cut in half, changed by a byte, or removed: the server refused to start, answered 500 or lost nothing. A second server on the same data was refused, and a linked folder worked.
- Warnings of 8 MB, control characters, odd versions in ETags, misspelled and repeated fields, and repeated idempotency keys.
- A report and a review of a million requests for one product took under a second each, while the feed answered 20,000 requests a second.

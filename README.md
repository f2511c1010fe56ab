# Keys for Polite Polling

Much of a weather agency's traffic comes from programs that fetch forecasts that haven't changed. This HTTP service finds the API keys that do so, and helps their holders to stop.

The agency's operators load its publication times and request logs, and the service compares each key's requests with when the forecasts really changed. A wasteful key is warned, then confined to fewer products, and then suspended. Its holder is shown examples and a better schedule at each step, and earns access back with clean days. Severe weather warnings stay open to every key.

## Run it
You need Stet, Python 3 and curl 7.82 or later. These commands build the server, start it with one operator, and wait until it's listening:

    stet build
    OPERATOR=$(python3 -c 'import secrets; print(secrets.token_hex(16))')
    OPERATOR_TOKENS=olga:$OPERATOR tmp/main &
    curl -s --retry 10 --retry-connrefused 127.0.0.1:8080/healthz

The main job is the daily review. In the same shell, these commands add a product and a key, and load a day on which that key downloaded one forecast 60 times in an hour. They then review the day, and read the key's notices and the feed as its holder would:

    operator() { path=$1; shift; curl -s -H "authorization: Bearer $OPERATOR" "127.0.0.1:8080$path" "$@"; }
    operator /products/city -X PUT --json '{"kind": "essential"}'
    SECRET=$(operator /keys --json '{"key": "acme", "holder": "Acme Ltd"}' | sed 's/.*"secret":"\([^"]*\)".*/\1/')
    operator /publications --json '{"publications": [
      {"product": "city", "at": "2027-01-04T06:00:00Z", "version": "a", "content": "Rain"}]}'
    line='{"id": "&", "key": "acme", "product": "city", "at": "2027-01-04T07:&:00Z", "status": 200, "bytes": 900}'
    operator /requests --json "{\"requests\": [$(seq -w 0 59 | sed "s/.*/$line/" | paste -sd, -)]}"
    operator /reviews --json '{"day": "2027-01-04"}'
    curl -s -H "authorization: Bearer $SECRET" 127.0.0.1:8080/keys/acme/notices
    curl -s -H "authorization: Bearer $SECRET" 127.0.0.1:8080/feed/city

The review answers that the key has been warned:

    {"day":"2027-01-04","keys":1,"wasteful":1,"steps":[{"key":"acme","step":"dropped","level":"warned"}]}

The notice shows three of the 59 wasted downloads, and suggests one poll a day, at 06:01. A warned key may still fetch everything, so the feed sends "Rain". To stop the server, run `kill $!`.

In real use, load each day's publications and logs, and then review the day that has ended. Only a review moves a key, up or down. Days are in UTC.

`OPERATOR_TOKENS` is a list of `name:token` pairs, with commas between them. `HOST`, `PORT` and `DATA` default to 127.0.0.1, 8080 and the folder data/. Read [Limits](#limits) before you run it on real traffic.

## Routes
Callers send a bearer token, which is an operator's token or a key's secret.

| Route | For | What it does |
|-|-|-|
| `PUT /products/:product` | operators | Sets its `kind`: `severe_warning`, `essential` or `standard` |
| `POST /keys` | operators | Registers a `key`, under the name that the logs use, and its `holder`. The secret is shown once |
| `POST /keys/:key/secret` | operators | Replaces the secret |
| `POST /publications` | operators | Loads `publications`. `version` names the content, as a checksum does, and `content` is optional |
| `POST /requests` | operators | Loads log lines. `at` is when the request arrived, and `id` tells apart those with the same time |
| `POST /reviews` | operators | Grades a `day` for every key, and takes the steps that follow |
| `PUT /outages/:outage` | operators | Declares or changes an outage, and lists the `days_to_review` |
| `DELETE /outages/:outage` | operators | Removes an outage that hasn't begun |
| `GET /keys` | operators | Every key's standing |
| `GET /keys/:key` | operators, its holder | Its level, what it may fetch, and the clean days that it needs |
| `GET /keys/:key/notices` | operators, its holder | Each step and why, newest first |
| `GET /keys/:key/days/:day` | operators, its holder | By product: verdicts, rhythm, retry storms, examples and the next day's schedule. Also the day's `outages` for those products |
| `GET /products` | operators, holders | The catalog |
| `GET /products/:product/schedule` | operators, holders | When to poll and recheck today, or on `?day=`. A day after tomorrow gets 409 `too_far_ahead` |
| `GET /outages` | operators, holders | Every outage, the latest `starts` first, or those that reach `?day=` |
| `GET /feed/:product` | holders | The current publication, with an ETag, or 403 if it's closed to the key |
| `GET /healthz` | anyone | Whether it's up |

A batch is saved whole or not at all, and its records are kept for good. It's safe to repeat a load or a review. Keys, notices and outages come in pages of 50, or of any `?limit=` from 1 to 200. To get the next page, pass a reply's `next` as `?from=`.

## Which publication is served
A batch's latest new publication of a product replaces the one being served if its `at` is later. It also does if the one being served was loaded before its own `at`, as from a fast clock, and the new `at` is no earlier than the second of that load. A replaced publication doesn't come back, even if it's loaded again. A version's content may be loaded later than the version, and the ETag then changes so that holders get it.

**That's a guess at their order,** and clocks that disagree can defeat it:
- Within one batch the later `at` wins. So load each warning by itself, as soon as it's issued.
- A newer one stays hidden if its `at` is before the other's `at` and load, as when its own clock is slow, or the other was loaded late.
- An older one from a fast clock can replace a newer one, if it's loaded after it.

To mend a wrong guess, publish the right one again with the current time.

## How a key is judged
A request is **waste** if the key had already got the current forecast that day. It's then a `repeated_download` (200), a `needless_check` (304) or a `needless_retry` (4xx). A request for a severe weather warning is never waste. After a 5xx, nothing for that product is waste until the key has got it again and five minutes have passed. A refusal (4xx) is judged by what the key held before that whole second, so a download or a 304 in the same second can't make it waste. A second download in one second is still a repeat.

A forecast **changes** at a publication's `at`, unless that's the same version again. For verdicts, but not for schedules, it also changes in the second when a load changes its ETag, as a late or early publication does, or content that follows its version.

A product's **schedule** is fitted to its last 14 days of changes, so that each would have been fetched within 30 minutes. It polls at the times in `poll_at`.

If a poll, and any recheck since, finds nothing new, try again at the next time in `recheck_at`. Each poll has a **recheck** after 15 minutes and another after 60, unless that's at or past the next poll. They wrap around midnight, and are listed by time of day. A product that hasn't changed in 14 days has none, and nor has a severe weather warning.

A request at a recheck time is judged like any other. But a key has a daily **allowance** of waste for each product, so that a late forecast costs nothing. It's the most polls and rechecks together in any of these:
- the day's schedule;
- that schedule as it would be without the changes of the day before, or of the two days before;
- one of the key's notices about an earlier day.

The service can't know which schedule a holder read. **Two kinds are safe to follow:**
- A notice's schedule is safe for good, even after a restoration, a withdrawal or a later notice.
- A schedule from a report or the schedule route is safe for its one day, if it was fitted to all the changes before that day, or lacked just those of the whole last day or the whole last two. So if operators load each day's publications together on the next, today's and tomorrow's schedules are safe.

One that was read with only part of an earlier day loaded, or while older publications were missing, may be longer than the allowance. If publications are loaded as they come, read a day's schedule once that day has begun.

A day is **wasteful** if its products' waste passes their allowances by more than 50 in all. It's **noisy** if it does so only when the other refusals are counted as waste, and otherwise it's **clean**. Those are every 403, which says that a product is closed, and any other 4xx for a `first_fetch` or a `changed` forecast. A request for a warning is never one of them, and nor is one that an outage covers. A noisy day costs no step, but it earns nothing back.

| Level | May fetch |
|-|-|
| `good`, `warned` | everything |
| `confined` | essential products and severe weather warnings |
| `suspended` | severe weather warnings |

A saved grade stays until its day is reviewed again. A wasteful day drops a key one step, and starts a notice period of 7 days. Only a day that begins after that period can cost another. Its notice has findings for ten products at most, and its message says how many more passed their allowance. The day's report has them all.

## How a key gets back
**Every 5 clean days in a row earn a step back,** whatever came after them, if a drop for an earlier day is still in force. They earn back the latest such drop, and never a later day's. The oldest five go first. The notice lists them, newest first, and only a day that's listed is **spent**.

A reviewed day that isn't clean breaks a run. A clean day that's spent neither counts nor breaks it, and nor does a day that was never reviewed. `clean_days_needed` goes by the unspent days in the run that reaches the key's latest reviewed day.

**If records come late,** load them and review the day again. A drop that they disprove is withdrawn. If the key had already earned it back, the latest drop in force for an earlier day is lifted in its place, and then counts as earned back itself. The clean days stay spent. If there's no such drop, nothing moves and no notice is sent. A day earns one withdrawal at most.

One review takes every step back that's due, a withdrawal first, each with its own notice. No step back is ever undone.

## Outages
When the agency fails without a 5xx, as by serving a broken file or wrong 404s, declare an outage. This one excuses the hour in the example above, so the review withdraws the warning:

    operator /outages/bad-file -X PUT --json '{"starts": "2027-01-04T07:00:00Z",
      "ends": "2027-01-04T08:00:00Z", "products": ["city"], "reason": "A broken file was served."}'
    operator /reviews --json '{"day": "2027-01-04"}'

It **covers** `starts`, `ends` and the whole seconds between, past or future, and `ends` is at most 7 days after `starts`. Without `products` it's for every product, including later ones. Holders may read its `reason`, of 1 to 500 bytes. Outages may overlap. One **reaches** a day if it covers any of that day or of the five minutes before it.

A covered request is `during_outage` whatever its status, unless it's for a warning, and counts for nothing against the key. On the days that the outage reaches, later requests for its products are judged as if every key had got a 5xx at `ends`.

Reports show an outage at once, but **only a review moves a key.** So review each of the reply's `days_to_review`, which are the days it reaches where some key's grade is older than its times or products. Repeat the PUT to see which are left. A withdrawal's notice names the outages in that day's report.

Until `starts`, an outage may be changed in any way or deleted. From then on its reason may change, it may start earlier or gain products, and `ends` may move later, or back as far as the current second. Anything else gets 409 `outage_begun`, so **check an outage of the past before you declare it.**

## Limits

### Size, memory and time
- **A batch has at most 10,000 records and 8 MiB.**
- **Give the server 2 GB of memory.** Add 500 MB for each further key with a million requests a day whose report may be read at the same time, or for each further 100,000 products in such reports.
- **A report may take about 16 s of computing and 1 GiB,** and past those it gets 500 or 507. That's enough for some 50,000 products that change every hour, depending on the machine. A day that's too large to report is still reviewed.
- **A review can run out of memory near a million products.** It judges one product at a time, and takes about 400 MB for a key that fetched 100,000 hourly ones. It can still run out if one key fetches about a million products on the day, and each of them twice more in the five minutes before it.
- **A review's time depends on how the keys' names sort.** It takes the keys by name, a hundred at a time, and reads each product once for each such group. With 3,000 keys, 30 of which fetched 20,000 products each, it took 3 s when those were neighbors and 75 s when they were spread out.

### Judging
- **A review before the logs are loaded can restore a key for good.** A day with no requests is clean, and a step back is never undone, even if the logs then show that its days were wasteful. So review a day only when its records are complete.
- **A day that was noisy for its 403s stays so when the confinement is disproved.** The drop is withdrawn, but the days on which the key kept asking for a closed product still earn it nothing.
- **Leave HEAD requests out of the logs.** A log line has no method, so a HEAD's 200 would count as a download, and the GET after it as a repeat.
- **A load counts from the second in which it began to be saved.** A key that fetches in a later second, but before the load is answered, may get the old forecast and then be charged one repeat.
- **A download's size isn't judged.** A 200 that was cut short counts as received, so its retry is waste, and a 206 is never waste. So log a transfer that the agency broke as a 5xx, and a 206 that carried the whole forecast as a 200.
- **A day that was cut off is graded on the part that was judged.** Judging stops at a key's millionth request for a forecast that day, and its findings then have `cut_off_at`. So a million requests that are neither waste nor refused, such as 206s or the agency's failures, hide the rest of the day, which may be graded clean.

## Data from earlier releases
The server opens what earlier releases saved, with these differences:
- They kept no time of load. A publication that they loaded counts as loaded five minutes early while its `at` is still ahead, and as on time after that. Their loads don't count as changes of the ETag.
- A notice from before there were rechecks has no `recheck_at`, so only its polls count toward an allowance.
- They may have left a key owed a step. To have it taken, review the corrected day again.

## What's proved
`stet prove` shows that the statements below hold for every input. The proofs take the store's word for what its tables do, and cover the calls that return. Each stops somewhere, and [What's only tested](#whats-only-tested) says what lies beyond it.

**The feed**
- Every registered key gets the severe weather warning that's being served. Other products are open just as the table of levels says. No route removes a key, or makes a warning product another kind.
- By the rule for replacing, a publication gives way to one whose `at` is later than its own, or no earlier than its saved time of load. It doesn't give way to one that's a second older than both.

**Waste**
- A request is waste only if the loaded records show that the key made it, had already got the forecast (for a refusal, in an earlier second), and the forecast hadn't changed since. That goes by the publications' times, and the saved seconds in which loads changed the ETag.
- A request isn't waste if the key got a 5xx for that product since it last got the forecast, or in the last five minutes. A request for a warning is never waste.
- Among the requests and changes that were read, every repeat of a published forecast that has none of those excuses, and none from an outage, is judged waste.
- If any of a key's requests for a product is read for a day, so are its last download or 304 of that product, and its last 5xx, in the five minutes before.

**Grades, in a report and in a review**
- Going by the requests that were judged, a day is wasteful exactly when its waste passes the allowances by more than 50 in all, and clean exactly when it doesn't even with the other refusals added.
- A day is clean if those requests pass their products' allowances by no more than 50 in all, whatever the agency published or answered. An allowance covers the polls and rechecks in each of the key's notices about an earlier day.

**Rechecks**
- A schedule's rechecks are exactly the times 15 and 60 minutes after each poll that come before the next poll, wrapping around midnight.
- A warning has no rechecks, and nor has a product for which no change was found in the 14 days before.
- A recheck never falls on a poll, and both lists are in order, with no time twice.

**Outages**
- No route takes back a second that has passed from an outage, for any of its products.
- A judged request for a forecast is `during_outage` exactly when a stored outage covers its product and its second. That verdict is neither waste nor a refusal that counts against a day.
- A request isn't waste if an outage covered its product since the key last got the forecast, or in the last five minutes.
- Judging reads only the stored outages of the request's own product, and one that hasn't started excuses no repeat.
- Given the same requests and changes, more or longer outages make no request waste that wasn't.
- If an outage that reaches a day gets new times or products during that day's review, the review saves no more grades that were worked out without them.

**Steps, on every route**
- A key drops at most one step at once, and never within its notice period. Nothing shortens that period.
- Each step has exactly one notice, which has that step and the new level, and for a drop or a withdrawal, its day. No notice is sent without a step, changed or removed.
- A drop's notice names at least one product, and has examples and a schedule for each.
- A key drops only for a day whose saved grade is wasteful.
- A drop is withdrawn only if its day now has a better grade, and only once. That lifts that day's drop if it's in force, and otherwise the latest earlier one.
- A key is restored only for five unspent clean days in a run. That lifts the latest drop before them.
- No grade is removed, or replaced by one that was worked out from older publications, logs, outages or kinds of product.
- No loaded record is altered or removed.

**The next step, each time that a review saves a key's grade**
- A wasteful day does cost a step if it's the key's latest reviewed day and began after its notice period, unless the key is suspended already. A restoration that's owed comes first.
- A better grade does earn a day that cost a step its one withdrawal, while that drop or an earlier one is in force.
- Five unspent clean days in a run do lift a key that has a drop before them, whatever came after them, and the oldest five go first.

**Privacy, in the functions that make the replies**
- A holder who asks for another name's standing, notices or report gets the same 404, whatever is stored.
- A key's own standing and feed don't depend on any other key's data.
- A page of notices has only that key's. A report has only requests from that key's log, and only its own notices raise an allowance.

## What's checked as it runs
Only a day that has ended is graded, and a batch of a review doesn't grade a key again after its step. A change that breaks one of these saves nothing.

## What's only tested
`stet test --scripts` runs the tests. They compare the verdicts on stored records and outages, and whole histories of reviews, with plain models. For privacy, they compare a holder's replies with and without another key's traffic and warning. No proof covers the following.

- **The feed.** Tests cover signing in and sending the reply, including when it's a 304. They also show that a load applies the rule for replacing to its latest new publication, and that a replaced one stays replaced.
- **Waste.** Tests show that a load saves the right seconds as changes of the ETag, and that those make no grade worse. They show that reading adds no false change, and that a log's ids don't change how much is waste.
- **Grades.** Tests show that each of a day's requests is judged and counted just once, and where judging stops in a flood. They show that the allowance covers the day's schedules that are called safe above.
- **Schedules.** Tests cover finding the changes of the last 14 days, and the times of the polls. They show that replies and new notices have the right day's rechecks, and that an older notice reads as it did.
- **Outages.** Tests cover which PUTs are accepted, `days_to_review`, the list of outages, and their names in reports and notices. They show that an outage makes no grade worse.
- **Reports and notices.** Tests cover rhythms and storms, which products and examples a notice picks, and the wording of its message, with its count of the products left out.
- **Reviews.** Tests show that a review reaches every key, saves the grade that its records call for, and goes on until no step is due. They cover the number in `clean_days_needed`, and reviews that overlap each other or a new outage, or meet crashes and disk faults.
- **Privacy.** Tests show that nothing else in a report, a cursor, a schedule or the catalog depends on another key. Nothing checks how long a reply takes.
- **Limits.** Tests cover the limits on loads, schedules and reports, and a review's memory. test/mirror.py reviews a catalog of 10,000 products. Set `PRODUCTS=100000` and `DAYS=15` for a larger one, which takes minutes to load.

## Changing it
NOTES.md lists the rules that must always hold, and AGENTS.md says how the code and its tests are laid out.

# Keys for Polite Polling

A weather feed service that compares each key's requests with when forecasts really changed, narrows wasteful keys step by step, and restores them when habits improve.

## Run it
    stet build
    export OPERATOR=$(python3 -c 'import secrets; print(secrets.token_hex(16))')
    OPERATOR_TOKENS=olga:$OPERATOR tmp/main &

`OPERATOR_TOKENS` is a list of `name:token` pairs, with commas between. `HOST`, `PORT` and `DATA` default to 127.0.0.1, 8080 and the folder data/.

Once it's listening, this has a key download one forecast 60 times in an hour, and shows its holder the warning:

    operator() { path=$1; shift; curl -s -H "authorization: Bearer $OPERATOR" "127.0.0.1:8080$path" "$@"; }
    operator /products/city -X PUT --json '{"kind": "essential"}'
    SECRET=$(operator /keys --json '{"key": "acme", "holder": "Acme Ltd"}' | sed 's/.*"secret":"\([^"]*\)".*/\1/')
    operator /publications --json '{"publications": [
      {"product": "city", "at": "2027-01-04T06:00:00Z", "version": "a", "content": "Rain"}]}'
    line='{"id": "&", "key": "acme", "product": "city", "at": "2027-01-04T07:&:00Z", "status": 200, "bytes": 900}'
    operator /requests --json "{\"requests\": [$(seq -w 0 59 | sed "s/.*/$line/" | paste -sd, -)]}"
    operator /reviews --json '{"day": "2027-01-04"}'
    curl -s -H "authorization: Bearer $SECRET" 127.0.0.1:8080/keys/acme/notices
    curl -s -H "authorization: Bearer $SECRET" 127.0.0.1:8080/feed/city

Each day, load the publications and logs, and then review the day that has ended. Only a review moves a key, up or down. Days are in UTC.

## Routes
Callers send a bearer token, which is an operator's token or a key's secret.

| Route | For | What it does |
|-|-|-|
| `PUT /products/:product` | operators | Sets its `kind`: `severe_warning`, `essential` or `standard` |
| `POST /keys` | operators | Registers a `key`, under the name that the logs use, and its `holder`. The secret is shown once |
| `POST /keys/:key/secret` | operators | Replaces the secret |
| `POST /publications` | operators | Loads `publications`. `version` names the content, as a checksum does, and `content` is optional |
| `POST /requests` | operators | Loads log lines. `at` is when the request arrived, and `id` tells apart those with the same time |
| `POST /reviews` | operators | Grades a `day` for every key, and takes the steps that follow |
| `GET /keys` | operators | Every key's standing |
| `GET /keys/:key` | operators, its holder | Its level, what it may fetch, and the clean days that it needs |
| `GET /keys/:key/notices` | operators, its holder | Each step and why, newest first |
| `GET /keys/:key/days/:day` | operators, its holder | By product: verdicts, rhythm, retry storms, examples and the next day's schedule |
| `GET /products` | operators, holders | The catalog |
| `GET /products/:product/schedule` | operators, holders | When to poll today, or on `?day=` |
| `GET /feed/:product` | holders | The latest publication, with an ETag, or 403 if it's closed to the key |
| `GET /healthz` | anyone | Whether it's up |

A batch has at most 10,000 records and 8 MiB, and is saved whole or not at all. It's safe to repeat a load or a review. Keys and notices come in pages: pass a reply's `next` as `?from=`.

## How a key is judged
A request is **waste** if the key had already got the current forecast that day. It's then a `repeated_download` (200), a `needless_check` (304) or a `needless_retry` (4xx). Publishing the same version again isn't a change. After a 5xx, nothing for that product is waste until the key has got it again and five minutes have passed. A refusal (4xx) is judged by what the key held before that whole second, so a download or a 304 in the same second can't make it waste. A second download in one second is still a repeat.

A product's **schedule** is fitted to its last 14 days of changes, so that each would have been fetched within 30 minutes.

A key's daily **allowance** of waste for a product is the number of polls in that day's schedule, so a late forecast costs nothing. If any of the key's notices about an earlier day suggested more polls for that product, it's the largest such number.

So **a notice's schedule stays safe to follow** for good, even after a restoration, a withdrawal or a later notice. A schedule from a report or the schedule route is for its one day.

A day is **wasteful** if waste passes the allowances by more than 50 in all. It's **noisy** if it does so only when the other refused requests are added, and otherwise it's **clean**.

| Level | May fetch |
|-|-|
| `good`, `warned` | everything |
| `confined` | essential products and severe weather warnings |
| `suspended` | severe weather warnings |

A wasteful day drops a key one step, and starts a notice period of 7 days. Only a day that begins after that period can cost another. Every 5 clean days in a row earn one step back. If records come late, load them and review the day again: a drop that they disprove is withdrawn.

## What's proved, and what's tested
Proved:
- The feed's access check lets every registered key have severe weather warnings. No route removes a key, or makes a warning product another kind. Signing in and sending the reply are only tested.
- A request is judged waste only if the key had already got the forecast (for a refusal, in an earlier second), and since then it hasn't changed and the agency hasn't failed that key's request for it. A request for a warning never is. Finding the changes and requests in the stored records, and rounding their times to seconds, is only tested.
- No route drops a key more than one step at once, drops it within its notice period, or shortens that period.
- A drop takes a wasteful day, which takes more than 50 wasted requests. Five clean days that haven't yet earned a step lift a narrowed key. The review that joins these up is only tested.
- A day is clean if each product has no more requests than that day's schedule has polls, or than one of the key's notices about an earlier day suggested for it. Reading the key's stored notices and passing their number on to the grading is only tested.

Checked at every change to the data: each step has a notice, each drop's notice has examples and a schedule, and no notice or loaded record is altered.

Only tested: that waste is found and does narrow a key, that a log's ids don't change how much is waste, the schedules, rhythms and storms, withdrawals, that holders can't see each other's data, and reviews that overlap or meet crashes and disk faults.

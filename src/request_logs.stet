// Loading the logs of the agency's front servers.
import json { Json }
import time { Timestamp }
import server/http { Request, Response, Staff }
import server/verbs { Verbs }
import ./catalog { Name }
import ./records { Answer, ByteCount, Loaded, RequestId, Status }
import ./state { State, database }

pub fn add_routes(edit router: http.Router<Text>) {
  router.with(records.large_body(), group => { group.write("POST /requests", load) })
}

// `id` tells a line that's loaded twice from two requests in the same second.
data Line is Json {
  id: RequestId,
  key: Name,
  product: Name,
  at: Timestamp,
  status: Status,
  bytes: ByteCount = 0,
}

type Lines = List<Line> where it.size <= records.max_batch
data Batch is Json { requests: Lines }

fn load(operator: Staff<Text>, request: Request, batch: Batch) -> Response {
  database.write(request, operator, (state, tx) => {
    spec before = state
    var added = 0
    for index, line in batch.requests {
      invariant state.has_records_of(before)

      if add(edit state, line, "requests[{index}]", tx.now) { added += 1 }
    }

    state.loads += 1
    http.json_of(200, Loaded { added, already_loaded: batch.requests.size - added })
  })
}

// Returns whether the line is new. `field` says where it is in the request.
fn add(edit state: State, line: Line, field: Str, now: Moment) -> Bool {
  claim state.has_records_of(old state)

  at = line.at.moment()
  if not state.keys.has(line.key) { fail records.invalid("{field}.key", "isn't registered") }
  if not state.products.has(line.product) {
    fail records.invalid("{field}.product", "isn't in the catalog")
  }

  if records.is_in_future(at, now) { fail records.invalid("{field}.at", "is in the future") }

  place = (line.key, at, line.product, line.id)
  answer = Answer { status: line.status, bytes: line.bytes }
  if state.requests.get(place) is some(known) {
    if known != answer { fail records.contradiction(field) }
    return false
  }

  state.requests.insert(place, answer)
  true
}

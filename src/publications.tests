import time { Timestamp }
import ./catalog { Product }
import ./feed { fetch }
import ./state { ApiKey }

const noon = Moment.from_seconds(1_800_014_400)

test "a publication with no time of load gives way to an earlier one only while it's still ahead" {
  (old_at, new_at, version) =
    each((4m, 0s, "new"), (4m, -1m, "new"), (4m, -61s, "old"), (0s, -1s, "old"), (-1h, -59m, "new"))

  // Earlier releases saved no more than this.
  var state = State {}
  state.products.put("alerts", Product { kind: :severe_warning })
  state.keys.put("ann", ApiKey { holder: "Ann", secret_hash: "hash" })
  state.publications.put(("alerts", noon - 2h), "older")
  state.publications.put(("alerts", noon + old_at), "old")
  expect fetch(state, "ann", "alerts").version == "old"

  new = Publication {
    product: "alerts",
    at: Timestamp.of(noon + new_at),
    version: "new",
    content: none,
  }

  expect add_batch(edit state, [new], noon) == 1
  expect fetch(state, "ann", "alerts").version == version
}

type Release = a | b
type Minutes = Int where -3 <= it <= 5
type DrawnBatch = List<(Minutes, Release, Bool)> where it.size <= 3

test "a second is saved just when its load changes the version or content that's served" (
  batches: List<DrawnBatch>,
) {
  var state = State {}, expected = List<(Text, Moment)>(), last: (Text, Text?)? = none
  state.products.put("city", Product { kind: :essential })
  state.keys.put("ann", ApiKey { holder: "Ann", secret_hash: "hash" })
  for i, drawn in batches {
    batch = drawn.map(((minutes, release, has_content)) => Publication {
      product: "city",
      at: Timestamp.of(noon + 1m * minutes + 1s * -Int(release)),
      version: release.name,
      content: if has_content { some("Rain") } else { none },
    })

    _ = add_batch(edit state, batch, noon + 1s * i + 500ms)
    if state.publications.size() == 0 { continue }
    got = fetch(state, "ann", "city")
    if last != some((got.version, got.content)) { expected.push(("city", noon + 1s * i)) }
    last = (got.version, got.content)
  }

  expect state.tag_changes.all().keys() == expected
}

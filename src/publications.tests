import ./catalog { Product }

const noon = Moment.from_seconds(1_800_014_400)

test "a publication with no time of load gives way to an earlier one only while it's still ahead" {
  (old_at, new_at, version) =
    each((4m, 0s, "new"), (4m, -1m, "new"), (4m, -61s, "old"), (0s, -1s, "old"), (-1h, -59m, "new"))

  // Earlier releases saved no more than this.
  var state = State {}
  state.products.put("alerts", Product { kind: :severe_warning })
  state.publications.put(("alerts", noon - 2h), "older")
  state.publications.put(("alerts", noon + old_at), "old")
  expect current(state, "alerts")?.version == some("old")

  new = Publication {
    product: "alerts",
    at: Timestamp.of(noon + new_at),
    version: "new",
    content: none,
  }

  expect add_batch(edit state, [new], noon) == 1
  expect current(state, "alerts")?.version == some(version)
}

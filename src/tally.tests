import ./findings { usage }

fn behind_a_drop(usages: [Usage]) -> List<Finding> {
  var tally = Tally { purpose: :review, excess: Excess() }
  for each in usages { tally.add(each) }
  tally.findings
}

test "a drop names the ten products that passed their allowance by most" {
  usages = List.filled_by(12, i => usage("{i}", [30], allowance: 12 - i))
  expect behind_a_drop(usages).map(each => each.product) == List.filled_by(10, i => "{11 - i}")
}

test "a drop doesn't name a product that kept within its allowance" {
  usages = [usage("within", [99], allowance: 99), usage("over", [2]), usage("once", [])]
  expect behind_a_drop(usages).map(each => each.product) == ["over"]
}

test "a drop doesn't name a product that kept within what a notice suggested" {
  usages = [Usage { ..usage("within", [9]), notice_requests: 9 }, usage("over", [2])]
  expect behind_a_drop(usages).map(each => each.product) == ["over"]
}

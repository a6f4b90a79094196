// The claims take this table and the steps' kinds as given, so they're written out again here.
test "these steps need an earlier one, and no others do" {
  needs = Step.all.filter_map(step => need(step).map(needed => "{step.name} {needed.name}"))
  expect needs == [
    "lead halter", "bell halter", "bow comb_tail", "saddle blanket", "cinch saddle",
    "chest_strap saddle", "basket saddle", "potatoes basket", "melon basket", "pan basket",
    "tent saddle", "hen tent", "guitar saddle", "parasol saddle", "lantern saddle",
  ]
}

expect Step.all.filter(step => step.kind == :treat) == [:apple, :carrot, :clover]

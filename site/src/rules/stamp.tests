test "a stamp's wording gives its reason, and argues for its answer" {
  expect Reason.all.map(reason => "{reason.label}: {Stamp { answer: :yes, reason }.wording()}") == [
    "Safety: It’s safer",
    "Money: It’ll pay for itself",
    "Taste: It’ll taste better",
    "Tradition: It’s traditional",
  ]
  expect Reason.all.map(reason => "{reason.label}: {Stamp { answer: :no, reason }.wording()}") == [
    "Safety: It isn’t safe",
    "Money: We can’t afford it",
    "Taste: It’d spoil the taste",
    "Tradition: It’s just not done",
  ]
}

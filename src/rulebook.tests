test "each comparison is right below, at and above its value" {
  rows = Comparison.all.map(comparison => {
    test = Test { comparison, value: 8 }
    (comparison, test.passes(7), test.passes(8), test.passes(9))
  })

  expect rows == [
    (:equal, false, true, false),
    (:below, true, false, false),
    (:at_most, true, true, false),
    (:above, false, false, true),
    (:at_least, false, true, true),
  ]
}

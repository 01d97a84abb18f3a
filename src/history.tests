test "neither mark goes back, and refused marks move neither" {
  var history = History(10)
  history.set_marks(100, 50)
  history.set_marks(80, 60)
  expect history.marks == Marks { sent: 100, settled: 60 }
  expect history.set_marks(200, 201) fails :settled_above_sent
  expect history.set_marks(70, 71) fails :settled_above_sent
  expect history.marks == Marks { sent: 100, settled: 60 }
  history.set_marks(120, 10)
  expect history.marks == Marks { sent: 120, settled: 60 }
}

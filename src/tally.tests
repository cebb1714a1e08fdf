test "the village sings about 95% of the harvest, and no less" {
  expect farewell(28_500).contains("will sing")
  expect not farewell(28_499).contains("will sing")
}

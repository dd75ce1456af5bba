// What a caller can see is tested in tests/, with a file for each rule.

test "the final check rejects labels that are wrong, out of order, missing or extra" {
  found = infer(["1", "2"]).best()
  expect starts_with(found, ["1", "2"])
  wrong: List<Text> = each(["1", "3"], ["2", "1"], ["01", "02"], ["1"], ["1", "2", "3"])
  expect not starts_with(found, wrong)
}

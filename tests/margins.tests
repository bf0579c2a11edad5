import json
import pairwise { Study }

test "a margin is 0 by default, and can be given at the start or later" {
  margin = each(0.0, -0.0, 5e-324, 0.1, 0.49999999999999994)
  expect Study.new(["a", "b"], margin: margin).margin() == margin

  var study = Study.new(["a", "b"])
  expect study.margin() == 0.0
  study.set_margin(margin)
  expect study.margin() == margin
  expect json.decode<Study>(json.encode(study)).margin() == margin
}

test "any other margin is refused, and changes nothing" {
  margin = each(-0.1, -5e-324, 0.5, 0.0 / 0.0, F64.infinity())
  expect Study.new(["a", "b"], margin: margin) fails :invalid_margin

  var study = Study.new(["a", "b"], margin: 0.1)
  expect study.set_margin(margin) fails :invalid_margin
  expect study.margin() == 0.1
}

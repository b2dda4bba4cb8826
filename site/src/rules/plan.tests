test "a plan has the painter's lanes and then the saddlers', and space around it is ignored" {
  text = each("12345/67800", "  12345/67800 ", "\t12345/67800\n", "\u{a0}12345/67800\u{a0}")
  expect Plan.parse(text) == Plan { painter: [1, 2, 3, 4, 5], saddlers: [6, 7, 8, 0, 0] }
}

test "no other text is a plan" {
  for text in [
    "", "   ", "/", "4333/22200", "43330/222000", "4333022200", "43330 / 22200", "90000/10000",
    "4333o/22200", "43330/22209", "4333/022200", "43330-22200", "43330/22/00", "+3330/22200",
    "43 30/22200", "43330/22200/", "by 43330/22200", "433é/22200", "４３３３０/２２２００",
  ] {
    expect Plan.parse(text) is none
  }
}

test "a plan that's written out reads back as that plan" (plan: Plan) {
  expect Plan.parse(plan.text()) == plan
}

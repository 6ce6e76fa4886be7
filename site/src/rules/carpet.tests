import ./samples { no_hearts }

test "a tag grows with the size and the weave" {
  expect usual_tag(no_hearts) == 40
  expect usual_tag(Design { ..no_hearts, size: :runner, weave: :sturdy }) == 117
  expect usual_tag(Design { ..no_hearts, size: :hall, weave: :silk }) == 1190
}

test "a masterpiece has a far higher tag" {
  var register = Register { name_offset: 0 }
  expect register.enter(no_hearts, 0).tag == 40
  expect register.enter(no_hearts, 0, is_masterpiece: true).tag == 88
}

test "400 carpets in a row all get different names" (name_offset: u16) {
  var register = Register { name_offset }
  var names = Set<Text>()
  for _ in 0..400 { names.add(register.enter(no_hearts, 0).name) }
  expect names.size == 400
}

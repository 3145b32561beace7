fn parse(text: Str) -> Input {
  var input = Input()
  for line in text.split('\n') { input.add_line(line) }
  input
}

test "each source keeps its events in order, and customers are shared" {
  input = parse("# a comment\nweb ada 5\n\n app\tbo 1 \nweb bo 3\n")
  expect input.source_names() == ["web", "app"] and input.customer_names() == ["ada", "bo"]
  expect input.events == [
    [Event { customer: 0, time: 5 }, Event { customer: 1, time: 3 }],
    [Event { customer: 1, time: 1 }],
  ]
}

test "a bad line is refused" {
  expect parse(each("web ada", "web ada 1 2")) fails :wrong_shape
  expect parse("web ada 4000000000000000000") succeeds
  time = each("-1", "1.5", "noon", "4000000000000000001", "99999999999999999999")
  expect parse("web ada {time}") fails :bad_time

  var input = Input()
  expect input.add_line([0xff]) fails :not_utf8
}

test "a comment in Latin-1 is skipped" {
  var input = Input()
  expect input.add_line(concat(["# caf", [0xe9]])) succeeds
}

test "a comment is skipped whatever is in it" (indent: Bool, remark: List<u8>) {
  var input = Input()
  input.add_line(concat([if indent { " \t#" } else { "#" }, remark]))
  expect input == Input()
}

fn parse(text: Str) -> Input {
  var input = Input()
  for line in text.split('\n') { input.add_line(line) }
  input
}

test "each source keeps its events in order, and customers are shared" {
  input = parse("# a comment\nweb ada 5\n\n app\tbo 1 \nweb bo 3\n")
  expect input.source_names() == ["web", "app"] and input.customer_names() == ["ada", "bo"]
  expect input.events == [
    [Event { customer: 0, time: 5 }, Event { customer: 1, time: 3 }],
    [Event { customer: 1, time: 1 }],
  ]
}

test "a bad line is refused" {
  expect parse(each("web ada", "web ada 1 2")) fails :wrong_shape
  expect parse("web ada 4000000000000000000") succeeds
  time = each("-1", "1.5", "noon", "4000000000000000001", "99999999999999999999")
  expect parse("web ada {time}") fails :bad_time

  var input = Input()
  expect input.add_line([0xff]) fails :not_utf8
}

test "a comment in Latin-1 is skipped" {
  var input = Input()
  expect input.add_line(concat(["# caf", [0xe9]])) succeeds
}

test "a comment is skipped whatever is in it" (indent: Bool, remark: List<u8>) {
  var input = Input()
  input.add_line(concat([if indent { " \t#" } else { "#" }, remark]))
  expect input == Input()
}

// Lines of each kind, good and bad. In the last three, a mark is part of the text.
const sample_lines: List<Text> = [
  "",
  " \t",
  "# batch 2",
  " # note",
  "web ada 5",
  "\tweb bo 3",
  "app ada 70",
  "web ada",
  "web ada x",
  " \u{feff}web ada 5",
  "web \u{feff}ada 5",
  "web ada 5\u{feff}",
]

// Returns why the line was refused, if it was.
fn Input.try_line(edit self, line: [u8]) -> Problem? {
  @add_line(line) catch problem { return problem }
  none
}

type Line = sample(u8) | bytes(List<u8>)

test "byte order marks at the start of any line change nothing" (lines: List<(u8, Line)>) {
  var plain = Input(), marked = Input()
  for (marks, line) in lines {
    bytes = match line {
      :sample(index) => copy sample_lines[index % sample_lines.size].bytes
      :bytes(drawn) => drawn
    }

    expect marked.try_line(concat(["\u{feff}".repeat(marks), bytes])) == plain.try_line(bytes)
    expect marked == plain
  }
}

test "a byte order mark further into a line is part of a name" {
  input = parse(" \u{feff}web ada\u{feff} 5")
  expect input.source_names() == ["\u{feff}web"] and input.customer_names() == ["ada\u{feff}"]
}

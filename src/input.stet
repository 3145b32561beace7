// Reads events from lines such as "web ada 61": a source, a customer and a time.
import ./windows { Event, Time }

pub table Problem | message: LogLine {
  not_utf8        | "the line isn't UTF-8"
  wrong_shape     | "expected SOURCE CUSTOMER TIME"
  bad_time        | "the time has to be a whole number from 0 to 4e18"
}

// Sources and customers are numbered from 0, in the order that they first appear.
pub type Input {
  sources: Map<Text, Size> = Map(),
  customers: Map<Text, Size> = Map(),
  pub readonly events: List<List<Event>> = [],  // of each source
}

pub fn Input.new() -> Input { Input {} }

pub fn Input.source_names(self) -> List<Text> { @sources.keys() }

pub fn Input.customer_names(self) -> List<Text> { @customers.keys() }

pub fn Input.add_line(edit self, raw_line: [u8]) {
  line = without_byte_order_marks(raw_line)
  if line.trim_start().starts_with("#") { return }

  text = line.utf8() else fail Problem.not_utf8
  if text.is_blank() { return }

  [source_name, customer_name, digits] = text.words().list() else fail Problem.wrong_shape
  number = digits.to_int() else fail Problem.bad_time
  time = Time.of(number) else fail Problem.bad_time

  source = number_of(edit @sources, source_name)
  if source == @events.size { @events.push([]) }
  @events[source].push(Event { customer: number_of(edit @customers, customer_name), time })
}

// A file may begin with a mark, so any line of files that were joined may, and with several.
fn without_byte_order_marks(line: [u8]) -> [u8] {
  var rest = line
  while rest.strip_prefix("\u{feff}") is some(after) { rest = after }
  rest
}

fn number_of(edit numbers: Map<Text, Size>, name: Str) -> Size {
  next = numbers.size
  numbers.get_or_insert(name, next)
}

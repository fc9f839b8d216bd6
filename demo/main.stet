// A program that uses the package. It edits a request's headers as a proxy would, and then
// collapses them to a map. A second request is refused for its repeats.
import ordered_fields { Fields, Rules, header_form, joined_by }

type Headers = Fields<Text, Text>

const rules = Rules<Text, Text>.of_pairs([
  ("host", :single),
  ("content-length", :single),
  ("user-agent", :replaceable),
  ("accept", joined_by(", ")),
  ("cookie", joined_by("; ")),
])

// Header names ignore case, so with `Headers.of`, "HOST" would get past the rule for "host".
fn headers_of(take lines: List<(Text, Text)>) -> Headers { Headers.matched_by(header_form, lines) }

fn print_collapsed(headers: Headers) {
  map = headers.collapse(rules) catch repeats { return Console.print("Refused: {repeats}") }
  Console.print("Collapsed:")
  for name, value in map { Console.print("  {name}: {value}") }
}

fn main() {
  var headers = headers_of([
    ("Host", "shop.example"),
    ("Connection", "close"),
    ("Accept", "text/html"),
    ("Cookie", "theme=dark"),
    ("ACCEPT", "image/png"),
    ("Cookie", "tracker=42"),
    ("Cookie", "cart=3"),
  ])

  headers.set("host", "backend.example")
  headers.remove("connection")
  _ = headers.remove_nth("cookie", 1)
  headers.put("accept", "*/*", rules)
  Console.print("Forwarded:")
  for field in headers.iter() { Console.print("  {field.key}: {field.value}") }
  print_collapsed(headers)

  print_collapsed(headers_of([("Host", "a"), ("Via", "1"), ("HOST", "b"), ("Via", "2")]))
}

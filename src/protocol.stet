// Parses a line into a request. README.md describes each one.
import ./refusal { Refusal }
import ./units { Length, Order, Radius, Thickness, Width }

pub type Request = query(Query) | command(Command)
pub type Query = status
pub type Command = load(Order)

type Verb = load | status

pub fn parse(line: [u8]) -> Request {
  text = line.utf8() else fail Refusal.unknown
  lowered = text.lower_ascii()
  words = lowered.words().list()
  first = words.first() else fail Refusal.unknown
  verb = Verb.from_name(first) else fail Refusal.unknown
  match (verb, words[1..]) {
    (:status, []) => :query(:status)
    (:load, [length, width, thickness, radius]) => {
      :command(:load(parse_order(length, width, thickness, radius) else fail Refusal.range))
    }
    else => fail Refusal.usage
  }
}

fn parse_order(length: Str, width: Str, thickness: Str, radius: Str) -> Order? {
  Order {
    length: try Length.of(try length.to_int()),
    width: try Width.of(try width.to_int()),
    thickness: try Thickness.of(try thickness.to_int()),
    radius: try Radius.of(try radius.to_int()),
  }
}

// Parses a line into a request. README.md describes each one.
import ./job { Move, Stroke }
import ./machine { Support }
import ./refusal { Refusal }
import ./units {
  Arm, Depth, End, Feed, Length, Millimeters, Order, PlateNumber, Radius, Spacing, Span, Thickness,
  Width,
}

const default_spacing = 100

pub type Request = query(Query) | command(Command)
pub type Query = status | outline(Spacing) | seam | plan

// A `number` names the plate that an action is meant for.
pub type Action =
  | load(Order)
  | target(radius: Radius, number: PlateNumber?)
  | move(move: Move, number: PlateNumber?)
  | gauge(Int)
  | support(Support)
  | open_bearing
  | close_bearing
  | unload

// Of the moves, only a stroke can have a number.
pub type Command = Action where it is not :move(:depth(_) | :span(_) | :feed(_), some(_))

type Verb =
  | status
  | outline
  | seam
  | plan
  | load
  | target
  | depth
  | span
  | feed
  | pass
  | prebend
  | gauge
  | support
  | bearing
  | unload

pub fn parse(line: [u8]) -> Request {
  claim never panics

  if line.all(byte => byte is ' ' | '\t') { fail Refusal.blank }
  text = line.utf8() else fail Refusal.unknown
  lowered = text.lower_ascii()
  words = lowered.words().list()
  first = words.first() else fail Refusal.unknown
  verb = Verb.from_name(first) else fail Refusal.unknown
  match (verb, words[1..]) {
    (:status, []) => :query(:status)
    (:outline, []) => :query(:outline(default_spacing))
    (:outline, [spacing]) => :query(:outline(in_range(Spacing.of(parse_whole(spacing)))))
    (:seam, []) => :query(:seam)
    (:plan, []) => :query(:plan)
    (:load, [length, width, thickness, radius]) => {
      :command(:load(parse_order(length, width, thickness, radius)))
    }
    (:target, [radius] | [radius, _]) => {
      :command(:target(parse_radius(radius), parse_plate_number(words.get(2))))
    }
    (:depth, [depth]) => :command(:move(:depth(parse_depth(depth)), none))
    (:span, [span]) => :command(:move(:span(parse_span(span)), none))
    (:feed, [distance]) => :command(:move(:feed(in_range(Feed.of(parse_whole(distance)))), none))
    (:pass, [span, depth] | [span, depth, _]) => {
      stroke = Stroke.pass(parse_span(span), parse_depth(depth))
      :command(:move(:stroke(stroke), parse_plate_number(words.get(3))))
    }
    (:prebend, [end, arm, depth] | [end, arm, depth, _]) => {
      stroke = Stroke.prebend(parse_end(end), parse_arm(arm), parse_depth(depth))
      :command(:move(:stroke(stroke), parse_plate_number(words.get(4))))
    }
    (:gauge, [point]) => :command(:gauge(parse_whole(point)))
    (:support, ["on"]) => :command(:support(:on))
    (:support, ["off"]) => :command(:support(:off))
    (:bearing, ["open"]) => :command(:open_bearing)
    (:bearing, ["close"]) => :command(:close_bearing)
    (:unload, []) => :command(:unload)
    else => fail Refusal.usage
  }
}

fn parse_order(length: Str, width: Str, thickness: Str, radius: Str) -> Order {
  Order {
    length: in_range(Length.of(parse_whole(length))),
    width: in_range(Width.of(parse_whole(width))),
    thickness: in_range(Thickness.of(parse_whole(thickness))),
    radius: parse_radius(radius),
  }
}

fn parse_radius(word: Str) -> Radius { in_range(Radius.of(parse_whole(word))) }

fn parse_span(word: Str) -> Span { in_range(Span.of(parse_whole(word))) }

fn parse_end(word: Str) -> End { End.from_name(word) else fail Refusal.usage }

fn parse_arm(word: Str) -> Arm { in_range(Arm.of(parse_whole(word))) }

fn parse_depth(word: Str) -> Depth { in_range(Depth.of(in_range(Millimeters.read(word)))) }

// A plate's number may be left out.
fn parse_plate_number(word: Str?) -> PlateNumber? {
  digits = (try word).trim_prefix("+")
  in_range(PlateNumber.of(in_range(digits.bytes.parse_size_clamped())))
}

fn parse_whole(word: Str) -> Int { in_range(word.to_int()) }

fn in_range<T: Plain>(number: T?) -> T { number else fail Refusal.range }

// The wording of the replies.
import ./machine { Machine }
import ./refusal { Refusal }

pub fn refused(reason: Refusal) -> Text { "ERR {reason.name} {reason.explanation}" }

pub fn status(bender: Machine) -> Text {
  order = bender.order else return "OK plate=none"
  "OK plate={order.length}x{order.width}x{order.thickness} target={order.radius}"
}

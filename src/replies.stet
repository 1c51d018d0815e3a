// The wording of the replies.
import ./machine { Machine }
import ./refusal { Refusal }

pub fn refused(reason: Refusal) -> Text { "ERR {reason.name} {reason.explanation}" }

pub fn status(bender: Machine) -> Text {
  job = bender.job else return "OK plate=none"
  order = job.plate.order
  [
    "OK plate={order.length}x{order.width}x{order.thickness} target={order.radius}",
    "position={job.position} span={job.rolls.span} depth={job.rolls.depth} force={job.force()}",
  ].join(" ")
}

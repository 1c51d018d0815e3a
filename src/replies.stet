// The wording of the replies.
import ./estimate { Reading }
import ./job { Job }
import ./machine { Machine }
import ./planner { Advice, Proposal }
import ./plate { Plate }
import ./refusal { Refusal }
import ./shape
import ./units { curvature_scale, Curvature, Spacing }

pub fn refused(reason: Refusal) -> Text { "ERR {reason.name} {reason.explanation}" }

pub fn status(bender: Machine) -> Text {
  fittings = "support={bender.support.name} bearing={bender.bearing.name}"
  current = bender.job else return "OK plate=none {fittings}"
  "OK {describe(current)} {fittings} number={bender.numbers_used}"
}

fn describe(job: Job) -> Text {
  order = job.plate.order
  curves = job.plate.curves()
  flats = shape.flats(curves)
  gap = shape.gap(shape.outline(curves))
  [
    "plate={order.length}x{order.width}x{order.thickness} target={order.radius}",
    "position={job.position} span={job.rolls.span} depth={job.rolls.depth} force={job.force()}",
    "lead_flat={flats.lead} tail_flat={flats.tail} gap={tenths(gap)}",
  ].join(" ")
}

// Lists a point at every `spacing`, and always both ends.
pub fn outline(sheet: Plate, spacing: Spacing) -> Text {
  curves = sheet.curves()
  points = shape.outline(curves)
  count = sheet.order.length.ceil_div(spacing) + 1
  var reply = "OK points={count}"
  for index in 0..count {
    at = min(index * spacing, sheet.order.length)
    reply.add("\n{at} {tenths(points[at].x)} {tenths(points[at].y)} {radius(curves[at])}")
  }

  reply
}

pub fn seam(sheet: Plate) -> Text {
  "OK peak={tenths(shape.peak(sheet.curves(), sheet.order.radius))}"
}

pub fn gauged(reading: Reading) -> Text {
  springback = share(reading.springback(), reading.bend)
  "OK radius={radius(reading.curve)} bent_to={radius(reading.bend)} springback={springback}"
}

pub fn advised(advice: Advice, plate_number: Int) -> Text {
  match advice {
    :pass(pass) => {
      next = if pass.is_heavy() { "heavy" } else { "pass" }
      "OK next={next} span={pass.rolls.span} {proposed(pass, plate_number)}"
    }
    :prebend(end, arm, proposal) => {
      "OK next=prebend end={end.name} arm={arm} {proposed(proposal, plate_number)}"
    }
    :gauge(point) => "OK next=gauge point={point}"
    :raise => "OK next=raise"
    :done => "OK next=done"
    :overbent(point) => "OK next=overbent point={point}"
  }
}

fn proposed(proposal: Proposal, plate_number: Int) -> Text {
  setting = proposal.rolls
  [
    "depth={setting.depth} bent_to={radius(setting.bend())}",
    "springback={share(proposal.springback, setting.bend())} aim={radius(proposal.aim())}",
    "max_force={proposal.max_force} number={plate_number}",
  ].join(" ")
}

// The percentage of a bend that springs back. Plate that was never bent has none.
fn share(springback: Curvature, bend: Curvature) -> Text {
  if bend == 0 { "0.00" } else { (100.0 * F64(springback) / F64(bend)).to_fixed(2) }
}

fn radius(curve: Curvature) -> Text {
  if curve == 0 { "flat" } else { tenths(F64(curvature_scale) / F64(curve)) }
}

fn tenths(amount: F64) -> Text {
  text = amount.to_fixed(1)
  if text == "-0.0" { "0.0" } else { text }
}

expect tenths(-0.04) == "0.0" and tenths(-0.06) == "-0.1"

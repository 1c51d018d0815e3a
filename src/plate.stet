// One plate, with a point at each millimeter from its leading end.
import ./rolls { Rolls }
import ./steel { Steel }
import ./units { Curvature, Order, Radius }

// The rolls only bend one way, so a point's curve follows from the tightest bend that it has had.
pub type Plate {
  pub readonly order: Order,
  pub readonly steel: Steel,
  pub readonly bends: List<Curvature>,
} where bends.size == order.length + 1

pub fn Plate.flat(order: Order, metal: Steel) -> Plate {
  Plate { order, steel: metal, bends: List.filled(order.length + 1, 0) }
}

pub fn Plate.set_target(edit self, radius: Radius) { @order.radius = radius }

pub fn Plate.curve_after(self, bend: Curvature) -> Curvature {
  @steel.curve_after(@order.thickness, bend)
}

// The permanent curve at a point.
pub fn Plate.curve_at(self, point: Int) -> Curvature {
  require 0 <= point <= @order.length

  @curve_after(@bends[point])
}

pub fn Plate.curves(self) -> List<Curvature> { @bends.map(bend => @curve_after(bend)) }

// The force on the top roll while it's over a point, in kN.
pub fn Plate.force(self, point: Int, setting: Rolls) -> Int {
  require 0 <= point <= @order.length

  // A force of 0 means that this point would keep its shape without the top roll.
  claim result >= 0 and (result == 0) == (setting.bend() <= @curve_at(point))

  curve = @curve_after(max(@bends[point], setting.bend()))

  // Where the plate is already curved more than the rolls ask, the top roll is clear of it.
  if curve >= setting.bend() { return 0 }
  rolls.force(@order, setting.beam_span(), setting.bend() - curve)
}

// Bends each point from `first` through `last`.
pub fn Plate.press(edit self, first: Int, last: Int, bend: Curvature) {
  require 0 <= first <= last <= @order.length

  claim @order == old @order and @steel == old @steel
  claim every point, was in old @bends {
    @bends[point] == if first <= point <= last { max(was, bend) } else { was }
  }

  for point in first..last + 1 { @bends[point] = max(@bends[point], bend) }
}

// Rolls that leave no more than `curve` take no more force than the grade's worst steel would.
pub proof fn force_is_bounded(plate: Plate, setting: Rolls, curve: Curvature) {
  require plate.curve_after(setting.bend()) <= curve

  spec worst = steel.worst_springback(plate.order.thickness, curve)
  claim every point in 0..plate.bends.size {
    plate.force(point, setting) <= rolls.force(plate.order, setting.beam_span(), worst)
  } by {
    spec bend = setting.bend()
    spec tightest = max(plate.bends[point], bend)

    // Flat plate springs back no more than the worst steel, and curved plate pushes back less.
    steel.springback_is_bounded(plate.steel, plate.order.thickness, bend, curve)
    steel.tighter_bend(plate.steel, plate.order.thickness, bend, tightest)
    rolls.force_grows(
      plate.order,
      setting.beam_span(),
      max(bend - plate.curve_after(tightest), 0),
      worst,
    )
  }
}

// A shallower or wider setting never takes more force, on this plate or once it's been bent
// further.
pub proof fn force_eases(plate: Plate, later: Plate, point: Int, easy: Rolls, hard: Rolls) {
  require later.order == plate.order, later.steel == plate.steel
  require 0 <= point <= plate.order.length, later.bends[point] >= plate.bends[point]
  require easy.span >= hard.span, easy.depth <= hard.depth, easy.offset == hard.offset

  claim later.force(point, easy) <= plate.force(point, hard)

  rolls.bend_eases(easy, hard)
  spec thickness = plate.order.thickness
  spec easy_peak = max(plate.bends[point], easy.bend())
  spec hard_peak = max(plate.bends[point], hard.bend())
  spec later_peak = max(later.bends[point], easy.bend())
  steel.tighter_bend(plate.steel, thickness, easy_peak, hard_peak)
  steel.tighter_bend(plate.steel, thickness, easy_peak, later_peak)
  spec less = max(easy.bend() - plate.curve_after(later_peak), 0)
  spec more = max(hard.bend() - plate.curve_after(hard_peak), 0)
  rolls.force_grows(plate.order, easy.beam_span(), less, more)
  rolls.wider_takes_less(plate.order, hard.beam_span(), easy.beam_span(), more)
}

// The machine's quantities. Each range is part of its type, so it's checked once, where a request
// is read. Distances are in millimeters.

pub const max_length = 32_000
pub const max_radius = 10_000

pub type Length = Int where 2_000 <= it <= max_length
pub type Width = Int where 100 <= it <= 4_000
pub type Thickness = Int where 8 <= it <= 100
pub type Radius = Int where 1_000 <= it <= max_radius

// The flat plate, and the radius that it's wanted at.
pub data Order { length: Length, width: Width, thickness: Thickness, radius: Radius }

// Curvature is a billion divided by the radius, so 0 is flat and more is tighter. Whole numbers
// keep the safety rules exact. A "bend" is a curvature under load, and a "curve" is the part of it
// that stays.
pub const curvature_scale = 1_000_000_000
pub const max_curvature = curvature_scale / 400  // The top roll's own radius is 400.

pub type Curvature = Int where 0 <= it <= max_curvature

pub const max_springback = 1_000_000  // The thinnest, strongest plate comes close to this.

pub type Springback = Int where 0 <= it <= max_springback

pub fn Order.target(self) -> Curvature {
  claim result * @radius <= 1_000_000_000 < (result + 1) * @radius

  curvature_scale / @radius
}

const tau_in_billionths = 6_283_185_307

// The distance around a circle of the target radius, rounded down.
pub fn Order.circumference(self) -> Int { @radius * tau_in_billionths / 1_000_000_000 }

pub type Millimeters = Decimal(3)

pub const min_span = 400
pub const max_span = 1_200

pub type Span = Int where min_span <= it <= max_span
pub type Depth = Millimeters where 0 <= it <= 450
pub type Feed = Int where -max_length <= it <= max_length
pub type Spacing = Int where 1 <= it <= max_length

// For a pre-bend, the top roll moves toward the bottom roll that's nearer one end of the plate.
// The arm is the distance that's left between them, at the widest span.
pub const min_arm = 40
pub const max_arm = max_span / 2

pub type End = lead | tail
pub type Arm = Int where min_arm <= it <= max_arm

// Plates are numbered from 1. A console may send any such number, and those that are too large for
// a Size are read as the largest, which the count of numbers never reaches.
pub type PlateNumber = Size where it >= 1
pub type NumberCount = Size where it < Size.largest()

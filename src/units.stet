// The quantities that clients send. Each is an exact decimal, so that "within the tolerance" and
// "the same as before" don't depend on how floats round.

pub type Degrees = Decimal(5)
pub type Angstroms = Decimal(6)
pub type Celsius = Decimal(2)

pub type Angle = Degrees where 0 < it < 180  // A position in the pattern, which is 2θ.
pub type Tolerance = Degrees where 0 < it <= 5
pub type Edge = Angstroms where 1 <= it <= 100
pub type Wavelength = Angstroms where 0.1 <= it <= 20
pub type Temperature = Celsius where -273.15 <= it <= 10_000

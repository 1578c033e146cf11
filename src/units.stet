// The quantities that clients send. Each is an exact decimal, so that "within the tolerance" and
// "the same as before" don't depend on how floats round.

pub type Degrees = Decimal(5)
pub type Angstroms = Decimal(6)

pub type Tolerance = Degrees where 0 < it <= 5
pub type Edge = Angstroms where 1 <= it <= 100
pub type Wavelength = Angstroms where 0.1 <= it <= 20

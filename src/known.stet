// Lines that aren't the sample's, such as its holder's.
import ./units { Angstroms, Degrees }

const max_lines_per_run = 200

pub type LineNumber = Int where 1 <= it <= max_lines_per_run
pub type Spacing = Angstroms where 0.1 <= it <= 100
pub type Window = Degrees where 0 < it <= 1

pub type Millionths = Decimal(2)
pub type Expansion = Millionths where -100 <= it <= 100  // For each kelvin.

pub type Kind = holder | standard

// The spacing is d at 25 °C.
pub data KnownLine { kind: Kind, spacing: Spacing, expansion: Expansion, window: Window }

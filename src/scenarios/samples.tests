// The samples, known lines and peaks that more than one file here uses.

// ## A run's centering, cell and wavelength

pub const silicon = "F 5.431 1.540598"
pub const ceria = "F 5.4116 1.540598"
pub const titanate = "P 4.009 1.540598"  // Barium titanate.

// ## Known lines

pub const platinum: List<Text> = [
  "standard 2.2653 9 0.15",
  "standard 1.9618 9 0.15",
  "standard 1.3872 9 0.15",
]

// ## Peaks

// Its 111, 220 and 311.
pub const silicon_peaks: List<Text> = ["28.44", "47.30", "56.12"]

// Ceria's lowest six lines, 0.9% above the cell that it's declared with.
pub const expanded_ceria: List<Text> = ["28.288", "32.778", "47.036", "55.798", "58.513", "68.710"]

// Four of ceria's peaks and then three of platinum's, from a stage that has risen.
pub const displaced: List<Text> = [
  "28.643", "33.176", "47.574", "56.429", "39.853", "46.331", "67.545",
]

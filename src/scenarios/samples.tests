// The samples, known lines and peaks that more than one file here uses.

// ## A run's centering, cell and wavelength

pub const silicon = "F 5.431 1.540598"
pub const ceria = "F 5.4116 1.540598"

// ## Peaks

// Its 111, 220 and 311.
pub const silicon_peaks: List<Text> = ["28.44", "47.30", "56.12"]

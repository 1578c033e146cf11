// Matches the peaks of a pattern to the reflections of a cubic cell.
import ./lattice { Centering }
import ./units { Tolerance, Wavelength }

// What stays the same throughout a run.
pub data Setup { centering: Centering, wavelength: Wavelength, tolerance: Tolerance }

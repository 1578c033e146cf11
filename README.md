# Heating run cell tracker

A TCP server that takes the powder diffraction peaks found at each temperature of a heating run, refines the cubic cell, and flags a likely transition when a line splits.

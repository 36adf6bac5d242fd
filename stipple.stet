// Grows a stipple drawing from a grid of densities.

pub module

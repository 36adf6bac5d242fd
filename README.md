# stipple
A Stet package that grows a stipple drawing from a grid of densities. SPEC.md describes it.

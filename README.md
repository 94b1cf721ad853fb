# hyperbolic

Geometry in the hyperbolic plane, as a Stet package.

# nurbs
Rational B-spline curves (NURBS) of any degree, as a Stet package.

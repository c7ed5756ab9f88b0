# gridtree
A compact raster tree for forecast grids, as a Stet package. SPEC.md says what it's for.

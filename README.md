# crossings

A Stet package that decides exactly how line segments with 64-bit coordinates meet.

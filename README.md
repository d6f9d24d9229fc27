# Whispering Robot Soccer

A tabletop soccer arena, as a Stet package. Its byte-programmed players see only a narrow cone, and
can send their teammates just one byte at a time.

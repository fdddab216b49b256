# Stretch tuning calculator

From the inharmonicity of a few keys of a piano, this works out a target pitch for every key and the
beats to listen for in each octave. SPEC.md has the exact rules.

# guarded

Runs periodic task chains across several simulated processors, with release guards and without.

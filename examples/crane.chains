# A port crane. One tick is a millisecond.
processor sensors
processor planner
processor drives

# Stops the hoist if something is in the way. Its scan takes an uneven time.
chain collision period 100 deadline 60
  stage scan  on sensors cost 4..30
  stage judge on planner cost 6..10
  stage brake on drives  cost 4

# Damps the load's swing. The scan holds up some of its rounds, and the next one follows closely.
chain sway period 40 deadline 120
  stage sense on sensors cost 8..16
  stage plan  on planner cost 8
  stage drive on drives  cost 12..14

# Holds the trolley's speed, on the processor that sway's bursts reach.
chain trolley period 60 deadline 50 offset 7
  stage servo on drives cost 18..22

# A crane whose processors talk over a bus, and whose drives share a lock.
processor sensors
bus can
processor drives
lock setpoint on drives

# Stops the hoist. It can find a log entry on the bus, and the lock taken.
chain collision period 100 deadline 50
  stage scan  on sensors cost 4..30
  stage send  on can     cost 2
  stage brake on drives  cost 4 uses setpoint for 1

chain trolley period 60 offset 7
  stage servo on drives cost 18..22 uses setpoint for 5

chain log period 70 offset 29
  stage send on can cost 12

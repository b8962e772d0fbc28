# Without its share, drive would come before servo, and trolley wouldn't be safe.
processor sensors
processor drives

chain sway period 40 deadline 45
  stage sense on sensors cost 6
  stage drive on drives  cost 12 share 35

chain trolley period 50 deadline 31
  stage servo on drives cost 20


Leave van 2 in the siding. The train, from the engine's front: 2 1 60
  0.000 s  west switch thrown
  0.000 s  headshunt occupied
  3.675 s  west switch occupied
  7.797 s  ramp occupied
  8.464 s  siding occupied
  9.940 s  cars 1 and 2 uncouple
 10.408 s  headshunt clear
 13.628 s  ramp clear
 13.646 s  headshunt occupied
 14.400 s  west switch clear
 14.520 s  west switch thrown

Turn on the loop. The train, from the engine's front: 1 60
 16.240 s  west switch occupied
 16.994 s  headshunt clear
 17.024 s  main line occupied
 17.778 s  west switch clear
 20.024 s  east switch occupied
 20.778 s  main line clear
 20.809 s  loop occupied
 21.563 s  east switch clear
 21.720 s  east switch thrown
 31.642 s  east switch occupied
 32.396 s  loop clear
 32.415 s  main line occupied
 33.169 s  east switch clear
 35.415 s  west switch occupied
 36.169 s  main line clear
 36.200 s  headshunt occupied
 36.954 s  west switch clear
 37.100 s  west switch thrown

Fetch van 2. The train, from the engine's front: 1 60
 40.888 s  west switch occupied
 44.911 s  headshunt clear
 45.011 s  ramp occupied
 47.187 s  car 60 couples to car 2

Go home, and forget to brake. The train, from the engine's front: 1 60 2
 48.180 s  headshunt occupied
 48.582 s  siding clear
 48.707 s  ramp clear
 49.480 s  west switch clear
 51.822 s  HARD IMPACT: car 1 at 240 mm/s


Leave van 2 in the siding. The train, from the engine's front: 2 1 60
  0.000 s  west switch thrown
  0.000 s  headshunt occupied
  2.000 s  west switch arrives diverging
  5.675 s  west switch occupied
  9.797 s  ramp occupied
 10.464 s  siding occupied
 11.940 s  cars 1 and 2 uncouple
 12.408 s  headshunt clear
 15.628 s  ramp clear
 15.646 s  headshunt occupied
 16.400 s  west switch clear
 16.520 s  west switch thrown
 18.520 s  west switch arrives straight

Turn on the loop. The train, from the engine's front: 1 60
 19.440 s  west switch occupied
 20.194 s  headshunt clear
 20.224 s  main line occupied
 20.978 s  west switch clear
 23.224 s  east switch occupied
 23.978 s  main line clear
 24.009 s  loop occupied
 24.763 s  east switch clear
 24.920 s  east switch thrown
 26.920 s  east switch arrives diverging
 36.842 s  east switch occupied
 37.596 s  loop clear
 37.615 s  main line occupied
 38.369 s  east switch clear
 40.615 s  west switch occupied
 41.369 s  main line clear
 41.400 s  headshunt occupied
 42.154 s  west switch clear
 42.300 s  west switch thrown
 44.300 s  west switch arrives diverging

Fetch van 2. The train, from the engine's front: 1 60
 47.288 s  west switch occupied
 51.311 s  headshunt clear
 51.411 s  ramp occupied
 53.587 s  car 60 couples to car 2

Go home, and forget to brake. The train, from the engine's front: 1 60 2
 54.580 s  headshunt occupied
 54.982 s  siding clear
 55.107 s  ramp clear
 55.880 s  west switch clear
 58.222 s  HARD IMPACT: car 1 at 240 mm/s

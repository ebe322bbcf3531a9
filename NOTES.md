# Notes

## Open questions
- **Is a short section occupied while it lies between two axles of a passing train?** SPEC.md says "until the last axle has left", so here it is. A real current detector would flicker there. A caller that wants the flicker can work it out from the axles' positions.
- **May a train run through a switch that's set against it?** Here it always derails, since that's a mistake that a control program should hear of. Sprung switches, which allow it, aren't modelled.
- **How gently is "gently"?** SPEC.md gives no speeds, so the caller sets them, and the library offers values that suit H0.

## Rules that must always hold
1. A switch never moves while any part of a car is over it.
2. A section reads occupied from when a train's first axle enters it until its last axle has left.
3. No car is lost or doubled, and coupling, splitting and reversing never change the cars' order or turn one round.
4. Cars never overlap or pass through each other.
5. Cars couple only when they meet gently, and part only at a raised ramp.
6. Every hard impact and every derailment is reported, once.
7. The same commands at the same times give the same run, however the caller slices the time.

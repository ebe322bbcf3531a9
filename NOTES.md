# Notes

## Open questions
- **Is a short section occupied while it lies between two axles of a passing train?** SPEC.md says "until the last axle has left", so here it is. A real current detector would flicker there. A caller that wants the flicker can work it out from the axles' positions. The same rule makes a section read occupied when two trains meet over it, though it lies between their axles and none has entered it, and clear when they draw apart. In H0 that takes a section shorter than about 60 mm, such as a ramp that has one of its own.
- **May a train run through a switch that's set against it?** Here it always derails, since that's a mistake that a control program should hear of. Sprung switches, which allow it, aren't modelled.
- **Is a blow that's passed on a second impact?** Here it is wherever it makes two trains meet, as when a car is knocked into another that it was placed touching. It isn't for a car that's already at rest against a buffer stop or a derailed train, so one collision there gives one report. Nor is it between cars that were parted or hit hard, and haven't drawn apart since.
- **Do separate trains ever fill a circle to within a fraction of a micrometer?** If they also run at exactly the same speed, the answers are right but slow. With 1 nm to spare, a second takes about 25 s. Counting so small a gap as touching would cure that, but would couple trains that never met.
- **How gently is "gently"?** SPEC.md gives no speeds, so the caller sets them, and the library offers values that suit H0.

## Rules that must always hold
1. A switch never moves while any part of a car is over it.
2. A section reads occupied from when a train's first axle enters it until its last axle has left.
3. No car is lost or doubled, and coupling, splitting and reversing never change the cars' order or turn one round.
4. Cars never overlap or pass through each other.
5. Cars couple only when they meet gently, and part only at a raised ramp.
6. Every hard impact and every derailment is reported, once.
7. The same commands at the same times give the same run, however the caller slices the time.

## Other rules
- A train is a row of cars that touch and move together, coupled or not. Occupancy, derailing and rerailing apply to the whole row.
- An axle that's exactly on a joint in the rails occupies the sections on both sides. A car's overhang occupies nothing, but it does lock a switch, so a switch can be locked while its section reads free.
- Within a millisecond, sections that become occupied are reported before those that clear.
- A refused switch command isn't remembered. Switches and ramps move at once.
- A locomotive's speed doesn't depend on its load, and its acceleration applies to braking too. Several in one train head for the mean of their throttles' speeds, at the lowest of their accelerations. Cars with no locomotive roll to a stop. There are no gradients, and curves have no speed limit.
- What counts in an impact is the closing speed, and a speed exactly at a limit gets the milder outcome.
- Trains that are held up nose to tail hit in order from the front. A car that's at rest against a buffer stop or a derailed train can't hit it, however hard it's driven or struck.
- Trains that meet without derailing go on together, at the speed that keeps their momentum, and lose what's left of that millisecond's travel. After a hard impact they aren't coupled.
- Uncoupled cars can be pushed but not pulled, and only couple after they've drawn apart, by however little, and met again. That holds after a hard impact too, even if they derailed and were rerailed. Cars that were placed touching couple at the first gentle push, and so does one that came gently up to a derailed train, once that's rerailed.
- Until they've drawn apart, cars that were parted or hit hard can't hit each other either, unless the one in front derails and stops dead.
- Cars don't couple over a raised ramp, and a row that's placed over one is uncoupled there.
- A train derails when its leading end, and not its first axle, reaches an open end, a switch that's set against it, or a crossing whose other route is in use. On a crossing both trains derail, at any speed, and no hard impact is reported.
- A derailed train stops dead where it is. It still occupies sections and locks switches, and other trains hit it as they would a buffer stop. Its throttles keep their settings, so it moves off as soon as it's rerailed.
- Limits: a piece or a car is at most 100 m long, a car weighs 1 g to 1,000 kg, speeds go up to 5 m/s, and a car's outer axles are at least 5 mm apart, so that it can't cross a section between two steps.

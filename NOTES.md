# Notes

## Open questions
- What if a slow train couples to a faster one, just as that has struck a queue that can't give way? The two go on at the slow train's speed, so the blow that's passed on is weaker, and may be gentle. The other choice is to put the coupling off until the blow has passed.

## Rules that must always hold
1. A switch never moves while any part of a car is over it.
2. A section reads occupied from when a row's first axle enters it until its last axle has left. That depends only on where the cars stand, and not on how they got there.
3. No car is lost or doubled, and coupling, splitting and reversing never change the cars' order or turn one round.
4. Cars never overlap or pass through each other.
5. Cars couple only when they meet gently, and part only at a raised ramp.
6. Every hard impact and every derailment is reported, once.
7. The same commands at the same times give the same run, however the caller slices the time.
8. No part of a car is ever over a switch that's between settings.
9. Each arrival of a switch is reported once, in its own millisecond, however the caller slices the time.
10. A caller that sets no throw time and jams nothing needs no change for switch motors, and gets the same answers as without them. It never finds a switch between settings, and gets no arrivals.
11. A stored command is never carried out while its switch's section reads occupied.
12. A stored command stays stored until it's carried out or cancelled, and is carried out only once.
13. A caller that stores nothing needs no change for stored commands, and gets the same answers as without them.
14. Nothing couples by running faster than the coupling speed into a car that can't give way, and each such meeting is reported as a hard impact, once.
15. A sideswipe derails every train on the crossing's other route, and the car that it names in each doesn't depend on how they were placed.

## Switches
- A switch's throw time is from 0 to 60,000 ms, and can't be set while it's between settings. At 0, the default, the switch moves at once and sends no report.
- With a throw time, a switch is between settings from when it accepts a command for its other setting until it arrives, one throw time later. A command for the setting that it has, or is heading for, changes nothing. A refused command isn't remembered.
- The opposite command turns the blades back from where they are, at the same pace, and only the setting that they finally reach is reported. If they haven't moved from that one yet, they arrive at once.
- In each millisecond the blades move before any train does, and their arrivals are reported first, lowest piece first. An arrival at once comes from a command, so it follows whatever has been reported already, even with the same time.
- `switch_setting` gives the setting that a switch has or is heading for. `switch_contacts` gives straight, diverging or between.
- A switch that's between settings has no route. A train that would run onto it, by any end, derails at its edge with a cause of its own, and the blades go on moving. A row that would start on it is refused as `bad_position`, even at its very end, and one that would reach onto it as `no_room`.
- A switch can be jammed and freed at any time, even under a car. Neither is reported, and doing either twice is harmless. While it's jammed its blades stay where they are, and it answers each command as it otherwise would, but ignores and forgets it. Jammed at a setting, it carries trains on that route and can be given a throw time. Jammed between settings, it finishes its throw once it's freed, in the time that was left.
- Switches that stand still mustn't slow a layout down, even if they're jammed or have a stored command. It's an accepted limit that commands which wait for an overhang cost a little time.

## Stored commands
- A stored command waits until its switch's section reads clear and no part of a car is over the switch, both at the same moment. So by rule 1 it waits for an overhang too, and if the section is occupied again by then, it goes on waiting.
- It's carried out as soon as that's so: in the call that stores it, or at the end of a millisecond, after the trains have moved. From then on it's an ordinary throw, with the throw time that the switch has by then. Storing has no report of its own.
- `stored_setting` gives a switch's stored setting, or none. `switch_setting` and `switch_contacts` take no notice of a command that's waiting.
- A switch has one stored command at most. Storing the setting that it has, or is heading for, cancels any stored command and stores nothing. Storing the same command twice is harmless. An ordinary command that succeeds cancels the stored one, and one that's refused leaves it.
- A jam makes no difference to storing, waiting or cancelling. A switch that's jammed when the command is carried out ignores and forgets it.
- Both calls refuse a piece that isn't a switch. Storing is refused as `no_section` for a switch that's in no section, even for the setting that it has, and its stored setting reads none.

## Other rules
- For occupancy, cars that touch are one row from the moment they do, whether or not they're coupled, derailed or moving. Any gap, however small, ends the row.
- A train is cars that were placed together or have met, and still touch and move together, coupled or not. Derailing and rerailing apply to the whole train. Cars that were placed separately are separate trains until they've met, even if they touch.
- An axle that's exactly on a joint in the rails occupies the sections on both sides. A car's overhang occupies nothing, but it does lock a switch, so a switch can be locked while its section reads free.
- A short section reads occupied while it lies between two axles of a row, even if no axle has entered it. A row that fills a circle, so that its own ends touch, occupies all of it.
- Within a millisecond, sections that become occupied are reported before those that clear.
- Ramps move at once.
- A locomotive's speed doesn't depend on its load, and its acceleration applies to braking too. Several in one train head for the mean of their throttles' speeds, at the lowest of their accelerations. Cars with no locomotive roll to a stop. There are no gradients, and curves have no speed limit.
- The caller chooses the speeds for coupling and derailing, and the library offers values that suit H0. What counts in an impact is the closing speed, and a speed exactly at a limit gets the milder outcome.
- Trains that are held up nose to tail hit in order from the front. A car that's at rest against a buffer stop or a derailed train can't hit it, however hard it's driven or struck.
- A car can't give way if it's against a buffer stop or a derailed train, directly or through any number of cars that touch. In judging what meets it from the other side, it never counts as moving toward that obstacle, even if it was struck or only arrived in the same millisecond. It keeps its speed for passing the blow on.
- A train that runs off the rails or into another's side holds its queue for the whole of that millisecond. One that's derailed by an impact, or by being run into on a crossing, holds it from that report on.
- A blow that's passed on is a second impact wherever it makes two trains meet, as when a car is knocked into another that it was placed touching. It isn't for a car that's at rest against a buffer stop or a derailed train, nor between cars that were parted or hit hard and haven't drawn apart since.
- Trains that meet without derailing go on together, at the speed that keeps their momentum, and lose what's left of that millisecond's travel. After a hard impact they aren't coupled. A train never gains speed from one that it runs into, even if that has a blow to pass on. If it couples to it, they both take its own speed.
- Uncoupled cars can be pushed but not pulled, and only couple after they've drawn apart, by however little, and met again. That holds after a hard impact too, even if they derailed and were rerailed. Cars that were placed touching couple at the first gentle push, and so does one that came gently up to a derailed train, once that's rerailed.
- Until they've drawn apart, cars that were parted or hit hard can't hit each other either, unless the one in front derails and stops dead.
- Cars don't couple over a raised ramp, and a row that's placed over one is uncoupled there.
- A train derails when its leading end, and not its first axle, reaches an open end, a switch that's set against it or between settings, or a crossing whose other route is in use. No switch can be run through.
- A sideswipe derails at any speed, and no hard impact is reported. The train that ran in is reported first, and only once. Then comes each other train with any part over the other route, unless it's derailed already, in order of the cars that they name, lowest first. Each names its car that's over the middle of that route, or else nearest to it, and of two that are equally near, the lower number.
- A derailed train stops dead where it is. It still occupies sections and locks switches, and other trains hit it as they would a buffer stop. Its throttles keep their settings, so it moves off as soon as it's rerailed.
- Limits: a piece or a car is at most 100 m long, a car weighs 1 g to 1,000 kg, speeds go up to 5 m/s, and a car's outer axles are at least 5 mm apart, so that it can't cross a section between two steps.
- It's an accepted limit that separate trains are slow to simulate if they run at exactly the same speed and fill a circle to within a fraction of a micrometer. The answers are right, but with 1 nm to spare a second takes about 25 s.
- It's also accepted that hundreds of separate engines nose to tail may run slower than real time. A yard of 1,000 loose vans has to run faster than real time.

# Notes

## Rules that must always hold
1. **Switches.** A switch never moves while any part of a car is over it, and no part of a car is ever over a switch that's between settings.
2. **Occupancy.** A section reads occupied from when a row's first axle enters it until its last axle has left. Cars that touch are one row from the moment they do, whether or not they're coupled, derailed or moving, and any gap, however small, ends the row. So a reading depends only on where the cars stand, and not on how they got there.
3. **Cars.** No car is lost or doubled, and coupling, splitting and reversing never change the cars' order or turn one round.
4. **Overlap.** Cars never overlap or pass through each other.
5. **Coupling.** Cars couple only when they meet gently, and part only at a raised ramp.
6. **Queues.** A car can't give way if it's against a buffer stop or a derailed train, directly or through any number of cars that touch. In judging what meets it from the other side, it never counts as moving toward that obstacle, even if it was struck or only arrived in the same millisecond. So running into it faster than the coupling speed is a hard impact, and never couples.
7. **Sideswipes.** A sideswipe, at any speed, derails the train that ran in and every train with any part over the crossing's other route. In each of the latter it names the car that's over the middle of that route, or else nearest to it, and of two that are equally near, the lower number. How they were placed makes no difference.
8. **Reports.** Every hard impact, derailment and arrival of a switch is reported once, and an arrival in its own millisecond.
9. **Stored commands.** A stored command stays stored until it's carried out or cancelled. It's carried out only once, and never while its switch's section reads occupied.
10. **Slicing time.** The same commands at the same times give the same run, with the same reports, however the caller slices the time.

## Other rules

### Trains and speeds
- A train is cars that were placed together or have met, and still touch and move together, coupled or not. Cars that were placed separately are separate trains until they've met, even if they touch.
- A locomotive's speed doesn't depend on its load, and its acceleration applies to braking too. Several in one train head for the mean of their throttles' speeds, at the lowest of their accelerations.
- Cars with no locomotive roll to a stop. There are no gradients, and curves have no speed limit.

### Sections
- An axle that's exactly on a joint in the rails occupies the sections on both sides.
- A car's overhang occupies nothing, but it does lock a switch, so a switch can be locked while its section reads free.
- A short section reads occupied while it lies between two axles of a row, even if no axle has entered it. A row that fills a circle, so that its own ends touch, occupies all of it.

### Coupling and uncoupling
- Uncoupled cars can be pushed but not pulled.
- Cars that were parted or hit hard only couple after they've drawn apart, by however little, and met again, even if they derailed and were rerailed. Until then they can't hit each other either, unless the one in front derails and stops dead.
- Cars that were placed touching couple at the first gentle push, and so does one that came gently up to a derailed train, once that's rerailed.
- Ramps move at once. Cars don't couple over a raised ramp, and a row that's placed over one is uncoupled there.

### Impacts
- What counts in an impact is the closing speed, and a speed exactly at a limit gets the milder outcome.
- Trains that meet without derailing go on together, at the speed that keeps their momentum, and lose what's left of that millisecond's travel. After a hard impact they aren't coupled.
- A car that's at rest against a buffer stop or a derailed train can't hit it, however hard it's driven or struck.
- Trains that are held up nose to tail hit in order from the front. A car that can't give way keeps its speed for passing the blow on. That's a second impact wherever it makes two trains meet, as when a car is knocked into another that it was placed touching.
- A train never gains speed from one that it runs into. A slow train that couples to one that has just struck a queue does so at once. Both take the slow train's speed, so the blow that's passed on is weaker, and may be gentle.

### Derailments
- A train derails when its leading end, and not its first axle, reaches an open end, a switch that's set against it or between settings, or a crossing whose other route is in use. No switch can be run through.
- Derailing and rerailing apply to the whole train. A derailed train stops dead where it is. It still occupies sections and locks switches, and other trains hit it as they would a buffer stop. Its throttles keep their settings, so it moves off as soon as it's rerailed.
- A train that runs off the rails or into another's side holds its queue for the whole of that millisecond. One that's derailed by an impact, or by being run into on a crossing, holds it from that report on, so the order of placing can decide such a tie.
- A sideswipe reports no hard impact. The train that ran in is reported first, and only once. The others follow, unless they're derailed already, in order of the cars that they name, lowest first.

### Switch motors
- With a throw time, a switch is between settings from when it accepts a command for its other setting until it arrives, one throw time later. Meanwhile its throw time can't be set.
- A command for the setting that a switch has, or is heading for, doesn't move it. A refused command isn't remembered.
- The opposite command turns the blades back from where they are, at the same pace, and only the setting that they finally reach is reported. If they haven't moved from that one yet, they arrive at once.
- A train that would run onto a switch that's between settings, by any end, derails at its edge with a cause of its own, and the blades go on moving. A row that would start on it is refused as `bad_position`, even at its very end, and one that would reach onto it as `no_room`.

### Jams
- A switch can be jammed and freed at any time, even under a car. Neither is reported, and doing either twice is harmless.
- Jammed at a setting, it carries trains on that route and can be given a throw time. Jammed between settings, it finishes its throw once it's freed, in the time that was left.
- A jam makes no difference to storing, waiting or cancelling. A switch that's jammed when its stored command is carried out ignores and forgets it.

### Stored commands
- The section has to read clear and the switch be free of cars at the same moment. If the section is occupied again before an overhang has gone, the command goes on waiting.
- It's carried out in the call that stores it, or at the end of a millisecond, after the trains have moved. From then on it's an ordinary throw, with the throw time that the switch has by then.
- Storing has no report of its own, and `switch_setting` and `switch_contacts` take no notice of a command that's waiting.
- A switch has one stored command at most, and storing the same one twice is harmless. An ordinary command that's refused leaves it stored.
- `store_switch` and `stored_setting` refuse a piece that isn't a switch. Storing is refused as `no_section` for a switch that's in no section, even for the setting that it has, and its stored setting reads none.

### Order within a millisecond
- The blades move before any train does, and their arrivals are reported first, lowest piece first. An arrival at once comes from a command, so it follows whatever has been reported already, even with the same time.
- Sections that become occupied are reported before those that clear.

### Limits
- A piece or a car is at most 100 m long, a car weighs 1 g to 1,000 kg, and speeds go up to 5 m/s.
- A car's outer axles are at least 5 mm apart, so that it can't cross a section between two steps.

### How fast it has to run
- A yard of 1,000 loose vans has to run faster than real time.
- Switches that stand still mustn't slow a layout down, even if they're jammed or have a stored command.

Three slow cases are accepted:
- Stored commands that wait for an overhang cost a little time. On a large layout, 100 that wait for a whole minute add about 0.5 s.
- Hundreds of separate engines nose to tail may run slower than real time.
- Separate trains are slow to simulate if they run at exactly the same speed and fill a circle to within a fraction of a micrometer. The answers are right, but with 1 nm to spare a second takes about 25 s.

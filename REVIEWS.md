# Reviews
Bugs 1 to 5 have since been fixed, and NOTES.md has the owner's answers to the questions.

## 2027-01-07, at b465d9c
Two small bugs, both seen from C. The cars are `engine` and `van` of hosts/c/shorthand.h, the physics are H0's, and lengths are in mm.

### Bug 1. With two trains on a crossing, a sideswipe misses the one that was placed later
**Input.** Piece 0 is a crossing whose routes are both 200. Pieces 1 to 4 are 1,000 of plain track. The joins are 1b–0a, 0b–2a, 3b–0c and 0d–4a. Place these one at a time, each from end a:
- van 1 on piece 1 at 879, so that its front is 1 mm over the crossing
- engine 2 on piece 0 at 40, in the very middle of the crossing
- engine 3 on piece 3 at 100, at step 40

Advance 8,000 ms. Then rerail engine 3, and advance 100 ms.

**Right answer.** Engines 3 and 2 derail at 6,700, whatever happens to the van. NOTES.md says that when a train reaches a crossing whose other route is in use, both trains derail, and engine 2 stands right across engine 3's way. The order of the `place` calls shouldn't decide who is hit.

**What it did.** Engine 3 and van 1 derail at 6,700, and engine 2 doesn't. At 8,001 engine 3 runs into the crossing again, and derails alone. Engine 2 is never reported, and can drive off. If engine 2 is placed before the van, in the same spots, it derails and the van doesn't.

### Bug 2. A section clears between two cars that haven't drawn apart
**Input.** Piece 0 is 200 of plain track in section 0, piece 1 is a ramp of 40 in section 1, and piece 2 is a buffer stop of 222 in section 2. The joins are 0b–1a and 1b–2a. Place the row van 1, engine 2 on piece 0 at 98 from end a. Then place van 3 on piece 2 at 100 from end a, where it touches the engine and the buffer stop. Raise the ramp and lower it, which uncouples 1 from 2. Set the engine to step 10, and advance 1,000 ms.

**Right answer.** Section 1 stays occupied. No car moves at all, and it still lies between van 1's axles and the engine's. NOTES.md says that such a section "clears when they draw apart". It does stay occupied if all three cars are placed as one row.

**What it did.** It reports section 1 cleared at 1 ms, and `is_occupied` is then false. Add a switch to section 1 as piece 3, and store diverging for it before advancing, and that command is carried out too.

### For the owner to decide
- **Do commands that wait for an overhang have to be free?** NOTES.md says that a switch with a stored command mustn't slow a layout down, and README.md admits that these do. With 50 parked trains of 20 cars, a minute took 0.15 s with nothing stored, and 0.26 s with 50 such commands. That seems harmless, so the rule could say so.
- **Is a second slow case acceptable?** README.md names just one that's slower than real time. Another is 200 separate engines that touch nose to tail on a straight, all at step 40. Five seconds took 8.8 s if they were placed from the back, and 0.3 s if from the front. With 50 engines a minute took 1.6 s, so a club is unlikely to meet it.

### What I tried
- 32,000 random sessions from C, on rings and on tangles of switches, crossings, ramps and buffer stops. They had pieces down to 1 nm, cars of 1 g to 1,000 kg, speeds up to 5 m/s, and many cars placed touching. There was no abort, no axle in a section that read clear, and no car that had a speed but stood still. Slicing the time changed nothing. Stored commands, throw times and jams matched a model written from TICKET.md and NOTES.md in every millisecond.
- The same sessions with each row placed from its other end. About 1 in 100 then ran differently. I only followed up those where a coupling, impact or derailment differed at once. One or two looked like ties within a millisecond, and the rest led to bug 1.
- Speed with 1,000 loose vans, 200 uncoupled cars being pushed, 500 moving engines and an idle hour, which all ran faster than real time. Two engines on a circle with 1 nm to spare are slow, as NOTES.md says: their first second took 3.7 s.
- The demo and README.md's example, which print what they should. Valgrind found nothing in that example or in 15 of the sessions.

## 2027-01-07, a second look, at 6b0a386
Three more small bugs, all seen from C, with the same cars, physics and units as above. Cars are placed from end a unless it says otherwise. The code hasn't changed, so bugs 1 and 2 are still open.

### Bug 3. An engine couples at twice the coupling speed, and its hard impact isn't reported
**Input.** Piece 0 is a buffer stop of 1,000. Place engine 1 at 340, engine 2 at 220 and engine 3 at 100, one at a time, so that they touch. All are at step 40, which is 120 mm/s. Advance 6,000 ms.

**Right answer.** Three hard impacts at 120 mm/s, and no coupling. Engines 1 and 2 are stopped dead by the buffer stop and go no farther, so engine 3 hits engine 2 just as hard as 2 hit 1. That's rules 5 and 6 of NOTES.md, and "trains that are held up nose to tail hit in order from the front". It's what happens if engine 3 starts 0.2 mm farther back.

**What it did.** At 4,700 it reports the first two impacts, and then that 3 has coupled to 2. Backing engine 3 away pulls engine 2 with it. The order of placing makes no difference. With a van standing at 878 in place of engine 1, the two engines couple in the same way, at 4,683.

### Bug 4. A short section reads clear when two trains have crashed over it
**Input.** Pieces 0, 1 and 2 are plain track of 1,000, 40 and 1,000, in sections 0, 1 and 2. The joins are 0b–1a and 1b–2b. Place engine 1 on piece 0 at 500 and engine 2 on piece 2 at 500, both at step 70. Advance 20,000 ms.

**Right answer.** Section 1 is occupied from 2,255, when they meet in the middle of it and derail. NOTES.md says that a short section reads occupied "where two trains have met over it, though no axle has entered it". It does so at step 60, where they hit hard but stay on the rails.

**What it did.** Section 1 is never reported, and `is_occupied` is false, with the two wrecks touching over it. A command that's then stored for a switch elsewhere in section 1 is carried out at once. Rerail both, and the section turns occupied a millisecond later, though neither has moved.

**Bug 2 can also be reached with a single row**, which its cure should cover. Piece 0 is 500 of plain track, piece 1 a ramp of 40, and piece 2 is 100 of plain track with an open end, in sections 0, 1 and 2, each joined b to a. Place the row van 1, engine 2 on piece 0 at 100, at step 40, and advance 5,000 ms, so that it derails. Raise and lower the ramp, rerail it, and advance. At 5,001 the engine derails without the van, and section 1 clears, though no car has moved.

### Bug 5. Which car a sideswipe names depends on the end that its row was placed from
**Input.** Piece 0 is a crossing whose routes are both 200, and pieces 1 to 3 are 1,000 of plain track. The joins are 1b–0a, 0b–2a and 3b–0c. Place the row van 1, van 2 on piece 1 at 879, so that van 1 is 1 mm over the crossing and van 2 stands across its middle. Place engine 3 on piece 3 at 100, at step 40, and advance 8,000 ms.

**Right answer.** The vans' derailment names van 2. shunting.h says that it's "the car that was hit", and the same cars in the same spots should get the same report.

**What it did.** It names van 1. Place the same row from its other end, as van 2, van 1, both turned, on piece 0 at 77 from end b, and it names van 2. The right trains derail either way.

### For the owner to decide
- **Are separately placed engines that touch and move together one train?** NOTES.md defines a train that way, but it also speaks of separate trains that run nose to tail. Today they're separate. So a 40 mm section clears for 250 ms between two such engines at step 40, and when the first derails, the second hits it. If they were placed as one row and then uncoupled, the section stays occupied, both derail and there's no impact. The answer bears on the cures for bugs 2 to 4.

### What I tried
- Queues at a buffer stop, crashes over short sections, and uncoupling and rerailing wrecks, all by hand.
- 4,000 random minutes on a layout with two reversing loops, a triangle, a crossing, ramps and a siding. Each ran beside a twin whose plain track and ramps were cut up and turned round, and whose pieces were renumbered. Events and positions always agreed.
- 2,000 more, beside a twin with each row placed from its other end, to follow up the differences that the first review left. 30 differed, and only in the car that a sideswipe names, which is bug 5. My rows weren't placed touching on purpose, so that may not explain all of the first review's.
- Four railways on four threads, four threads reading one railway, a new thread for each call, and `fork`. Nothing went wrong.
- A whole day on a ring, which ended at the calculated nanometer, and building and dropping 20,000 railways. Memory stayed under 2 MB.
- Speed. Reading every section, piece and car of README.md's large layout takes about 1.4 ms. Pushing 1,000 cars over a raised ramp for 10 s takes 4.9 s.
- shunting.h lists the ten `claim every method` rules as "not proved", among them that no car is lost. That seems to be a wrong label from the toolchain: in a scratch clone I broke two of them, and `stet prove` refused both.

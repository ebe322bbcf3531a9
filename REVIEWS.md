# Reviews

## 2027-01-07, at b465d9c
Two small bugs, both seen from C. The cars are `engine` and `van` of hosts/c/shorthand.h, the physics are H0's, and lengths are in mm.

### Bug 1. With two trains on a crossing, a sideswipe misses the one that was placed later
**Input.** Piece 0 is a crossing whose routes are both 200. Pieces 1 to 4 are 1,000 of plain track. The joins are 1b–0a, 0b–2a, 3b–0c and 0d–4a. Place these one at a time, each from end a:
- van 1 on piece 1 at 879, so that its front is 1 mm over the crossing
- engine 2 on piece 0 at 40, in the very middle of the crossing
- engine 3 on piece 3 at 100, at step 40

Advance 8,000 ms. Then rerail engine 3, and advance 100 ms.

**Right answer.** Engines 3 and 2 derail at 6,700, whatever happens to the van. NOTES.md says that when a train reaches a crossing whose other route is in use, both trains derail, and engine 2 stands right across engine 3's way. The order of the `place` calls shouldn't decide who is hit.

**What it did.** Engine 3 and van 1 derail at 6,700, and engine 2 doesn't. At 8,001 engine 3 runs into the crossing again, and derails alone. Engine 2 is never reported, and can drive off. If engine 2 is placed before the van, in the same spots, it derails and the van doesn't.

### Bug 2. A section clears between two cars that haven't drawn apart
**Input.** Piece 0 is 200 of plain track in section 0, piece 1 is a ramp of 40 in section 1, and piece 2 is a buffer stop of 222 in section 2. The joins are 0b–1a and 1b–2a. Place the row van 1, engine 2 on piece 0 at 98 from end a. Then place van 3 on piece 2 at 100 from end a, where it touches the engine and the buffer stop. Raise the ramp and lower it, which uncouples 1 from 2. Set the engine to step 10, and advance 1,000 ms.

**Right answer.** Section 1 stays occupied. No car moves at all, and it still lies between van 1's axles and the engine's. NOTES.md says that such a section "clears when they draw apart". It does stay occupied if all three cars are placed as one row.

**What it did.** It reports section 1 cleared at 1 ms, and `is_occupied` is then false. Add a switch to section 1 as piece 3, and store diverging for it before advancing, and that command is carried out too.

### For the owner to decide
- **Do commands that wait for an overhang have to be free?** NOTES.md says that a switch with a stored command mustn't slow a layout down, and README.md admits that these do. With 50 parked trains of 20 cars, a minute took 0.15 s with nothing stored, and 0.26 s with 50 such commands. That seems harmless, so the rule could say so.
- **Is a second slow case acceptable?** README.md names just one that's slower than real time. Another is 200 separate engines that touch nose to tail on a straight, all at step 40. Five seconds took 8.8 s if they were placed from the back, and 0.3 s if from the front. With 50 engines a minute took 1.6 s, so a club is unlikely to meet it.

### What I tried
- 32,000 random sessions from C, on rings and on tangles of switches, crossings, ramps and buffer stops. They had pieces down to 1 nm, cars of 1 g to 1,000 kg, speeds up to 5 m/s, and many cars placed touching. There was no abort, no axle in a section that read clear, and no car that had a speed but stood still. Slicing the time changed nothing. Stored commands, throw times and jams matched a model written from TICKET.md and NOTES.md in every millisecond.
- The same sessions with each row placed from its other end. About 1 in 100 then ran differently. I only followed up those where a coupling, impact or derailment differed at once. One or two looked like ties within a millisecond, and the rest led to bug 1.
- Speed with 1,000 loose vans, 200 uncoupled cars being pushed, 500 moving engines and an idle hour, which all ran faster than real time. Two engines on a circle with 1 nm to spare are slow, as NOTES.md says: their first second took 3.7 s.
- The demo and README.md's example, which print what they should. Valgrind found nothing in that example or in 15 of the sessions.

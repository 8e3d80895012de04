# Reviews

The four bugs below have since been fixed, and README.md has the owner's answers to the questions.

## 2027-01-09, of 323345b

There are three small bugs. None breaks a rule in SPEC.md or loses a robot that's on a card, and I found none in moving a tool.

### Bugs, worst first

**1. Unticking "Reach high shelves" takes off a tool that has nothing to do with it.**

- Input: on the first robot, swap the right arm for the Long-reach arm, and the right hand for the Storybook. Untick "Reach high shelves".
- Right: the lift and the long arm go, and the Storybook stays on another round-wristed arm. README.md says that the robot "keeps the parts that it can", and that unticking leaves the other parts alone. The body doesn't shrink here, and the Storybook can be swapped straight back in, on a Bead arm.
- Seen, in ten tries of ten: the Storybook is taken off, and the robot gets a Piston arm and a Horseshoe magnet. The message does say so.

**2. A swap moves a tool that it needn't, and doesn't say so.**

- Input: open the link below, and swap the upper left arm for the Noodle arm.

  `?robot=mint.shelves.dishes.laundry.dog.base-tea_tray.wheel_1-caster.wheel_2-caster.wheel_3-caster.bay_1-tin_cell.bay_2-tin_cell.bay_3-tin_cell.waist-swivel.body-washer.arm_1-long_arm.arm_2-noodle_arm.arm_3-girder_arm.arm_4-noodle_arm.hand_1-pincer.hand_2-dish_brush.hand_3-hamper.hand_4-ball_flinger.head-bookworm.hat-antenna-locked`

- Right: the hamper and the Ball flinger trade the two upper hands, and the Pincer stays in the left hand. README.md says that a swap which moves a chore "changes only what that chore needs". That robot works, as moving the Pincer back afterward shows.
- Seen: three tools change hands. The flinger goes to the left hand, and the Pincer to the upper left. The choice says only "+ Piston arm", and the message names no tool.

**3. Replacing a card with the same robot ends the offer to put another back.**

- Input: keep TICKET.md's Pip with no name typed, and then a robot named Ann. Remove Ann. Open Pip's link with the name "Pip" (`?name=Pip&robot=…`). "Keep this robot" says that this very robot is there already. Press Replace on Pip's card.
- Right: nothing changes, and Ann can still be put back, as happens with no name typed. README.md says that "a Pip who has been named "Pip" is the same robot", and that replacing a card with the very robot that it has changes nothing.
- Seen: "You replaced Pip with the robot on the page", and Ann can no longer be put back.

### For the owner to decide

- **Should unticking take off a battery that was chosen by hand?** README.md allows it where the smaller base lacks its bay. On TICKET.md's Mittens, swap bay 2 for a Potato cell and bay 3 for a Lightning jar, and untick "Make pancakes". The jar is taken off, and a Tin battery goes in the free bay that it could have had.
- **Should a swap or a tick say when tools change hands?** On the first robot, swap the left arm for the Noodle arm. The Watering can and the glove trade hands, but the message only adds "Added: Piston arm. Taken off: Noodle arm." That can silently undo a move that a child made.
- **Should a refused tick give the nearest miss?** It describes its first plan, which the dice pick. Four presses of "Play with the dog" on one robot, whose locked base carries 25.0 kg, gave 25.2, 25.8, 27.2 and 27.3 kg. Pressing again doesn't help: 25 ticks that were refused for power, load or balance were each refused 40 more times.

### What I tried

All of it was on the built site, in headless Chromium. I didn't try touch.

- 7,575 random ticks, unticks, swaps, moves, locks and regrows, from some 300 starts, against a separate model. After each, the robot kept its four rules and its locks, and both pictures, the balloons, the list, the totals and the address agreed. The model also agreed with each move, each refusal for room and the number of jars. A choice's extras matched its message, and Undo and Redo were exact. Only 11 of the moves would have tipped.
- 17 odd names, with markup, `&`, `%`, emoji, Hebrew and control characters, through the address and the SVG file. Links that were cut short or had extra parts, Back, and holding Enter on Regrow.
- My catalog with double clicks, two tabs, full storage, saved text cut short, and a browser killed a second after a Keep.
- A move on the largest robot at four window sizes, and the real PDFs of test/sheets.py.
- Three slips in a scratch copy, with which all 301 claims were still proved: "Earlier" moved a card later; saving refused any change at five robots, and ignored "Put it back"; and unticking regrew the whole robot. They're gaps in the claims, and not bugs in the program.

## 2027-01-09, of d38472c

This one looked where the review above didn't. There's one small bug, which Undo takes back. It breaks no rule in SPEC.md. The program hasn't changed, so the three above are still open.

### Bug

**4. A swap or a tick that brings in a Long-reach arm takes off a tool that could have stayed.** Bug 1 loses a tool when that arm goes, and this loses one when it comes.

- Input: on the first robot, untick "Water the plants", and swap the left hand for the Laundry hamper. Then swap the waist for the Swivel stool.
- Right: the Long-reach arm takes over the shelves on the right, where the glove fits it, and the hamper stays. README.md says that a swap which moves a chore "changes only what that chore needs". That robot works on the same base and batteries, as swapping the right arm first and the waist second shows.
- Seen, in ten tries of ten: the Long-reach arm goes on the left, and the hamper becomes a second Waving glove. The choice says only "+ Long-reach arm" and "+ Waving glove". The message afterward does say that the hamper was taken off.
- A tick does the same, though README.md says that the robot "keeps the parts that it can". Open the link below, and tick "Reach high shelves". The hamper was taken off in 27 tries of 60. The other 33 kept it, with a lift or a mast.

  `?robot=mint.base-tea_tray.wheel_1-spoked_wheel.wheel_2-spoked_wheel.wheel_3-spoked_wheel.bay_1-tin_cell.bay_2-tin_cell.waist-swivel.body-can.arm_1-piston_arm.arm_2-noodle_arm.hand_1-hamper.hand_2-glove.head-box_head.hat-antenna`

### For the owner to decide

- **Should a slow double tap on Remove be able to lose a kept robot for good?** Keep Ann, Bob, Cat, Dot, Eve and Fay, and remove Ann. At 390 × 800, tap Cat's Remove, and tap the same spot 0.7 s later. Ann's gap has closed, so Bob's Remove is now under the finger. Bob goes too, and only he can be put back, in three tries of three. A mouse at 1366 × 768 removes Dot in the same way. Each press does what README.md says. A second press within 0.3 s was ignored, and with no earlier gap it lands on Cat's own gap.
- **Should Regrow change a part whose twin is locked?** On TICKET.md's Mittens, lock everything but the left arm. Twenty Regrows all said "It grew back just the same. Unlock some parts to see something new", though a Noodle or a Bead arm fits. So did twenty with only the right hand unlocked. README.md allows a Regrow that finds no other robot, but also says that it "picks new parts for everything that isn't locked".
- **Should the phone's layout allow for large text?** With the browser's font at 24 px instead of 16, a window 390 wide holds a page 413 wide. It scrolls sideways, and the message bar runs off its edge. README.md's sizes say nothing of the font.

### What I tried

All of it was on the site from `stet release`, in headless Chromium. Touch was emulated, and I had no real phone, on-screen keyboard or printer.

- Touch at 390 × 800, 844 × 390 and 820 × 1180: tapping each of Mittens's pieces but the arms in both pictures, and swiping and pinching the exploded view. A move and its Undo at the first size. On a phone, Copy link's toast covers Undo and Regrow while it shows.
- The gaps that README.md names in the drawings, by painting the ink of 432 regrown robots, in the portrait and at every step. Each piece and balloon was at least four-fifths in sight. In the portrait and when all apart, at least four-fifths of the points tried on each one's ink would pick it.
- 8,554 timed picks, swaps, ticks and regrows, mostly of heavy robots on locked bases. The slowest took 0.6 s. Of 1,704 more ticks and unticks, I read the eleven that changed the most parts on the same body, and found no other bug.
- Storage that's turned off, the site in a subfolder, leaving and coming back with and without the back-forward cache, and the address and Copy link after 400 quick changes.
- Editing the middle of a name, Japanese input, and names such as "R2/D2" as file names. Sorting the parts list, the part picker by arrow keys, locking and regrowing during the assembly, dark mode and forced colors.
- A family of nine with 63 kinds of part, in its list, its SVG file and its book. The book had eleven sheets on A4 and Letter, and on Letter from a phone's window and with the large font.

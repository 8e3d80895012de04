# Reviews

## 2027-01-09, of 323345b

There are three small bugs. None breaks a rule in SPEC.md or loses a robot that's on a card, and I found none in moving a tool.

### Bugs, worst first

**1. Unticking "Reach high shelves" takes off a tool that has nothing to do with it.**

- Input: on the first robot, swap the right arm for the Long-reach arm, and the right hand for the Storybook. Untick "Reach high shelves".
- Right: the lift and the long arm go, and the Storybook stays on another round-wristed arm. README.md says that the robot "keeps the parts that it can", and that unticking leaves the other parts alone. The body doesn't shrink here, and the Storybook can be swapped straight back in, on a Bead arm.
- Seen, in ten tries of ten: the Storybook is taken off, and the robot gets a Piston arm and a Horseshoe magnet. The message does say so.

**2. A swap moves a tool that it needn't, and doesn't say so.**

- Input: open the link below, and swap the upper left arm for the Noodle arm.

  `?robot=mint.shelves.dishes.laundry.dog.base-tea_tray.wheel_1-caster.wheel_2-caster.wheel_3-caster.bay_1-tin_cell.bay_2-tin_cell.bay_3-tin_cell.waist-swivel.body-washer.arm_1-long_arm.arm_2-noodle_arm.arm_3-girder_arm.arm_4-noodle_arm.hand_1-pincer.hand_2-dish_brush.hand_3-hamper.hand_4-ball_flinger.head-bookworm.hat-antenna-locked`

- Right: the hamper and the Ball flinger trade the two upper hands, and the Pincer stays in the left hand. README.md says that a swap which moves a chore "changes only what that chore needs". That robot works, as moving the Pincer back afterward shows.
- Seen: three tools change hands. The flinger goes to the left hand, and the Pincer to the upper left. The choice says only "+ Piston arm", and the message names no tool.

**3. Replacing a card with the same robot ends the offer to put another back.**

- Input: keep TICKET.md's Pip with no name typed, and then a robot named Ann. Remove Ann. Open Pip's link with the name "Pip" (`?name=Pip&robot=…`). "Keep this robot" says that this very robot is there already. Press Replace on Pip's card.
- Right: nothing changes, and Ann can still be put back, as happens with no name typed. README.md says that "a Pip who has been named "Pip" is the same robot", and that replacing a card with the very robot that it has changes nothing.
- Seen: "You replaced Pip with the robot on the page", and Ann can no longer be put back.

### For the owner to decide

- **Should unticking take off a battery that was chosen by hand?** README.md allows it where the smaller base lacks its bay. On TICKET.md's Mittens, swap bay 2 for a Potato cell and bay 3 for a Lightning jar, and untick "Make pancakes". The jar is taken off, and a Tin battery goes in the free bay that it could have had.
- **Should a swap or a tick say when tools change hands?** On the first robot, swap the left arm for the Noodle arm. The Watering can and the glove trade hands, but the message only adds "Added: Piston arm. Taken off: Noodle arm." That can silently undo a move that a child made.
- **Should a refused tick give the nearest miss?** It describes its first plan, which the dice pick. Four presses of "Play with the dog" on one robot, whose locked base carries 25.0 kg, gave 25.2, 25.8, 27.2 and 27.3 kg. Pressing again doesn't help: 25 ticks that were refused for power, load or balance were each refused 40 more times.

### What I tried

All of it was on the built site, in headless Chromium. I didn't try touch.

- 7,575 random ticks, unticks, swaps, moves, locks and regrows, from some 300 starts, against a separate model. After each, the robot kept its four rules and its locks, and both pictures, the balloons, the list, the totals and the address agreed. The model also agreed with each move, each refusal for room and the number of jars. A choice's extras matched its message, and Undo and Redo were exact. Only 11 of the moves would have tipped.
- 17 odd names, with markup, `&`, `%`, emoji, Hebrew and control characters, through the address and the SVG file. Links that were cut short or had extra parts, Back, and holding Enter on Regrow.
- My catalog with double clicks, two tabs, full storage, saved text cut short, and a browser killed a second after a Keep.
- A move on the largest robot at four window sizes, and the real PDFs of test/sheets.py.
- Three slips in a scratch copy, with which all 301 claims were still proved: "Earlier" moved a card later; saving refused any change at five robots, and ignored "Put it back"; and unticking regrew the whole robot. They're gaps in the claims, and not bugs in the program.

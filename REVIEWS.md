# Reviews

## 2027-01-08, at 71e6a6d

One small bug, about the keyboard's focus. I found no wrong answer, no malformed address that was recorded, no lost progress and no panic.

### What I tried

All of it was on the built page, in Chromium.

- A script that reads only the screen and does its own arithmetic played 4,900 questions, with wrong answers, walk-throughs, and changes of range and form. Every question and small question was marked as it expected. It opened about 1,600 of them in Explore, where the fields and the verdict were right and the save didn't change. After 1,200 questions with many misses, 700 right answers left no step broken out and no length weak.
- Malformed addresses and lengths, including an octet of 5,000 digits, wide digits and an emoji. Explore at both ends of the address space, and with refused masks.
- Double clicks, a held Enter, the keyboard alone, and a screen 320 pixels wide.
- Reopening misses from a full list of 50, sorted and unsorted. Two tabs, with "Start over" in one while the other had a miss open. A save that was cut short, and full storage, which both give a warning.

### Bugs

1. **Clicking the Drill tab doesn't always let Enter go on from a verdict.** Nothing is lost, and Next still works.
   - Input: answer any question. Then click the Drill tab while Drill is on show, or press "Open in Explore" and come back by a double click on the tab. Press Enter.
   - Right: the next question. README.md says "Clicking the Drill tab while a verdict waits puts it on Next, so that Enter goes on."
   - Seen: the focus is on the tab, and Enter does nothing. A single click from Explore works.

### For the owner to decide

Most of these are deliberate, or are gaps that README.md names. I saw each one happen.

1. **Should a closing check or a trial count if she looked the answer up?** Asked for the last address of 10.20.4.77/27, "Open in Explore" shows "Broadcast 10.20.4.95". Typing that gave "/27 has recovered." and "“Upper edge” is folded back in." So one press can end the practice that she needs.
2. **Should a closing check count when a small question has done its work?** With "Upper edge" broken out, that same check first asks for the last value in "a block of 32 that starts at 64". She never finds the size or the start herself, and /27 recovers.
3. **Should Enter go on when she comes back to a verdict by keyboard?** The arrow keys leave the focus on the Drill tab, where Enter does nothing, and Next is three presses of Tab away. The ticket says "Enter on a verdict still goes to the next question". A double click on an answer or on Check also takes the focus off Next, and one on Next takes it off the new answer field.
4. **Is the block next door a miscopy at /24?** For the first address of 10.20.4.77/24, 10.20.5.0 gets "Your arithmetic is right", and breaks out no step. So does 10.20.3.255 as its last. That follows the rule, but at /28 the block next door is a "Wrong block", which breaks out "Lower edge".
5. **Should a walk-through that asks nothing spoil the round?** Asked for the length of 255.255.248.0, she answers both pieces of "Read the mask", and presses "Walk me through it". No question is added, and her right answer then earns nothing.
6. **Should she be offered an unreadable save back?** The page warns her and starts afresh, and the warning goes at her next answer. The old text stays in the browser's storage, but the page has no way to reach it.

## 2027-01-08, at f5f7c7e

A second review of the same code, which looked where the first didn't. One small bug, about scrolling on a phone. I found no wrong answer, no wrong drawing, no lost progress and no panic. The bug and the questions above are still open.

### What I tried

All of it was on the released page, in Chromium. The phones were emulated, with touch but no on-screen keyboard.

- The drawings of 3,700 verdicts, over half of them misses, against a script's own arithmetic: every bit, which are shaded and marked, and whether each pin is inside the block on the number line. That included drilling /8, /30 and each side of an octet's border alone. I also read a sample of the explanations.
- Reloading between small questions, and reopening a miss after a reload. Both showed what they had before.
- 90 real saves, made by playing three earlier versions. Each opened with the same totals and tiles, and right answers then cleared every step and weak length in each version's last save. A tab left open on the previous version didn't overwrite a newer save.
- Two tabs that gave opposite answers at the same moment, 25 times. Just one counted each time, and both tabs showed it. Storage that was blocked, cleared from another tab, or full and then freed.
- Caps Lock, the number pad, French and German keyboards, a comma typed in mid-address, and the typical time against known pauses. "Erase" never opened under "Start over", at 11 screen sizes, so a double tap doesn't reach it.
- Runs of questions on phones and a small laptop, watching what was in view. Dark mode and high contrast.

### Bugs

1. **On a phone, a new question often opens above the top of the screen.** Nothing is lost, and scrolling up finds it.
   - Input: open a new drill at 390 × 664. Tap Yes, scroll to the end of the card to read the bits, and tap Next. Or, on an unanswered question, scroll down and tap Lengths or Masks.
   - Right: the new question and its addresses are in view, since she can't answer without them, and they fit on the screen with the answer's controls.
   - Seen: after Next, the question is 211 pixels above the screen, and both addresses are out of sight, five times in five. She sees only a small question and the steps panel. After the switch, half of eight questions opened out of sight. It carries on through later questions until she scrolls up, so she may get just "Both", "Only the first", "Only the second" and "Neither", with no question and no devices. It also happens at 360 × 640 and 390 × 844, but didn't on a laptop.

### For the owner to decide

I saw each one happen.

1. **Should a range keep her to its lengths?** On /24–30, for a packet to 10.20.4.77, she picks the route 10.20.8.0/21. Then /21 is weak, and seven of the next ten questions are at /21, though she answers them all correctly. It's deliberate, and the verdict announces it, but a beginner who chose /24–30 is sent to work in the third octet. With one answer in five wrong, about 4% of questions were outside the range.
2. **Should leaving one length bring back the range that she had?** She chooses /8–30, clicks the tile 27, and clicks it again. The range is now /24–30.
3. **Should the bits be readable in high contrast?** With forced colors, as in Windows' contrast themes, network bits and host bits look the same, and the line between them is gone. So are the legend's swatches and the number line's blocks. A wrong bit is only bold.
4. **Should Enter go on wherever the focus is?** This adds to question 3 above. After a click on a verdict's text, or on the switch, Enter no longer goes on, though Next still shows the Enter key. Y and N do work after a click elsewhere on the page.

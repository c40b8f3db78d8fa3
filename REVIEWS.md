# Reviews

## 2027-01-08, at 71e6a6d

One small bug, about the keyboard's focus. I found no wrong answer, no malformed address that was recorded, no lost progress and no panic.

### What I tried

All of it was on the built page, in Chromium.

- A script that reads only the screen and does its own arithmetic played 4,900 questions, with wrong answers, walk-throughs, and changes of range and form. Every question and small question was marked as it expected. It opened about 1,600 of them in Explore, where the fields and the verdict were right and the save didn't change. After 1,200 questions with many misses, 700 right answers left no step broken out and no length weak.
- Malformed addresses and lengths, including an octet of 5,000 digits, wide digits and an emoji. Explore at both ends of the address space, and with refused masks.
- Double clicks, a held Enter, the keyboard alone, and a screen 320 pixels wide.
- Reopening misses from a full list of 50, sorted and unsorted. Two tabs, with "Start over" in one while the other had a miss open. A save that was cut short, and full storage, which both give a warning.

### Bugs

1. **Clicking the Drill tab doesn't always let Enter go on from a verdict.** Nothing is lost, and Next still works.
   - Input: answer any question. Then click the Drill tab while Drill is on show, or press "Open in Explore" and come back by a double click on the tab. Press Enter.
   - Right: the next question. README.md says "Clicking the Drill tab while a verdict waits puts it on Next, so that Enter goes on."
   - Seen: the focus is on the tab, and Enter does nothing. A single click from Explore works.

### For the owner to decide

Most of these are deliberate, or are gaps that README.md names. I saw each one happen.

1. **Should a closing check or a trial count if she looked the answer up?** Asked for the last address of 10.20.4.77/27, "Open in Explore" shows "Broadcast 10.20.4.95". Typing that gave "/27 has recovered." and "“Upper edge” is folded back in." So one press can end the practice that she needs.
2. **Should a closing check count when a small question has done its work?** With "Upper edge" broken out, that same check first asks for the last value in "a block of 32 that starts at 64". She never finds the size or the start herself, and /27 recovers.
3. **Should Enter go on when she comes back to a verdict by keyboard?** The arrow keys leave the focus on the Drill tab, where Enter does nothing, and Next is three presses of Tab away. The ticket says "Enter on a verdict still goes to the next question". A double click on an answer or on Check also takes the focus off Next, and one on Next takes it off the new answer field.
4. **Is the block next door a miscopy at /24?** For the first address of 10.20.4.77/24, 10.20.5.0 gets "Your arithmetic is right", and breaks out no step. So does 10.20.3.255 as its last. That follows the rule, but at /28 the block next door is a "Wrong block", which breaks out "Lower edge".
5. **Should a walk-through that asks nothing spoil the round?** Asked for the length of 255.255.248.0, she answers both pieces of "Read the mask", and presses "Walk me through it". No question is added, and her right answer then earns nothing.
6. **Should she be offered an unreadable save back?** The page warns her and starts afresh, and the warning goes at her next answer. The old text stays in the browser's storage, but the page has no way to reach it.

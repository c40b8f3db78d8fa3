# Subnets in Your Head

A drill for IPv4 subnetting that runs in the browser. It asks for masks and their lengths, for a block's first and last address, whether two devices share a subnet, which of two with different masks sees the other as local, and which route matches most specifically. When you miss, it lines your answer up against the right bits, names the slip, and breaks just that step into smaller questions until you can fold it back in.

- **Drill.** Type an answer and press Enter, or press Y, N or a choice's number. "Walk me through it" asks every step of a question. Choose a range of prefix lengths, from /8 to /30, or click one to drill it by itself, and again to go back. Choose whether devices show lengths, dotted masks or both.
- **Explore.** Try any two addresses, and slide the prefix length along their bits. Type a mask for each, dotted or as a length from /8 to /30, to see both views where they differ. "Open in Explore", on a question or a reopened miss, fills them in for you.
- **Progress.** See your totals and typical time, and reopen any of your last 50 missed questions, as it was asked. It's all kept in your browser.

It's written in Stet, whose pages are experimental. It needs Node 22.15 or later to run, and Chromium for a few of its tests.

    stet run --watch    # serves it at http://127.0.0.1:8080
    stet test           # add --js to try the rules as JavaScript, which is how they ship
    stet test --scripts # also checks the built site in high contrast
    stet prove
    stet release        # writes the site to site/dist

## The rules that it keeps

A few words first:
- A *length* is a prefix length, such as /27. A miss makes it *weak*, and it then gets extra questions, called *checks*, until it recovers.
- A *step* is one part of the method, such as "Block size". A slip *breaks it out* into small questions, until you *fold it back in*.
- A *round* is a question and any small questions ahead of it. It's *aided* if you took a walk-through, or *looked it up* by pressing the card's "Open in Explore" before the whole answer. It's *clean* if it's unaided and every answer was right. That definition is proved.

The proofs cover the logic in site/src/rules/. These limits apply to all of them:
- It's only tested that the page passes your answers to that logic, saves the result, and words and draws it correctly.
- Reading an answer, examining it and making up a question of a given kind and length are proved never to crash. For the rest, including the choice of what to ask, that's only tested.
- Trials, closing checks and pairs with two masks are drawn at random and checked each time, until one is fair. That one is always found is only tested.

**Answers come exactly from the bits.**
- Proved: a mask's length is right, and so is every bit of a mask and of a block's first and last address. Two devices share a subnet exactly when their network bits are the same. The best route holds the address, and no listed route that holds it is longer. The small questions' answers agree with the bits, and together they make up the whole address, mask or length.
- Tested: that the question on the screen is the one that's marked, by a player who reads only the screen and does her own arithmetic. Blocks are also compared with Stet's own address library.

**An answer is recorded as it was given, for the round that was on show.** Changing the range or the switch replaces a question that has had no answer yet, along with any half-typed text, walk-through or look, and records nothing.
- Proved: an answer is added to its round, and to your progress, just as it was typed or chosen. No answer is taken back or given twice. Nothing but an answer changes your progress, apart from "Start over". The guard against an out-of-date tab changes nothing if the saved round isn't the one that the tab shows, apart from having been looked up since.
- Tested: that answers, "Walk me through it" and Next all go through that guard, and that "Start over" asks first.

**A miss is examined in binary.** A diagnosis is the likeliest explanation, and can't be certain.
- Proved: an answer is called a miss exactly when it's wrong, and a slip that's named fits the answer. A boundary that is one address out is called an off-by-one, and so is a wrong Yes or No about an address at a block's edge.
- Proved: a wrong mask or boundary that would be right for another length from /8 to /30 is traced to such a length. If several would give that boundary, it names one that is one bit out, else /24, else the nearest. A wrong No is never explained as working with a /32, nor with a /31 unless the question is about a /30.
- Proved: an answer is called miscopied only when just one octet is wrong, and that octet should have been copied from the device. 0.0.0.0, 255.255.255.255 and the question's own mask and wildcard never are. A miscopy is still a miss, and makes its length weak.
- Tested: that the other slips are noticed at all, including every slip among routes, and which is named when several fit. So are the drawing of the bits, that a wrong No with no likely length is called "No familiar pattern", and that only a miscopy is told "Your arithmetic is right".

**Only the troublesome step is broken up.** It's asked as two small questions, then as one, and then you do it unaided, which is its *trial*. A step remembers only the latest length at which it slipped, since the closing check covers an earlier one.
- Proved: which step each slip is blamed on. A miss breaks out that step at the length where it slipped, and changes no other. A question comes with small questions only for its broken-out steps, at the stage that each has reached. Each clean round that uses a step moves it on one stage, as far as its trial.
- Proved: a step then folds back in only on a clean round at that length that has no small questions, and is a fair trial. Once the step has come that far, each of its turns is a fair trial, and passing it that way does fold the step in.
- Proved: what makes a trial fair. For "Longest match", at least two routes match, counting the default route. For "Each side", just one device sees the other. For any other step, you type an answer that no other length from /8 to /30 gives. That's the first address for "Lower edge" and the last for "Upper edge", and for "Later octets" it can't be copied from the device.
- Proved: a turn that is set aside for steps practices a broken-out one, at the length where it slipped. If you drill one length, only the steps that slipped there get turns. Of those that aren't held up, the one whose last turn was longest ago goes first.
- Tested: that a step is *held up* just while other steps' small questions would spoil its trial, and that any other waits at most 36 questions while you keep to a range. So are which steps each kind of question uses, the order of the small questions, that nine common wrong methods never fold their step in, and that right answers fold everything in eventually.

**A weak length is practiced just inside and just outside a block.**
- Proved: after a miss, the length owes four *edges*: a block's first and last address, the one just before it and the one just after. An edge is settled exactly by a clean round about that very address, at that length. An edge check's answer depends on which side of the edge the address is.
- Proved: while any length is weak and you keep to the same range, at most two questions come between checks, however you answer. Closing checks count as checks. Some checks are reserved for the weak length whose last check was longest ago. If you drill one length, only that one is asked.
- Tested: that no weak length waits more than 92 questions, even if all 23 are weak, and that the other checks go to the length that owes the fewest edges. With right answers after a first miss, all four edges come up within eight questions, and the closing check within nine, or ten if the ninth is a step's trial.

**A length stops being weak only when you've settled its four edges, and then typed a fair boundary.** That's its *closing check*.
- Proved: once its edges are settled, a length recovers exactly on a clean round that asks for the first or last address of a block of that length. No other length from /8 to /30 may give that answer, and nor may copying the device's last octet. Any such round counts, whether or not it's labeled a check, and even with small questions. A new miss owes the four edges and the closing check afresh.
- Proved: once a weak length owes no edge, each of its checks is such a question.
- Tested: that the badge and the tile show when it's all that's left, and that you're told of a recovery only after it. In an older save, a length that owes an edge also owes the closing check, and one that had recovered stays so.

**No length is solid until three clean rounds have followed its last missed question.**
- Proved: solid takes a run of three clean rounds at that length, and a weak length's run starts only after it has recovered. Any wrong answer, whole or small, restarts the run at the question's length. Among routes or between two masks, only the length that you misjudged becomes weak, and the miss is counted once. A run in an older save is taken as it stands.

**A question comes in length form or in mask form.** A saved *switch* chooses Lengths, Masks or Both, which is the default and asks about half in each. In mask form, devices show dotted masks, and until you answer, nothing on the card but a small question gives the length. The mask question is then reversed, and asks for the length. The forms share each length's run, edges and closing check.
- Proved: every question follows the switch, except routes, which always show lengths, and a step's own turns. A clean round counts the same for its length in either form.
- Tested: that Both asks about half in each form, that the card doesn't give the length away, and that the switch is saved. An older save opens on Both, with its question and its steps in length form.

**Your answer is marked by exactly the masks that are on show.**
- Proved: a question's answer comes from its own addresses and lengths, in either form. Once you've given an answer, whole or small, the switch leaves that question as it is. Every mask from /8 to /30 reads back as its length.
- Tested: that those are the masks that are drawn, by the player who reads only the screen.

**"Read the mask" is the first step in mask form,** and the reversed question's only step. A wrong length breaks it out, and makes the true length weak. Its trial is the reversed question.
- Proved: what a wrong length does, which question is the trial, and that a wrong length is put down to counting the zeros exactly when it's their number.
- Tested: which questions have the step, that it comes first, and the drawing of the two masks.

**A step folds back in only in the form in which it last slipped.** Its own turns use that form, whatever the switch says.
- Proved: both of those, and that each slip records the form of its question. A clean round in either form still moves the step on as far as its trial.
- Tested: that the steps panel shows a mask-form slip by its mask.

**Whether a device sees another as local comes exactly from their addresses and its own mask, never the other's.** About one new question in seven shows two devices with different masks, and asks which sees the other as local. It counts as a question at the first device's length. Its verdict names the right choice, and on a miss the one that you chose.
- Proved: a device sees the other as local exactly when they share at least as many leading bits as its own length, and changing the other's mask never changes that. A right answer settles no edge, and leaves your progress at the second length alone.
- Proved: the two masks are one to eight bits apart, the addresses differ, and neither is the first or last of either block.
- Tested: how often the question comes, and that over a range each answer is right about equally often. So are the verdict's blocks and words, the choices that it names, and that the small questions say that they're for the first device.

**A miss between two masks is put down to the device whose view you got wrong,** or to the first if you got both wrong. Where just one sees the other, it breaks out "Each side", whose trial is such a pair. Otherwise it's examined as a wrong Yes or No from that device.
- Proved: all of that, and that the misjudged device's length is the one that becomes weak.
- Tested: that the verdict names that device.

**"Open in Explore" opens with exactly the question's addresses and masks, apart from an address that you typed.** It replaces all four fields, and writes the masks in the question's form. Other address is the second device's or the logged one, or what you typed for a missed first or last address, or else the device's own. Second mask is blank unless the two differ. A question about routes has no such button.
- Proved: the text that's worked out for each field, for any question and answer, and that only routes get none. Explore refuses none of that text, and reads the first device's address and mask back as they were.
- Tested: that the button is given the question on show or the reopened miss, that the text reaches the fields, and that the slider follows. So is that the button works by keyboard, and fits a phone.

**A round that you looked up earns nothing.** The card says so before you press. A right answer is still called right, and its verdict says why it doesn't count. A wrong one is still a miss. The page only knows of that one button. Typing the addresses into Explore yourself costs nothing, so no rule here ensures that you worked a question in your head.
- Proved: such a round never moves a step on, settles an edge, ends a weakness, or adds to a run, your right answers or your typical time. No answer or walk-through undoes the look, and a newly dealt round starts without one.
- Tested: that the button records the look, even from an out-of-date tab, and that it lasts through a reload and in another tab. So are the words, that you can still take the walk-through, and that an older save's round isn't looked up.

**Opening a question in Explore is never a miss, and takes away nothing that you've earned.** Nothing that you change there changes a question or a recorded miss, and the Drill tab takes you back.
- Proved: a look marks the round, if it's that question's and has no whole answer yet, and changes nothing else. It adds no small questions. The button on a verdict or a reopened miss never writes to your saved progress, and that proof is about the page itself.
- Tested: that typing, sliding and pressing keys in Explore leave the question and your saved progress as they were, and that a half-typed answer is kept.

**Leaving a single length brings back the range that you last had.** An older save that is on one length has no range to go back to, and gets the narrowest that has the length that you leave.
- Proved: nothing that you do on one length, or in choosing it or another, loses that range, and leaving goes back to it. "Start over" forgets it.
- Tested: that the tile does this, that the range lasts through a reload, and the older saves.

**A new question is in view.** That's its wording and addresses, and the answer's controls too if they fit. If they're all in view already, the page doesn't move. Where the controls can't fit, the wording goes to the top.
- Tested, in Chromium at several sizes: all of that, after Next, Enter, the switch, a range, a tile, "Start over" and another tab's move. The phones are emulated, with no on-screen keyboard.

**Enter goes on from a verdict that's on show in Drill,** whatever you last clicked and however you came back. A button that you reach by the Tab key keeps Enter for itself, and the arrow keys move among the tabs. An unanswered question's field has the focus when you click the Drill tab, or double-click Next.
- Tested: all of that, and that holding Enter down doesn't skip a verdict.

**The drawings say the same in high contrast.** With forced colors, network bits stand on a bar, host bits on dots, and marked bits are filled. Each block is outlined, and the true one heavily. A weak tile is dashed, a learning one stands on a bar, and a solid one is filled.
- Tested, in Chromium's light and dark forced colors: the opening verdict's bits, blocks and pins. On each kind of missed verdict and each screen, whatever is ordinarily told apart by its background still differs, and text can be read. That goes by the styles that the browser works out, and not by pixels.

**A malformed address is sent back, and never recorded.** So is a length that isn't a whole number from 0 to 32.
- Proved: apart from spaces round it, an address is accepted exactly when it's four numbers from 0 to 255, with dots between them and no leading zeros. A length is accepted exactly when it's a number from 0 to 32, with or without a slash, and a small answer exactly when it's a number from 0 to 256. Text that is sent back leaves the drill exactly as it was.
- Tested: the messages, that the text stays in the field, and that your saved progress doesn't change.

**Explore takes every mask from /8 to /30, dotted or as a length, and never reads one as another.**
- Proved: both of those.
- Tested: its messages when it refuses a mask, and all that it draws.

The totals and the typical time on the Progress screen are only tested. Saved progress is checked for its layout alone, so a save that has been edited by hand is believed.

## Where the brief was silent

- A leading zero, as in 10.020.4.1, is malformed, since tools disagree on what it means. A comma becomes a dot as you type an answer, since some phones' number pads have no dot.
- A well-formed address that can't be a mask, such as 255.255.255.223, is a miss.
- A block includes its network and broadcast addresses. No device has those, so they're shown as lines from a firewall log.
- Any miss makes its length weak. One that fits no known slip, or is only miscopied, breaks out no step. Among routes, the weak length is that of the route that was misjudged.
- A misjudged length is practiced even if it's outside your range. While you drill one length, it waits.
- The block next door at /24 is a miscopy, as when you give 10.20.5.0 for the first address of 10.20.4.77/24, since that octet should have been copied.
- A closing check counts even with small questions, though they may do part of its work.
- A walk-through spoils a round even if it adds no question.
- A save that can't be read isn't offered back. The page warns you, and starts afresh.
- A question about routes shows no device, so it's in length form whatever the switch says, and so is a slip in it.
- A new drill opens with the same question as ever, in length form. Switching replaces it, as changing the range does.
- You're told that you counted the zeros when your length is the number of zeros in the whole mask.
- Where the second of two devices is misjudged, its step is practiced with that length as the first device's.
- A /30 can't be the only one to see the other, and a /8's partner can't either. So if you drill one of those by itself, only three of the four answers come up.
- In Explore, the slider rewrites the first mask in the form in which it was typed. While a mask is refused, no verdict is shown.
- If you go to Explore by its tab before you answer, the time that you spend there counts toward the question's.
- "Open in Explore" puts the focus on the slider. Clicking back to a verdict from another screen puts it on Next. The arrow keys leave it on the tabs, even at a typed question. The tabs have no use for Enter, so it goes on from the Drill tab even if you reached that by the Tab key.
- Progress also lists both devices of a same-subnet question. A logged address isn't a device, and shows when the miss is reopened.
- If another tab has moved the drill on, an answer here isn't counted, and the page catches up. A look in another tab doesn't move it on, so your answer is taken, as aided.

## The code

In site/src/, rules/ has the logic, with no state or views, and drill.stet there is the place to start. words/ has the wording, session.stet saves the drill, screens.stet has which screen is on show, focus.stet tells a clicked button from one reached by keyboard, and views/ draws them.

It uses Stet's look, icons, tabs, dialog, toasts, tooltips, shortcuts and data table. It leaves extra/diff_view, which compares lines and words of text, where this page needs 32 fixed columns of bits. The routes to choose from are buttons and not a data table, since each is an answer to press.

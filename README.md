# Subnets in Your Head

A drill for IPv4 subnetting that runs in the browser. It asks for masks and their lengths, for a block's first and last address, whether two devices share a subnet, which of two with different masks sees the other as local, and which route matches most specifically. When you miss, it lines your answer up against the right bits, names the slip, and breaks just that step into smaller questions until you can fold it back in.

- **Drill.** Type an answer and press Enter, or press Y, N or a choice's number. "Walk me through it" asks every step of a question. Choose a range of prefix lengths, from /8 to /30, or click one to drill it by itself. Choose whether devices show lengths, dotted masks or both.
- **Explore.** Try any two addresses, and slide the prefix length along their bits. Type a mask for each, dotted or as a length from /8 to /30, to see both views where they differ. "Open in Explore", on a question or a reopened miss, fills them in for you.
- **Progress.** See your totals and typical time, and reopen any of your last 50 missed questions, as it was asked. It's all kept in your browser.

It's written in Stet, whose pages are experimental. It needs Node 22.15 or later to run, and Chromium for a few of its tests.

    stet run --watch    # serves it at http://127.0.0.1:8080
    stet test           # add --js to try the rules as JavaScript, which is how they ship
    stet prove
    stet release        # writes the site to site/dist

## The rules that it keeps

A *clean round* is a question that was answered correctly, along with every small question ahead of it, without a walk-through. That is proved to be just what the code counts as clean.

The proofs are about the functions in site/src/rules/, up to the methods of `Drill` that the page calls, and they cover calls that return. That the page calls them properly, saves the result and draws it is only tested. Reading an answer, examining it and making up a question of a given kind and length are proved never to panic. For the rest, including the choice of what to ask, that's only tested.

**Answers come exactly from the bits.**
- Proved: the answer to each kind of question. That's a mask's length, and every bit of a mask and of a block's first and last address. Two devices share a subnet exactly when they have that many leading bits in common. The best route holds the address, and no listed route that holds it is longer. The small questions' answers agree with the bits, and together they make up the whole address, mask or length.
- Tested: that the question on the screen is the one that's marked, by a player who reads only the screen and does her own arithmetic. Blocks are also compared with Stet's own address library.

**An answer is recorded as it was given, for the round that was on show.** Changing the range or the switch replaces a question that has had no answer yet, along with any half-typed text or walk-through, and records nothing.
- Proved: an answer that the round is waiting for is added to it as it was typed or chosen, and is passed on to the learner's record. No answer is taken back or given twice, and within a drill nothing but an answer changes that record. The check that the page makes first changes nothing if the saved round isn't the one that it's given.
- Tested: that answers, "Walk me through it" and Next all go through that check, with the round that was on show, even when the tab has missed another tab's save. "Start over" is outside these proofs, since it replaces the whole drill, and is tested to ask first.

**A miss is examined in binary.**
- Proved: an answer is called a miss exactly when it's wrong. A slip that's named fits the answer, so a wrong size is one that would have given it. A boundary that is one address out is called an off-by-one, and so is a wrong yes or no about an address at a block's edge. A wrong mask or boundary that would be right for another length from /8 to /30 is traced to such a length. Where several would give a boundary, it's one that is one bit out, else /24, else the nearest.
- Proved: a wrong No is never put down to a /32, nor to a /31 unless the question is about a /30. That such a miss has no familiar pattern is tested.
- Proved: an answer is called miscopied only when exactly one octet is wrong, that's an octet to be copied from the device, and the answer isn't 0.0.0.0, 255.255.255.255, or the question's own mask or wildcard. A miscopy is still a miss, and makes its length weak.
- Tested: that the other slips are noticed at all, including every slip among routes, and which kind of slip is named when several fit. So are the drawing of the bits, and that "Your arithmetic is right" is said of a miscopy alone. A diagnosis is the likeliest explanation, and can't be certain.

**Only the troublesome step is broken up.** It's asked in two pieces, then as one prompt, and then left for you to do unaided. A step remembers only the latest length at which it slipped, since the closing check covers an earlier one.
- Proved: which step each slip is blamed on. A miss breaks out that step at the length where it slipped, and changes no other. A new question has just the small questions that its broken-out steps have reached. Each clean round that uses a step moves it on one stage, as far as the unaided one.
- Proved: from there it folds back in only on such a round that has no prompts, is at that length, and is a fair trial. For the longest match, that's a table in which several routes match. For "Each side", it's a pair in which just one sees the other. For any other step, it's a typed answer that no other length from /8 to /30 gives. An edge's trial asks for that very edge, and a trial of the later octets can't be passed by copying the device's. When a step's turn comes at this stage, it gets a fair trial, and a clean round of that with no prompts does fold it in.
- Proved: a turn that is set aside for steps practices one at that length, unless you've chosen to drill a length that has none. It goes to the step whose last turn was longest ago, passing over any that is held up unless they all are.
- Tested: which steps each kind of question uses, the order of the small questions, and that a step is held up just while other steps' prompts would spoil its unaided try. So is that, while you keep to a range, any other step waits at most 36 questions however you answer. So are nine common wrong methods, none of which folds its step in, and that right answers always fold everything in eventually.

**A weak prefix length is practiced just inside and just outside a block.**
- Proved: after a miss, the length owes four edges, which are a block's first and last address, the one just before it and the one just after. An edge is settled exactly by a clean round about that very address, at that length. An edge check's answer turns on which side of the edge the address is. While any length is weak and you keep to the same range, at most two questions come between checks that some length owes, however you answer. A closing check counts as one of those, here and below. Some of those checks are set aside for the weak length whose last one was longest ago, and go to no other. If you choose to drill one length, only that one is asked.
- Tested: that those come often enough for no weak length to wait more than 92 questions, even if all 23 are weak. So is that the other checks go to the length that owes the fewest edges, and that with right answers all four edges come up within eight questions of a first miss, and the closing check within nine, or ten if the ninth is a step's trial.

**A length stops being weak only by a fair typed boundary, after all four of its edges.** That's its *closing check*.
- Proved: a weak length recovers exactly on a clean round at that length, after its fourth edge was settled, that asks for a block's first or last address. No other length from /8 to /30 may give that answer, and nor may copying the device's last octet. Any such round counts, whatever it was dealt for, and even with small questions. The run of three starts after it. A miss that makes the length weak owes the four edges and the closing check afresh.
- Proved: once a weak length owes no edge, each check that it's dealt is such a question.
- Tested: that the badge and the tile show when it's all that's left, and that you're told of a recovery only after it. So is that, in an older save, a length that owes an edge also owes the closing check, and one that had recovered stays so.

**No length is solid until three clean rounds have followed its last missed question.**
- Proved: solid takes a run of three, and only a clean round at that length adds to its run, while it isn't weak. Any wrong answer, whole or small, restarts the run at the length for which the question was dealt. Among routes or between two masks, only the misjudged one's length becomes weak, and the miss is counted once. A run in an older save is taken as it stands.

**A question comes in length form or in mask form.** A saved switch chooses Lengths, Masks or Both, which is the default and deals about half in each. In mask form, devices show dotted masks, and until you answer, nothing on the card but a small question gives the length. The mask question is then reversed, and asks for the length. The forms share each length's run, edges and closing check.
- Proved: every new question and check follows the switch, except that routes keep their lengths. A clean round earns its length the same in either form.
- Tested: that Both deals about half in each form, that the card doesn't give the length away, and that the switch is saved. So is that an older save opens on Both, with its question and its steps in length form.

**Your answer is marked by exactly the masks that are on show.**
- Proved: a question's answer comes from its own addresses and lengths, in either form. Switching never changes the form of a question that you've begun to answer. Every mask from /8 to /30 reads back as its length.
- Tested: that those are the masks that are drawn, by the player who reads only the screen.

**"Read the mask" is the first step in mask form,** and the reversed question's only step. A wrong length breaks it out, and makes the true length weak. Its trial is the reversed question.
- Proved: what a wrong length does, which question is the trial, and that you're told you counted the zeros exactly when your wrong length is their number.
- Tested: which questions have the step, that it comes first, and the drawing of the two masks.

**A step folds back in only in the form in which it last slipped.** Its own turns use that form, whatever the switch says.
- Proved: both of those, and that each slip records the form of its question. A clean round in either form still moves the step on as far as its trial.
- Tested: that the steps panel shows a mask-form slip by its mask.

**Whether a device sees another as local comes exactly from their addresses and its own mask, never the other's.** About one new question in seven shows two devices with different masks, and asks which sees the other as local. It's dealt and credited for the first device's length, and settles no edge. Its verdict names the right choice, and on a miss the one that you chose.
- Proved: a device sees the other as local exactly when they share as many leading bits as its own length, and changing the other's mask never changes that. A right answer settles no edge, and leaves the second length's record alone.
- Proved: the masks that are dealt are one to eight bits apart, the addresses differ, and neither is the first or last of either block. Each pair is checked for that as it's made up, and drawn again if it fails.
- Tested: that a pair is always found, how often the question comes, and that over a range each answer is right about equally often. So are the verdict's blocks and words, the choices that it names, and that the small questions say that they're for the first device.

**A miss between two masks is put down to the device whose view you got wrong,** or to the first if you got both wrong. Where just one sees the other, it breaks out "Each side", whose trial is such a pair. Otherwise it's examined as a wrong Yes or No from that device.
- Proved: all of that, and that the misjudged device's length is the one that becomes weak.
- Tested: that the verdict names that device.

**"Open in Explore" opens with exactly the question's addresses and masks, apart from an address that you typed.** It replaces all four fields, and writes the masks in the question's form. Other address is the second device's or the logged one, or what you typed for a missed first or last address, or else the device's own. Second mask is blank unless the two differ. A question about routes has no such button.
- Proved: the text that's worked out for each field, for any question and answer, and that only routes get none. Explore's readers refuse none of that text, and read the first device's address and mask back as they were.
- Tested: that the button is given the question on show or the reopened miss, that the text reaches the fields, and that the slider follows. So is that the button works by keyboard, and fits a phone.

**Nothing that you change in Explore changes a question or a recorded miss.** Opening a question there is neither an answer nor a miss, and the Drill tab takes you back to it.
- Proved: pressing the button never writes to the saved drill. The compiler checks that of the button itself.
- Tested: that typing, sliding and pressing keys in Explore leave the question and the saved drill as they were, and that a half-typed answer is kept. So is that Enter on a verdict still goes on.

**A malformed address is sent back, and never recorded.** So is a length that isn't a whole number from 0 to 32.
- Proved: apart from spaces round it, text is accepted as an address exactly when it's written as four plain numbers with dots, as a length exactly when it's a number from 0 to 32 with or without a slash, and as a small answer exactly when it's a number from 0 to 256. Text that is sent back leaves the drill exactly as it was.
- Tested: the messages, that the text stays in the field, and that the saved progress doesn't change.

The totals and the typical time on the Progress screen, and what the Explore bench draws, are only tested. It's proved that the bench takes a typed mask only as the length that it spells, and takes every mask from /8 to /30 in either form. Its refusals are tested. Saved progress is checked as it's read, but only for its form, so one that has been edited by hand is believed.

## Where the brief was silent

- A leading zero, as in 10.020.4.1, is malformed, since tools disagree on what it means. A comma becomes a dot as you type an answer, since some phones' number pads have no dot.
- A well-formed address that can't be a mask, such as 255.255.255.223, is a miss.
- A block includes its network and broadcast addresses. No device has those, so they're shown as lines from a firewall log.
- Any miss makes its length weak. One that fits no known slip, or is only miscopied, breaks out no step. Among routes, the weak length is that of the route that was misjudged.
- A question about routes shows no device, so it's in length form whatever the switch says, and so is a slip in it.
- A new drill opens with the same question as ever, in length form. Switching replaces it, as changing the range does.
- You're told that you counted the zeros when your length is the number of zeros in the whole mask.
- Where the second of two devices is misjudged, its step is practiced with that length as the first device's.
- A /30 can't be the only one to see the other, and a /8's partner can't either. So if you drill one of those by itself, only three of the four answers come up.
- In Explore, the slider rewrites the first mask in the form in which it was typed. While a mask is refused, no verdict is shown.
- A look in Explore before you answer doesn't spoil a clean round, though Explore may show the answer. The time that you spend there counts toward the question's, as it does when you go by the tab.
- "Open in Explore" puts the focus on the slider. Clicking the Drill tab while a verdict waits puts it on Next, so that Enter goes on. The arrow keys leave it on the tabs.
- Progress also lists both devices of a same-subnet question. A logged address isn't a device, and shows when the miss is reopened.
- If another tab has moved the drill on, an answer here isn't counted, and the page catches up.

## The code

In site/src/, rules/ has the logic, with no state or views, and drill.stet there is the place to start. words/ has the wording, session.stet saves the drill, screens.stet has which screen is on show, and views/ draws them.

It uses Stet's look, icons, tabs, dialog, toasts, tooltips, shortcuts and data table. It leaves extra/diff_view, which compares lines and words of text, where this page needs 32 fixed columns of bits. The routes to choose from are buttons and not a data table, since each is an answer to press.

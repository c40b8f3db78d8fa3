# Subnets in Your Head

This web page trains you to do IPv4 subnetting in your head. It's meant for a junior network administrator in a hospital, who has to tell quickly whether two devices share a subnet. When you miss a question, the page lines your answer up against the right bits and names the slip. It then asks just that step in smaller questions, until you can do it unaided. There's no server, and your progress stays in your browser.

## Start drilling

You need Stet, whose pages are experimental, and Node 22.15 or later. Run this in the project's folder, and open http://127.0.0.1:8080.

    stet run --watch

1. The first question shows 10.20.4.77/27 and 10.20.4.98/27, and asks "Do these two share a subnet?" They look like neighbors, so press Y for Yes.
2. The page says "Not quite: probably wrong block size", and "They share 26 leading bits, but would need 27 to be in one /27." It draws both addresses in binary, and marks the 27th bit.
3. Press Enter. The next question has other addresses, and first asks "How many host bits does a /27 leave in the 4th octet?" Type 5, and press Enter.
4. It then asks "How many values of the 4th octet does one /27 block span?" Type 32, and press Enter.
5. Now answer the whole question with Y or N. If you're right, "Block size" goes from two small questions to one, and later to none. You'll also get addresses just inside and just outside /27 blocks.

The page has three screens:
- **Drill** asks the questions. Type an answer and press Enter, or press Y, N or a choice's number. "Walk me through it" asks every step of a question. Beside the question, you choose which prefix lengths to drill, and whether devices show lengths, dotted masks or both.
- **Explore** lets you try any two addresses, and slide the prefix length along their bits. "Open in Explore" fills it in from a question.
- **Progress** shows your totals and typical time, and reopens any of your last 50 missed questions.

## What is proved, and what is only tested

These are proved for every input, about the logic in site/src/rules/:
- Every answer is worked out exactly from the bits, and yours is a miss exactly when it differs.
- A slip that is named fits your answer, and only that slip's step is broken out.
- A step folds back in, or a weak length recovers, only when you get a fair question right, with no walk-through and no look in Explore.
- A malformed address is sent back, and changes nothing.

It's only tested that the page passes your answers to that logic, saves the result, and words and draws it correctly. The same goes for the keyboard, phones, high contrast and older saves, and for most of which slips are noticed and how often each question comes.

## The rules

A rule is proved only where it's marked **Proved**, and the rest are only tested. They use these words:
- A *length* is a prefix length, such as /27. A *block* is all the addresses that share that many leading bits, including its network and broadcast addresses.
- A *step* is one part of the method, such as "Block size". A slip *breaks it out* into *small questions*, until you *fold it back in*.
- A *round* is a question and any small questions ahead of it. It's *aided* if you took the walk-through, even one that added no question, or *looked it up* by pressing the card's "Open in Explore" before the whole answer. It's *clean* if it isn't aided and every answer was right. That definition is proved.

### Questions and their answers

- A question asks for a mask or its length, a block's first or last address, whether two devices share a subnet, which of two with different masks sees the other as local, or which route matches most specifically.
- **Proved:** an answer comes from the question's own addresses and lengths. A mask's length is right, and so is every bit of a mask and of a block's first and last address. Two devices share a subnet exactly when their network bits are the same. The best route holds the address, and no listed route that holds it is longer.
- **Proved:** the small questions' answers agree with the bits, and together they make up the whole address, mask or length.
- The question on the screen is the one that's marked. That's tested by a player who reads only the screen and does her own arithmetic. Blocks are also compared with Stet's own address library.
- No device has a block's network or broadcast address, so those are shown as lines from a firewall log.
- **Proved:** making up a question of a given kind and length never crashes, and nor does reading or examining an answer. For the choice of what to ask, that's only tested.
- Trials, closing checks and pairs with two masks are drawn at random and checked each time, until one will do. That one is always found is only tested.

### Giving an answer

- **Proved:** an answer is added to its round, and to what is known of your steps and lengths, just as it was typed or chosen. No answer is taken back or given twice. Nothing else changes your steps, lengths or misses, apart from "Start over".
- **Proved:** apart from spaces round it, an address is accepted exactly when it's four numbers from 0 to 255, with dots between them and no leading zeros, since tools disagree on what 10.020.4.1 means. A length is accepted exactly when it's a number from 0 to 32, with or without a slash, and a small answer exactly when it's a number from 0 to 256. Any other text is sent back, and leaves the drill exactly as it was.
- Text that is sent back stays in the field, with the reason, and nothing is saved. A well-formed address that can't be a mask, such as 255.255.255.223, is a miss.
- A comma becomes a dot as you type an answer, since some phones' number pads have no dot.

### Misses

A diagnosis is the likeliest explanation, and can't be certain.
- **Proved:** an answer is called a miss exactly when it's wrong, and a slip that's named fits the answer.
- **Proved:** a boundary that is one address out is called an off-by-one, and so is a wrong Yes or No about an address at a block's edge.
- **Proved:** a wrong mask or boundary that would be right for another length from /8 to /30 is traced to such a length. If several would give that boundary, it names one that is one bit out, else /24, else the nearest.
- **Proved:** a wrong No is never explained as working with a /32, nor with a /31 unless the question is about a /30.
- **Proved:** an answer is called miscopied only when just one octet is wrong, and that octet should have been copied from the device. 0.0.0.0, 255.255.255.255 and the question's own mask and wildcard never are.
- Only a miscopy is told "Your arithmetic is right". At /24 the block next door is one, as when you give 10.20.5.0 for the first address of 10.20.4.77/24. A wrong No with no likely length is called "No familiar pattern".
- That the other slips are noticed at all is only tested, including every slip among routes. So is which is named when several fit.

### Steps

A step that is broken out has three *stages*. It's asked as two small questions, then as one, and then you do it in your head, which is its *trial*.
- **Proved:** each slip is blamed on its own step. A miss breaks out that step and changes no other. A miscopy, or a miss that fits no known slip, breaks out none.
- **Proved:** a step remembers the length and the form of only its latest slip. An earlier length is left to its closing check.
- **Proved:** a question is dealt with small questions only for its broken-out steps, at the stage that each has reached. Each clean round that uses a step moves it on one stage, as far as its trial.
- **Proved:** a step then folds back in only on a clean round at that length and in that form, which has no small questions and is a fair trial. Once the step has come that far, each of its turns is a fair trial, and passing it that way does fold the step in.
- **Proved:** in a fair trial of "Longest match", at least two routes match, counting the default route. For "Each side", just one device sees the other. For any other step, you type an answer that no other length from /8 to /30 gives. That's the length for "Read the mask", the first address for "Lower edge" and the last for "Upper edge". For "Later octets", it can't be copied from the device.
- **Proved:** a turn that is set aside for steps practices a broken-out one, at the length and in the form in which it slipped. Of those that aren't held up, the one whose last turn was longest ago goes first.
- A step is *held up* just while other steps' small questions would spoil its trial. Any other waits at most 36 questions while you keep to a range.
- Which steps each kind of question uses is only tested, and so is the order of the small questions. Tests also show that nine common wrong methods never fold their step in, and that right answers fold everything in eventually.

### Weak and solid lengths

A *weak* length gets extra questions, called *checks*, until it recovers.
- **Proved:** any miss makes the length that you misjudged weak, and is counted once. Among routes, that's the length of the route that you took though it doesn't match, or else of the one that you passed over.
- **Proved:** the length then owes four *edges*: a block's first and last address, the one just before it and the one just after. An edge is settled exactly by a clean round about that very address, at that length. An edge check's answer depends on which side of the edge the address is.
- **Proved:** once its edges are settled, a length recovers exactly on a clean round that asks for the first or last address of a block of that length. No other length from /8 to /30 may give that answer, and nor may copying the device's last octet. That's its *closing check*, and each of its checks is now such a question. Any such round counts, whether or not it's labeled a check, and even if small questions do part of its work. A new miss owes the four edges and the closing check afresh.
- The badge and the tile show when the closing check is all that's left, and you're told of a recovery only after it.
- **Proved:** while any length is weak and you keep to the same range, at most two questions come between checks, however you answer. Some checks are reserved for the weak length whose last check was longest ago.
- The other checks go to the length that owes the fewest edges. No weak length waits more than 92 questions, even if all 23 are weak. With right answers after a first miss, all four edges come up within eight questions, and the closing check within nine, or ten if the ninth is a step's trial.
- **Proved:** a length is *solid* only after a *run* of three clean rounds at that length. A weak length's run starts only after it has recovered. Any wrong answer, whole or small, restarts the run at the question's length.

### Ranges and single lengths

You drill a *range*, which is /24–30, /16–30 or /8–30. Click a length's tile to drill it by itself, and again to leave it.
- **Proved:** new questions come from your range, but a weak length or a step is practiced even outside it. While you drill one length, only that one is dealt, and the other lengths' checks and steps wait.
- **Proved:** leaving a single length brings back the range that you last had. Nothing that you do on one length, or in choosing it or another, loses that range, apart from "Start over".
- **Proved:** changing the range, the length or the switch replaces a question that has had no answer yet, along with any walk-through or look, and records nothing. Once you've given an answer, whole or small, the question stays.
- A half-typed answer goes when its question does.

### Lengths and dotted masks

A question comes in *length form* or in *mask form*, in which devices show dotted masks. The *switch* chooses Lengths, Masks or Both.
- Both is the default, and asks about half in each form. A new drill's first question is in length form.
- **Proved:** every question that is dealt follows the switch, except a step's own turns, and routes.
- A question about routes shows no device, so it's always in length form, and so is a slip in it.
- **Proved:** the forms share each length's run, edges and closing check. A clean round counts the same for its length in either, and either moves a step on as far as its trial.
- In mask form, nothing on the card but a small question gives the length until you answer. The steps panel shows a slip in that form by its mask.
- The mask question is reversed in mask form, and asks for the length. "Read the mask" is its only step, and the first step of any other question in that form. A wrong length is drawn as a mask under the true one.
- **Proved:** a wrong length breaks out "Read the mask", and makes the true length weak. It's put down to counting the zeros exactly when it's the number of zeros in the whole mask.

### Two devices with different masks

- About one new question in seven asks which of two such devices sees the other as local. Its small questions say when they're for the first device.
- **Proved:** a device sees the other as local exactly when they share at least as many leading bits as its own length. Changing the other's mask never changes that.
- **Proved:** the two masks are one to eight bits apart, the addresses differ, and neither is the first or last of either block.
- Over a range, each of the four answers is right about equally often. A /30 can't be the only one to see the other, and nor can a /8's partner, so only three answers come up if you drill one of those by itself.
- **Proved:** it counts as a question at the first device's length. A right answer settles no edge, and leaves your progress at the second length alone.
- **Proved:** a miss is put down to the device whose view you got wrong, or to the first if you got both wrong. Where just one sees the other, it breaks out "Each side". Otherwise it's examined as a wrong Yes or No from that device. That device's length becomes weak, and the step is practiced with that length as the first device's.
- The verdict draws both blocks, and names the right choice. On a miss, it also names your choice and the device that you misjudged.

### Explore

- **Proved:** Explore takes every mask from /8 to /30, dotted or as a length, and never reads one as another.
- With a different mask for each address, it shows both views. While a mask is refused, it says why, and shows no verdict. The slider rewrites the first mask in the form in which it was typed.
- Nothing that you type, slide or press there changes a question, a recorded miss or your saved progress. The Drill tab takes you back, and a half-typed answer is kept.

### Opening a question in Explore

- "Open in Explore" is on the question's card and on a reopened miss, unless the question is about routes. It replaces all four fields from the question that is on show, and the slider follows.
- **Proved:** the text for the fields has exactly the question's addresses and masks, in the question's form. Other address is the second device's or the logged one, or what you typed for a missed first or last address, or else the device's own. Second mask is blank unless the two differ. Explore refuses none of that text, and reads the first device's address and mask back as they were.
- **Proved:** on a verdict or a reopened miss, the button never writes to your saved progress. That proof is about the page itself.
- Before the whole answer, the button records a look, and the card gives its cost before you press. You can still take the walk-through. A right answer is still called right, and its verdict says why it doesn't count. A wrong one is still a miss.
- **Proved:** a look marks the round, if it's that question's and has no whole answer yet, and changes nothing else. So it's never a miss, takes away nothing that you've earned, and adds no small questions. No answer or walk-through undoes it, and a newly dealt round starts without one.
- **Proved:** a round that you looked up never moves a step on, settles an edge, ends a weakness, or adds to a run, your right answers or your typical time.
- Typing the addresses into Explore yourself costs nothing, so no rule here ensures that you worked a question in your head.

### Progress and saving

- The totals and the typical time are only tested. If you go to Explore by its tab before you answer, the time that you spend there counts toward the question's.
- Progress lists both devices of a missed pair. A logged address isn't a device, and shows when the miss is reopened. A miss is reopened as it was asked.
- The round, any look, the switch and the range, even one that you've left for a single length, all last through a reload.
- "Start over" asks first. It then erases everything, including your range and the switch.
- A save that can't be read isn't offered back. The page warns you, and starts afresh. A save is checked for its layout alone, so one that has been edited by hand is believed.
- In a save from an older version of the page, a run is taken as it stands. Where that version lacked a feature:
  - A length that owes an edge also owes the closing check, and one that had recovered stays so.
  - The switch is on Both, and the question and the steps are in length form.
  - The round isn't looked up.
  - A single length has no range to go back to, so you get the narrowest that has the length that you leave.

### Other tabs

- If another tab has moved the drill on, an answer, "Walk me through it" or Next here does nothing, and the page catches up.
- **Proved:** the guard that those go through changes nothing if the saved round isn't the one that the tab shows, apart from having been looked up since.
- A look holds in every tab, and is recorded even from one that is out of date. It doesn't move the drill on, so another tab's answer is taken, as aided.

### The keyboard and the screen

- Enter goes on from a verdict that's on show in Drill, whatever you last clicked and however you came back. Holding it down doesn't skip a verdict. A button that you reach by the Tab key keeps Enter for itself, but the screens' tabs don't, since they have no use for it.
- Clicking back to a verdict from another screen puts the focus on Next. An unanswered question's field has it when you click the Drill tab, or double-click Next. The arrow keys move among the tabs, and leave the focus there, even at a typed question.
- "Open in Explore" works by keyboard, and puts the focus on the slider. It fits a phone, as every screen does.
- A new question's wording and addresses are in view, and so are the answer's controls if they fit. If they don't, the wording goes to the top. If they're all in view already, the page doesn't move. That's tested in Chromium at several sizes, whatever brought the question. The phones are emulated, with no on-screen keyboard.
- The drawings say the same in high contrast. Network bits stand on a bar, host bits on dots, and marked bits are filled. Each block is outlined, and the true one heavily. A weak tile is dashed, a learning one stands on a bar, and a solid one is filled. On each kind of missed verdict and each screen, text can be read, and whatever is ordinarily told apart by its background still differs. That's tested in Chromium's light and dark forced colors, by the styles that the browser works out and not by pixels.

## Working on the code

A few of the tests need Chromium. AGENTS.md says which file has each subject's tests.

    stet test           # add --js to try the rules as JavaScript, which is how they ship
    stet test --scripts # also checks the built site in high contrast
    stet prove
    stet release        # writes the site to site/dist

The code is in site/src/:
- rules/ has the logic, with no state or views, and drill.stet there is the place to start. It calls a small question a `Piece`, and a range or a single length a `Scope`.
- session.stet saves the drill, explore.stet has what is in Explore's fields, and screens.stet has which screen is on show.
- focus.stet decides where clicks, Enter and the focus go, and keys.stet has the keys that choose an answer.
- words/ has the wording, and views/ draws the page.

It uses Stet's look, icons, tabs, dialog, toasts, tooltips, shortcuts and data table. It leaves extra/diff_view, which compares lines and words of text, where this page needs 32 fixed columns of bits. The routes to choose from are buttons and not a data table, since each is an answer to press.

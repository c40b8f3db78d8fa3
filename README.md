# Subnets in Your Head

A drill for IPv4 subnetting that runs in the browser. It asks for masks, for a block's first and last address, whether two devices share a subnet, and which route matches most specifically. When you miss, it lines your answer up against the right bits, names the slip, and breaks just that step into smaller questions until you can fold it back in.

- **Drill.** Type an answer and press Enter, or press Y, N or a route's number. "Walk me through it" asks every step of a question. Choose a range of prefix lengths, from /8 to /30, or click one to drill it by itself.
- **Explore.** Try any two addresses, and slide the prefix length along their bits.
- **Progress.** See your totals and typical time, and reopen any of your last 50 missed questions. It's all kept in your browser.

It's written in Stet, whose pages are experimental. It needs Node 22.15 or later to run, and Chromium for a few of its tests.

    stet run --watch    # serves it at http://127.0.0.1:8080
    stet test
    stet prove
    stet release        # writes the site to site/dist

## The rules that it keeps

A *clean round* is a question that was answered correctly, along with any small questions ahead of it, without a walk-through. The proofs are about the functions in site/src/rules/, for calls that return. That the page calls them properly, all that it draws, and that nothing panics are only tested.

**Answers come exactly from the bits.**
- Proved: every bit of a mask, and of a block's first and last address. Two devices share a subnet exactly when they have that many leading bits in common. The best route holds the address, and no listed route that holds it is longer. The head arithmetic for block sizes, mask values and edges agrees with the bits.
- Tested: that the other kinds of question ask for the right one of those results, and the rest of the small questions. Blocks are also compared with Stet's own address library.

**A miss is examined in binary.**
- Proved: an answer is called a miss exactly when it's wrong. A boundary that is one address out is called an off-by-one. A wrong mask or boundary that would be right for another length from /8 to /30 is traced to such a length.
- Tested: the other slips, and all diagnosis of yes-or-no answers and routes. A diagnosis is the likeliest explanation, and can't be certain.

**Only the troublesome step is broken up.** It's asked in two pieces, then as one prompt, and then left for you to do unaided. Each clean round that uses it moves it on.
- Proved: a miss breaks out the step that it's blamed on, and changes no other. A new question has small questions only for steps that are broken out. A step folds back in only after a clean round with no prompts, at the length where it slipped, and never on a yes or a no.
- Tested: which step each slip is blamed on, what counts as clean, the order of the stages, and that right answers always fold everything in eventually.

**A weak prefix length is practiced just inside and just outside a block.**
- Proved: after a miss, the length owes four edges, which are a block's first and last address and the two beside them. Only a clean round at that length and edge settles one. On a turn that is set aside for edges, the question is at an edge that is owed, unless you've chosen to drill a length that owes none.
- Tested: that the two outside addresses are exactly one away, and that those turns come round, so that with right answers all four edges come up within eight questions of a first miss.

**A malformed address is sent back, and never recorded.**
- Proved: apart from spaces round it, text is accepted exactly when it's an address written as four plain numbers with dots. Text that is sent back leaves the drill exactly as it was.
- Tested: the messages, that the text stays in the field, and that the saved progress doesn't change.

## Where the brief was silent

- A leading zero, as in 10.020.4.1, is malformed, since tools disagree on what it means. A comma becomes a dot as you type an answer, since some phones' number pads have no dot.
- A well-formed address that can't be a mask, such as 255.255.255.223, is a miss.
- A block includes its network and broadcast addresses. No device has those, so they're shown as lines from a firewall log.
- Any miss makes its length weak. One that fits no known slip, or is only miscopied, breaks out no step.

## The code

In site/src/, rules/ has the logic, with no state or views, and drill.stet there is the place to start. words/ has the wording, session.stet saves the drill, and views/ draws it.

It uses Stet's look, icons, tabs, dialog, toasts, tooltips, shortcuts and data table. It leaves extra/diff_view, which compares lines and words of text, where this page needs 32 fixed columns of bits. The routes to choose from are buttons and not a data table, since each is an answer to press.

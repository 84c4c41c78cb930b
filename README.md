# The Endless Family Table

A web page about a reunion of some 3,000 guests, from eight generations of one made-up family. You carry dishes along the table to relatives such as your second cousin once removed. Any guest will tell you exactly how you're related, or direct you in their own family terms. Zoom out, and the family tree rises above the plates.

It's written in Stet, whose pages are experimental, and has only been tried in Chromium.

    stet run --watch    # serves it at http://127.0.0.1:8080, with Node 22.15 or later
    stet test           # runs the tests, some of them in Chromium
    stet prove          # proves the claims
    stet release        # writes the site to site/dist

## How to play

- Drag the table to walk along it, and scroll or pinch to zoom. The strip below it jumps anywhere.
- Tap a guest, and then **Ask the way** or **Hand over** the dish. An errand is worth three stars. Each wrong guest costs one, and so does every second question, down to one star.
- On the tree, color the branches by kinship, hair or noses, to watch a feature run down a family.
- After eight errands there's a toast, and then as many more as you like.
- `?` lists the keys. An address such as `?family=42` always leads to the same family, and the browser keeps your progress with each.

## The rules that it keeps

**Nobody is their own ancestor.** This is proved for any family. It rests on nobody being recorded before their parents.

**Nobody has two seats.** It's proved that every guest has just one seat, and every seat just one guest. That close kin sit near one another is only tested.

**Every relationship is worked out from the records, and the closest is given.** A *tie* is two lines of recorded parents that meet at one ancestor, with perhaps a marriage at either end. It's proved that the tie which a guest gives is a true one, that one is found if there's any, and that no true tie has fewer steps, where a step goes to a parent, a child or a spouse. Between ties of equal length, it's proved that the one with fewer marriages wins. Then a full relative comes before a half one, though telling those apart is only tested. So are putting a tie into English, listing a guest's other relationships, and that any two guests have a tie.

**An errand adds details until it describes just one guest.** It's proved that the target fits all of an errand's details, and that nobody else does. Whether one guest fits one detail, and the words for it, are only tested, against a plain model. It's also only tested that the first detail is the closest relationship, and that each one rules somebody out.

Two smaller things are proved. A child's nose, hair color and hair texture each come from one of the two faces that they're inherited from. And an errand is completed only by offering the dish to its target, and earns its stars once.

Everything else is only tested: the making of the family, that directions reach their target within five questions, the scoring, the camera, saving, and what the page draws.

## Where the brief was silent

- A marriage counts as a step, so a man who has married his third cousin calls her his wife. It also means that someone's "closest" tie can be by marriage when there's a longer one by blood. The card lists the others.
- A chain that has a marriage in its middle, such as an uncle's wife's sister, doesn't count as a tie.
- An errand for "your fourth cousin" counts everyone who is one, even if they're also something closer.
- Those who marry in have no recorded parents. Now and then third or more distant cousins marry, and some guests marry twice, which makes half relatives.
- The first four generations attend as portraits, and talk like anyone else.

## The code

In site/src, rules/ has the family, kinship, seating and errands, with no vars or views. state/ has the vars, and views/ draws them. A family is made afresh from its seed at each visit, so a change to how the random numbers are used changes every family, and the errands that saved stars were for.

It uses Stet's look, icons, dialog, combobox, shortcuts and tooltips, extra/gestures and the buttons of extra/zoomable. These parts were left:

- `Zoomable` scales a whole picture evenly, and this one has to stretch only sideways and change what it draws.
- extra/tree_view is an outline in which each item has one parent. This tree has two for each child, and has to line up with the seats.
- avatar draws initials, and these guests have faces.

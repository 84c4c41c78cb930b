# The Endless Family Table

This is a game about working out how people are related. It's a web page that seats you at a reunion of some 3,000 guests, from eight generations of one made-up family. You carry dishes along the table to relatives such as your second cousin once removed. Any guest will tell you exactly how you're related, or direct you in their own family terms. When you zoom out, the family tree rises above the plates.

It's written in Stet, whose pages are experimental, and it has only been tried in Chromium.

## Deliver your first dish

You need Stet, and Node 22.15 or later. Run this in the project's folder, and then open http://127.0.0.1:8080.

    stet run --watch

1. You're Jade Honey, and the card below the table says "Take the bread to your first cousin". You have nine of those, so it adds that it's the one who "is wearing blue" and "has a Roman nose".
2. Tap Rory Honey, just to the right of your chair. His card says "Your father".
3. Press **Ask the way**. He says "You want my nephew, a few chairs to the left. Ask my sister Esme. He's her son."
4. Tap Liam Mensah, just to the left of your chair. His card says "Your first cousin", and he's in blue, with a Roman nose.
5. Press **Hand over the bread**. The card says "Liam Mensah, your first cousin, has the bread." You've earned all three stars.
6. Press **Next errand** to take the gravy, or **Carry Liam's note** to try a note.

Most guests sit farther off. Drag the table to walk along it, scroll or pinch to zoom, or use the strip below it to jump anywhere. On the tree, you can color the branches by kinship, hair or noses, and watch a feature run down a family. Press `?` for **How to play**, which lists the keys.

## The rules, and which are proved

What's *proved* holds for every input, and `stet prove` checks that. What's *only tested* has been tried on examples. Anything that isn't called proved below is only tested, including the camera and the rest of the making of the family. The proofs stop short of the page, so these are only tested for every rule:

- The page hands the proved code the right guests, and shows what it answers.
- The English is right, in relationships, details, refusals, hints and all else that guests say.
- An errand or a note is worth the right number of stars.

The proofs don't rule out a panic, since they're about calls that return. Those about relationships, errands, directions, notes and the search also assume that the functions in their claims return, such as `closest`, `term`, `fits` and the claims on `Reunion`.

A rule that's marked *(settled)* was decided by the owner.

### The family

Those who marry in have no recorded parents. Now and then third or more distant cousins marry, and some guests marry twice, which makes half relatives. Two guests may have the same full name *(settled)*. The first four generations attend as portraits, and talk like anyone else.

**Nobody is their own ancestor.** This is proved for any family. It rests on nobody being recorded before their parents.

**Nobody has two seats.** It's proved that every guest has just one seat, and every seat just one guest.

**Most close kin sit near one another.** Cousins who marry sit together, so one of them may be far from their parents *(settled)*. This is only tested.

**The table runs far to both sides.** At least 200 guests sit to each side of the player. In about one family in 1,000 the founders' children sit out of their order of birth to make it so. This is only tested.

**Noses and hair are inherited.** It's proved, in every family, that each child is born with a nose, a hair color and a hair texture that one parent or the other was born with. The whole fifth generation has since gone white, and errands and cards go by today's color. Freckles, and the features that drift, are only tested.

### Relationships

A *tie* between two guests goes up through recorded parents to a shared ancestor, and down again. It may have a marriage at either end, but not in the middle *(settled)*. So the chain to your uncle's wife's sister doesn't count, and she's named as a distant cousin if she is one. A *step* goes to a parent, a child or a spouse.

**Every relationship is worked out from the records, and the closest is given.** The closest has the fewest steps, even where a marriage then comes before blood *(settled)*, so a man who has married his third cousin calls her his wife. Between ties of equal length, the one with fewer marriages wins, and then a full relative comes before a half one.

- It's proved that any two guests in any family have a tie, that the one which is found is true, and that no tie is closer.
- It's proved that a tie is a half one just when its two lines come down from different couples, however distant it is.
- To test the English, every blood term in eight generations is compared with a chart that was written by hand. In several whole families, every relation of the player's, and of people who married oddly, is compared with a plain model, which is a second, simpler program that works out kinship.

**A guest's card lists their other relationships to the player too** *(settled)*. It leaves out *detours*, such as the tie through a grandmother that would make sisters cousins.

- It's proved that the list begins with the closest, has only true ties, and misses none but detours. It's proved that a tie by blood is dropped as a detour only if it passes through somebody twice.
- It's only tested that detours really are dropped, which ties by marriage count as detours, and how often a term comes up in the list.

**A guest's Family list agrees with the records.** The **Family** button, on any guest's card or your own, lists their parents, spouses, siblings and children, and walks to whichever you press. It's free. It's proved that the list has all their recorded parents, spouses and children, everyone who shares a parent with them, and no other guest. Its order is only tested.

### Errands

An errand asks you to take a dish to one guest, its *target*. Each of the first eight dishes is meant for a set relation, and goes to another if the player has none *(settled)*. After those there's a toast, and then as many more errands as you like.

An errand is worth three stars. Each wrong guest costs one, and so does every second question, down to one star. Marking everyone who has the errand's relation is free.

**An errand adds details until it describes just one guest.**

- It's proved that the target fits all of the details, that nobody else does, that each detail rules somebody out, and that the target is never the player.
- It's proved that a guest fits a relation just when one of their relationships has that name. So "your fourth cousin" counts everyone who is one, even if they're also something closer.
- It's only tested who fits any other detail, such as "wears glasses", how many guests are said to be left, which are marked, and that the errand names the target's closest relationship.

**Directions are true.** It's proved that the words and the arrow point to the side where the target sits. It's proved that everyone but the target suggests somebody to go to, who is at most half as many steps from the target. The rest of the words are only tested, and so is that five questions are enough.

**Only the target completes an errand.** It's proved that offering the dish completes an errand just when the guest is the target, and adds that errand's stars once. It's also proved that no errand is skipped, and that asking the way or taking the next errand never changes the stars already earned.

The compiler checks that only the guest's card and the keys can offer a dish or a note. That it takes **Hand over** or its key to do so is only tested.

### Notes

Whoever takes a dish writes a note to a relative, its *reader*. You may carry it then, or pick it up later from **Notes**. While it's in hand you can't ask the way, and the errand's marks and directions are hidden. Nothing that you do with a note changes an errand or its stars. All of that is only tested.

A note is worth three stars. Each wrong guest costs one, and so does the first use of each of its two hints, down to one star. One hint spells out the way from the writer, and the other marks everyone who has the relation.

**A note describes just one guest, counting from its writer.** The first note's reader is 4 steps from the writer, the next 5, the next 6, and then it's 4 again. To choose the reader, take the guests who are that far away, other than the player, and keep those whose tie has the fewest marriages. Then count round them in seat order, and stop at the writer's seat number.

- It's proved that the reader fits all of the details, that nobody else does, not even the player, and that each detail rules somebody out.
- It's proved that the note's line from writer to reader is a true tie, that none is shorter, and that it has the right number of steps. It's proved that the reader is neither the player nor the writer.
- What's only tested of an errand's details is only tested of a note's too. So are which guest the count ends on, and that there's a note whenever there's somebody to count.

**Only the reader takes a note, and only once.**

- It's proved that an offer delivers the note in hand just when the guest is its reader, and that an offer to its writer does nothing.
- It's proved that a note that has arrived never changes, and can't be picked up again.
- It's proved that picking up and putting down change no note's hints or wrong guests, and that a hint or an offer touches only the note in hand.

A note that has arrived stays on the card until you go back to the errand, so a second press can't hand over a dish. The camera draws back to show its line on the tree. Greeting a guest who isn't on that line shows their line to you instead.

### Leaving out colors

**Leave out colors**, at the top of **How to play**, is for a player who can't tell them apart. It's free.

**With colors left out, no detail or refusal gives the color of clothes or hair.** The other details keep their order, and are added until just one guest fits. So an errand or a note is likelier to end with a first name, or now and then a seat number. Guests, their cards and the tree keep their colors.

- It's proved that no detail of such an errand or note is about hair color or clothes. All that's proved of errands and notes above holds either way.
- It's only tested that refusals give no colors, that the details keep their order, that an errand or note with no color in it reads the same either way, and that the page follows the box at once, in every tab.

**Leaving colors out never changes whom an errand or a note is for.** It's proved that an errand has the same dish and target either way, and a note the same writer and reader. That the box doesn't touch stars, marks or the other saves is only tested.

### Finding a guest

**If a guest has exactly the first name or whole name that you type, Enter leads to a guest with that name.** Those guests are listed first, and then any others whose names contain what you typed, up to eight in all. Within each group, the nearest to your seat come first. Capitals, accents and spaces at either end don't matter, and a number finds that seat.

- It's proved that if a guest has the name, so has the first who's listed. It's proved that only namesakes who sit at least as near come before such a guest, or crowd them out of the list.
- It's only tested that capitals and accents are ignored, which other matches follow and in what order, that a number finds its seat, and that Enter takes the first.

### Links and saves

These rules are only tested.

**A link always leads to the same family, errands and notes.** An address such as `?family=42` holds only a seed, and a save doesn't say whom its stars were for, so saves rely on this. rules/links.tests has checksums of five families, of 44 errands in each of seven, and of 16 notes in each of two.

**The browser keeps your progress with each family, and all tabs share it.** It has three separate saves, so damage to one doesn't lose the others.

- `meals` has the errands, and the families share that one save. If it's damaged, they all start afresh, and the old text is kept under `meals.unread` *(settled)*. Each note then comes back as it was once its dish has been delivered again.
- `notes` has the note in hand, and each note's wrong guests and hints. That includes its marks, since they were paid for. Every delivered dish has its note, even in a game that has no such save. If it's damaged, only the notes start afresh, and the old text is kept under `notes.unread`.
- `leave_out_colors` has the box, as one choice for all families. If it's damaged, the box starts clear.

### What the page shows

These rules are only tested. What's promised to fit in a window assumes the browser's usual font size *(settled)*.

**The stars that you see are the stars that you have, in any theme.** An earned star is solid and a lost one is an outline, so they differ without color. In a high-contrast theme, the dots of the tree's legends still match their branches, and the strip below keeps its pins and marks. test/themes.py reads all this from pictures of the page, with Chromium's emulation of forced colors.

**You can read every detail of an errand or a note, or see that there are more and get to them.** In a window of at least 1024 by 640, one with up to six details after its relation shows whole. Wherever a detail is cut off, a **More details** button points toward it and scrolls there. That button is only for details, so an errand with none doesn't have it *(settled)*.

**No other guest's face hides a mark.** On the tree, a marked guest has a glow round their face, or a dot if their face isn't shown. Dots lie on top of any other faces, which can still be tapped, and marks may overlap one another.

**The guest's face is in view.** At the table, in windows down to 320 by 553, the bubble's words are whole, and it leaves the speaker's face and hair clear. If you zoom in until there's no room above the heads, it goes below them. A walk to a guest, as after a search, scrolls the table into view. From far off, the crowd may cover the names in the tree's youngest row *(settled)*.

**Your score arrives in view.** The toast opens at its top in any window, with the focus on **Serve seconds**. Delivering a dish or a note scrolls to its card, which shows whole wherever there's room. On a phone, that's the room between the strip and the guest's buttons. Where there isn't enough, it scrolls to **Next errand** or **Back to the errand**.

## The code

    stet test              # runs the tests, the page's in Chromium
    stet test --scripts    # also runs test/themes.py, with Python 3.10 or later
    stet prove             # proves the claims
    stet release           # writes the site to site/dist

The program is in site/src, and AGENTS.md has the habits to keep when you change it.

- **rules/** has the family, kinship, seating, errands and notes, with no vars or views. Errands and notes both name their guest with a `Description`, from clues.stet. A family is made afresh from its seed at each visit, so a change to how the random numbers are used would break every link. rules/links.tests would catch that, or a new version of Stet that drew other numbers.
- **state/** has the vars. meal.stet has the errand, post.stet has the note, and hand.stet chooses between the two. wording.stet has the choice to leave out colors, and dialogs.stet says which dialogs are open.
- **views/** draws them. errand_card.stet and note_card.stet are built from the parts in card.stet, and every dialog from dialog_frame.stet.
- **testing/** has the steps, readings and measurements that the page's tests share.

It uses Stet's look, icons, dialog, combobox, shortcuts and tooltips, extra/data_table, extra/gestures and the buttons of extra/zoomable. These parts were left:

- `Zoomable` scales a whole picture evenly, and this one has to stretch only sideways and change what it draws.
- extra/tree_view is an outline in which each item has one parent. This tree has two for each child, and has to line up with the seats.
- avatar draws initials, and these guests have faces.

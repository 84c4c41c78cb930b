# Reviews

## 2027-01-09, at e080c12

No bug was found.

### For the owner to decide

1. **A near in-law can be named only as a distant cousin.** In family 13, Eliza Park (seat 1,927) is the mother of the player's sister-in-law, Poppy Costa (848), and so four steps away. Her card says just "Your fourth cousin once removed", which is eleven. README.md leaves out chains with a marriage in the middle, but the spec says that the closest is given, and How to play says "the fewest steps to a parent, a child or a spouse". In 120 families, 9% of guests had such a shorter chain. Should those count, or should How to play say that they don't?
2. **On a phone, the toast opens scrolled past its heading and score.** In family 1, deliver the cake to seat 907, and press "Stand for the toast". At 375 by 667, 320 by 568 and 844 by 390, "A toast to Jade!" and the total of stars are above the screen until you scroll up. Should it open at the top?
3. **Typing a guest's whole name and Enter can lead to somebody else.** In family 1, "Lena Goodwin" goes to Elena Goodwin (2,623) and not to Lena (1,148), since the nearest match comes first. Each of families 0 to 7 has such a pair. Should an exact name come first?
4. **Whoever marries a cousin may sit far from their own parents.** In family 1, Ravi Goodwin has seat 167, and his mother 2,219. The spec seats close kin near one another, and README.md doesn't give this exception. Is it wanted?

### What was tried

- **The rules, against a model written afresh,** in families 0 to 119: every guest's seat and closest term, 16 errands and 16 notes in each with colors and without, and 76,800 directions. All agreed. In 24,000 families from both ends of the range, making the family and its first eight errands never panicked, and the player had 200 guests to each side.
- **The built page in Chromium,** by mouse, touch and keys, from 320 by 568 to 1366 by 641: double clicks and taps on hints, offers and "Pick up", a held Enter, shortcuts under each dialog, a drag and a pinch that end off the picture, and the wordiest errands and notes of up to six details at 1024 by 640. Also a guest with twelve relationships, 299 dishes under Notes, and odd addresses and searches.
- **Saves:** full storage, a save cut short, another family and Back, and two tabs sharing the colors box, an errand and a note. When a script made wrong offers in two tabs at the same instant, only one was counted. That's a documented limit of Stet's storage, and too quick for a person.

## 2027-01-09, at 3a8c9d8

This second review looked where the first didn't: at what the built page draws, at long games, and at the browser's own settings. It found one small bug, and no fault in relationships, scores or saves.

### Bug

1. **With a high-contrast theme, every score shows as three stars.**
   - **Input:** Turn on forced colors, as a Windows contrast theme does (here, Chromium's emulation of `forced-colors: active`, light and dark). In a new game of family 1, hand the bread to seats 2,120, 2,119 and then 2,121.
   - **Right answer:** The card shows two stars, then one, and the dish earns one. README.md says that each wrong guest costs a star, and the saved score agrees.
   - **What it did:** The card shows three identical, solid stars throughout, and so does the bread's row under Notes. The toast draws three for every dish too, even under "You earned 22 of 24 stars". A screen reader is given the right number. In the same theme, the six dots of the tree's Kinship legend are all one color, though the branches keep theirs.

### For the owner to decide

The four questions above are still open.

1. **On a phone held sideways, an errand with no details can be out of sight with no sign of it.** At 844 by 340, open family 1 with two dishes delivered. The tea's card is wholly below the screen. The bread's is too, but has a **More details** button that leads there. Should the tea have a sign as well?
2. **From far off, the crowd covers the youngest row's names on the tree.** At 1366 by 768 in family 1, greet Hal Tan (seat 907) and press **On the tree**. His name can hardly be read, though his card gives it. Should it be clear of the table?
3. **The layout doesn't grow with the browser's font size.** With a default size of 24 pixels, at 1366 by 641 in family 1, the title is clipped, and the pie's four details don't show whole, though README.md promises six. **More details** does appear. After asking Hal the way, his buttons are scrolled out of sight. Should larger text fit, or should README.md say that it assumes the usual size?

### What was tried

All of this was on the built page in Chromium, against a new model that reads only the family's records.

- **Every seat in families 1, 13, 38 and 999999,** 12,031 in all: the closest term and the others, the bubble, the explanation, both lines of faces, where the nose came from, the hair color, clothes and glasses as drawn, and the Family list. All agreed, and the page held under 7 MB of JavaScript heap afterward.
- **Four long random games,** with 372 dishes and 196 notes, each solved from its card's words alone. They mixed in questions, wrong guests, hints, swapped notes, the colors box, reloads, another family and Back, and turning the screen. Every "left" count, star count and total agreed.
- **552 routes on the tree,** from 320 by 568 to 3440 by 1300. Every face on a route was drawn and uncovered, a tap on one greeted that guest, and only spouses were joined. At 320 wide, a face at an end of the table can be slightly clipped.
- **The browser:** dark mode, blocked storage (the game goes on, with a warning), storage cleared from another tab, and a tab that was frozen or came back by Back after another had played on. Also Caps Lock, a German "/", Ctrl with a shortcut's letter, and the longest directions of 15 errands at 320 by 553. With the processor slowed four times and 100 dishes delivered, nothing that was timed stalled for over a third of a second.

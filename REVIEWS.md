# Reviews

## 2027-01-09, at e080c12

No bug was found.

### For the owner to decide

1. **A near in-law can be named only as a distant cousin.** In family 13, Eliza Park (seat 1,927) is the mother of the player's sister-in-law, Poppy Costa (848), and so four steps away. Her card says just "Your fourth cousin once removed", which is eleven. README.md leaves out chains with a marriage in the middle, but the spec says that the closest is given, and How to play says "the fewest steps to a parent, a child or a spouse". In 120 families, 9% of guests had such a shorter chain. Should those count, or should How to play say that they don't?
2. **On a phone, the toast opens scrolled past its heading and score.** In family 1, deliver the cake to seat 907, and press "Stand for the toast". At 375 by 667, 320 by 568 and 844 by 390, "A toast to Jade!" and the total of stars are above the screen until you scroll up. Should it open at the top?
3. **Typing a guest's whole name and Enter can lead to somebody else.** In family 1, "Lena Goodwin" goes to Elena Goodwin (2,623) and not to Lena (1,148), since the nearest match comes first. Each of families 0 to 7 has such a pair. Should an exact name come first?
4. **Whoever marries a cousin may sit far from their own parents.** In family 1, Ravi Goodwin has seat 167, and his mother 2,219. The spec seats close kin near one another, and README.md doesn't give this exception. Is it wanted?

### What was tried

- **The rules, against a model written afresh,** in families 0 to 119: every guest's seat and closest term, 16 errands and 16 notes in each with colors and without, and 76,800 directions. All agreed. In 24,000 families from both ends of the range, making the family and its first eight errands never panicked, and the player had 200 guests to each side.
- **The built page in Chromium,** by mouse, touch and keys, from 320 by 568 to 1366 by 641: double clicks and taps on hints, offers and "Pick up", a held Enter, shortcuts under each dialog, a drag and a pinch that end off the picture, and the wordiest errands and notes of up to six details at 1024 by 640. Also a guest with twelve relationships, 299 dishes under Notes, and odd addresses and searches.
- **Saves:** full storage, a save cut short, another family and Back, and two tabs sharing the colors box, an errand and a note. When a script made wrong offers in two tabs at the same instant, only one was counted. That's a documented limit of Stet's storage, and too quick for a person.

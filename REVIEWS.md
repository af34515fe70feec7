# Reviews

## 2027-01-09, at 9629514

One small bug. No harmful assignment, wrong figure or silently lost work was found.

### What I tried

All of it was on the released site, in headless Chromium.

- 300 random buildings with choices, figures, like rooms, carts and ruled-out products, against a separate model that tries every smallest kit. The totals, the board, the top six of the ranking, the "Spare" marks, the three offers and their prices, the cards, their "Keep … off" lines and the order all agreed.
- Every figure at its limit, in 600 and 2,000 rooms, in 40 rooms with up to 14 kinds of dirt on a surface, and in one room with 433 jobs. The totals, weekly costs and orders were exact. The slowest step was Kit: 2 seconds for 4,364 jobs listed, and 6 for 13,029.
- Double clicks on the buttons that remove, copy, load and choose. Leaving a half-typed name or figure by Duplicate, Save, Print or another room, by mouse, and the first three by touch. Undo and redo of a choice, and declining and undoing "Open".
- Two tabs, with a material changed under an open job's dialog, and Back to a tab's old page. Full storage and a saved plan cut short, which both give a notice.
- Files that were cut short, doubled, empty or deeply nested, or had a byte order mark, repeated keys or choices, huge or negative ids, or markup in a name. Odd spaces in names, and odd ways to type a figure.

### Bugs

**1. Two names that differ only by a no-break space are both accepted, so a card can contradict itself.** Such a space comes with text that's pasted from a web page or a spreadsheet, and from Option-Space on a Mac.

- **Input.** Load the example hotel's suggested kit. In the Marble bathroom, rename Vanity to "Shower joints", with U+00A0 between the words.
- **Right answer.** The name is refused, as it is with one or two plain spaces. README.md says that no two rooms, or two surfaces in a room, have names that differ only in capitals or spacing.
- **What it did.** It took the name. The card has two rows called "Shower joints", sends Rinse Cycle (an acid) to one, and says "Keep Rinse Cycle off Shower joints" of the other, which is marble. Only the material under each name tells them apart.
- Rooms go the same way: renaming Kitchen to "Marble bathroom" with U+00A0 gives two cards with one title. A zero-width space (U+200B) inside "Taps" also gets past the check.

### For the owner to decide

1. **Should "1.000" be refused as a whole number?** Someone who parts thousands with a dot, and types "1.000" or "10.000" for a job's ml, gets 1 or 10 ml with no notice, so that job's need is a thousandth of what she meant. The field does then show 1 or 10. "2.500" is refused, and the shelf takes a decimal comma.
2. **Should a figure that's still being typed be printed?** With the hotel's suggested kit, type 52 in "Weeks" and have the browser print before you leave the field. The sheet says 52 weeks over the order for 4: $159.00, where 52 come to $383.00. The page's own Print button is right. I saw this with headless printing to a PDF. Ctrl+P in a real window may leave the field first, and I couldn't try that.
3. **Should the board say when an edit stops a choice from being used?** Choose Quarry for the mud on a terrazzo floor, with Daybreak on the cart, and make the floor wood. The mud goes to Daybreak, which is safe and as README.md says. But the pin just goes, and only that job's dialog says why.
4. **"Finish my cart" can end dearer than another way to finish,** since it's priced before spares are put back. That's your rule, and this is what it can cost. One vinyl floor has dust, rust and germs, with White Flag and Scale Hammer on the cart. It adds Daybreak and puts back White Flag, at $0.18 a week. Adding Night Watch would end at $0.08. Here "Fewest possible" shows that kit beside it.

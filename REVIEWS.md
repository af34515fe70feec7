# Reviews

## 2027-01-09, at 9629514

One small bug. No harmful assignment, wrong figure or silently lost work was found.

### What I tried

All of it was on the released site, in headless Chromium.

- 300 random buildings with choices, figures, like rooms, carts and ruled-out products, against a separate model that tries every smallest kit. The totals, the board, the top six of the ranking, the "Spare" marks, the three offers and their prices, the cards, their "Keep … off" lines and the order all agreed.
- Every figure at its limit, in 600 and 2,000 rooms, in 40 rooms with up to 14 kinds of dirt on a surface, and in one room with 433 jobs. The totals, weekly costs and orders were exact. The slowest step was Kit: 2 seconds for 4,364 jobs listed, and 6 for 13,029.
- Double clicks on the buttons that remove, copy, load and choose. Leaving a half-typed name or figure by Duplicate, Save, Print or another room, by mouse, and the first three by touch. Undo and redo of a choice, and declining and undoing "Open".
- Two tabs, with a material changed under an open job's dialog, and Back to a tab's old page. Full storage and a saved plan cut short, which both give a notice.
- Files that were cut short, doubled, empty or deeply nested, or had a byte order mark, repeated keys or choices, huge or negative ids, or markup in a name. Odd spaces in names, and odd ways to type a figure.

### Bugs

**1. Two names that differ only by a no-break space are both accepted, so a card can contradict itself.** Such a space comes with text that's pasted from a web page or a spreadsheet, and from Option-Space on a Mac.

- **Input.** Load the example hotel's suggested kit. In the Marble bathroom, rename Vanity to "Shower joints", with U+00A0 between the words.
- **Right answer.** The name is refused, as it is with one or two plain spaces. README.md says that no two rooms, or two surfaces in a room, have names that differ only in capitals or spacing.
- **What it did.** It took the name. The card has two rows called "Shower joints", sends Rinse Cycle (an acid) to one, and says "Keep Rinse Cycle off Shower joints" of the other, which is marble. Only the material under each name tells them apart.
- Rooms go the same way: renaming Kitchen to "Marble bathroom" with U+00A0 gives two cards with one title. A zero-width space (U+200B) inside "Taps" also gets past the check.

### For the owner to decide

1. **Should "1.000" be refused as a whole number?** Someone who parts thousands with a dot, and types "1.000" or "10.000" for a job's ml, gets 1 or 10 ml with no notice, so that job's need is a thousandth of what she meant. The field does then show 1 or 10. "2.500" is refused, and the shelf takes a decimal comma.
2. **Should a figure that's still being typed be printed?** With the hotel's suggested kit, type 52 in "Weeks" and have the browser print before you leave the field. The sheet says 52 weeks over the order for 4: $159.00, where 52 come to $383.00. The page's own Print button is right. I saw this with headless printing to a PDF. Ctrl+P in a real window may leave the field first, and I couldn't try that.
3. **Should the board say when an edit stops a choice from being used?** Choose Quarry for the mud on a terrazzo floor, with Daybreak on the cart, and make the floor wood. The mud goes to Daybreak, which is safe and as README.md says. But the pin just goes, and only that job's dialog says why.
4. **"Finish my cart" can end dearer than another way to finish,** since it's priced before spares are put back. That's your rule, and this is what it can cost. One vinyl floor has dust, rust and germs, with White Flag and Scale Hammer on the cart. It adds Daybreak and puts back White Flag, at $0.18 a week. Adding Night Watch would end at $0.08. Here "Fewest possible" shows that kit beside it.

## 2027-01-09, a second review, at c653049

Four bugs. Three leave something off the printed sheets that's right on screen, and the worst hides a card's warnings. The fourth shows a mark that was never made.

### What I tried

I looked where the first review didn't, on the released site in headless Chromium 156. Printing was to a PDF, with margins of 1 cm. Other fonts, margins or browsers may need other inputs, and I couldn't try a real print dialog.

- About 3,500 prints of the cards on Letter and A4, compared with the page's text and checked for overlap. The 1,416 that had only typical rooms were all right. Orders of 5 to 32 bottles, some also sideways or on A5, and printing in dark mode.
- The Rooms step by keyboard, with keys held down, and text left in "Usual dirt" and "Adjoins". Reordering rooms by mouse and by keyboard, with an undo or a half-typed name in the middle.
- The catalog's sorts, search and filters, ruling out while it's sorted, a product's dialog, and a screen 320 pixels wide.
- Saved plans and files made by three earlier builds, which all opened. An older tab left open couldn't erase a new choice. Killing the browser lost nothing. Odd names for a saved file, and opening one file twice.

### Bugs

**1. In print, the next card can cover a long card's warnings.**

- **Input.** A building has a Lounge, a Classroom, a "Suite" and a Kitchen, in that order. Three are the typical rooms. The Suite has the 13 surfaces of the typical Office, Kitchen and Lobby, in that order, with their dirt and marks, and its second Floor is "Floor 2". Load "Fewest possible", and print the cards on A4.
- **Right answer.** The Suite's card ends as it does on screen, with "Keep Lemon Drop off Floor 2 and Kick plates, and off what adjoins: Front doors", and a like line for Beeline. Lemon Drop is an acid that this card calls for, and Floor 2 is terrazzo.
- **What it did.** On sheet 4, the Kitchen's card is printed over both lines. No trace of them shows, so the Suite seems to have no warnings.
- **A plainer input,** on Letter. "East" has 8 marble vanities with dust, "West" has 10, and "Closet" has a porcelain basin with germs. Pick Daybreak, Long Haul, Skylark, Lemon Drop, Scale Hammer, Rinse Cycle, White Flag, Short Order and Elbow Grease. The Closet's card hides West's warnings for Skylark and Lemon Drop, and the last five of them seem to be the Closet's.
- Cards overlapped in 21 of 394 prints where about one room in four had 12 to 20 surfaces, with the suggested kit. With other carts, "Never mix" lines were overlapped too.

**2. A surface that's typed into "Adjoins" stays there as if it were marked, but isn't, and the card sends an acid beside marble.**

- **Input.** Load the example hotel's suggested kit. In the Marble bathroom, type "Vanity" in the Toilet's "Adjoins", and press Tab. Go to Cards.
- **Right answer.** The mark is made, as it is with Enter, and the Toilet's limescale gets Soft Tide. Or else the page clears the text, or says that it wasn't added. A name or a figure in the same row is kept when you leave its field, so she has reason to think that this was.
- **What it did.** The field goes on reading "Vanity" under "Adjoins", and lacks only a chip's shading and ×. Leaving the step drops it with no notice. The card gives the Toilet's limescale to Rinse Cycle, and leaves the Toilet out of "Keep Rinse Cycle off".
- "Usual dirt" does the same. Type "Mold" for the Vanity and click elsewhere: the word stays, but the job is neither covered nor listed as uncovered.

**3. A room's whole card can be left out of the print.** This is rare: I met it in one random building, and cut that down to the file below.

- **Input.** Open this file, and print the cards on A4.
- **Right answer.** Four cards, as on screen. The Closet's has five "Keep … off" lines.
- **What it did.** It printed East, West, a blank sheet and North. The Closet is nowhere in the PDF.

The file:

    {"cart":["long_haul","odd_job","suds","skylark","scale_hammer","rinse_cycle","soft_tide","blast_furnace","elbow_grease","slow_soak","orange_peel","mirror_finish","spot_check"],
    "site":{"name":"Test","rooms":[
    {"id":1,"name":"East","spots":[{"id":1,"name":"S9x0y","surface":"marble"},{"id":2,"name":"S9x1y","surface":"porcelain"},{"id":3,"name":"S9x2y","surface":"grout"},{"id":4,"name":"S9x3y","surface":"leather"},{"id":5,"name":"S9x4y","surface":"porcelain"},{"id":6,"name":"S9x5y","surface":"tile","dirt":["mud","rust"],"adjoins":[3]},{"id":7,"name":"S9x6y","surface":"terrazzo","dirt":["mud","limescale","mold"]},{"id":8,"name":"S9x7y","surface":"porcelain","adjoins":[7]},{"id":9,"name":"S9x8y","surface":"rubber","dirt":["burnt_food","soap_scum","tarnish"]}]},
    {"id":2,"name":"West","spots":[{"id":1,"name":"S10x0y","surface":"laminate"},{"id":2,"name":"S10x1y","surface":"leather"},{"id":5,"name":"S10x4y","surface":"chrome"}]},
    {"id":3,"name":"Closet","spots":[{"id":1,"name":"S11x0y","surface":"brass"}]},
    {"id":4,"name":"North","spots":[{"id":1,"name":"S12x0y","surface":"rubber","dirt":["fingerprints","limescale"]},{"id":2,"name":"S12x1y","surface":"porcelain","dirt":["drinks","limescale","gum"]},{"id":3,"name":"S12x2y","surface":"upholstery"},{"id":4,"name":"S12x3y","surface":"tile"},{"id":5,"name":"S12x4y","surface":"laminate","dirt":["mud","mold"]},{"id":6,"name":"S12x5y","surface":"vinyl"},{"id":7,"name":"S12x6y","surface":"paint"}]}]}}

**4. The printed order can have no total.**

- **Input.** Give the example hotel the first 27 products in `catalog.stet`, from Daybreak to Heartwood, and print the order on Letter.
- **Right answer.** It ends with "Total: $156.00", as on screen.
- **What it did.** The rows fill two sheets, and the third has only "This order leaves out 4 jobs." The total is on none of them. It also went missing with 29 bottles on A4, and with 19 on Letter turned sideways.

### For the owner to decide

1. **Should one Backspace too many remove a mark?** With the hotel's suggested kit, type "toi" in the Taps' "Adjoins", and press Backspace four times. The Vanity's chip goes, and the Taps' limescale goes from Soft Tide to Rinse Cycle. Ctrl+Z in the field doesn't bring the mark back, though the Undo button does. Holding Backspace down is safe.
2. **Should moving a room change which one is open?** After a reload, and before any room is clicked, move the Marble bathroom down the list. The editor changes to the Lobby, so the next edit or "Remove room" goes to that. Once a room has been clicked, it stays open.

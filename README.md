# Fewest Bottles on the Cart

This web page helps a cleaning supervisor narrow a catalog of 32 products to a small kit for one building. She describes the rooms and picks the bottles, and then prints a card for each room and an order. The products are made up and the chemistry is simplified, so it's no guide to real bottles. The page has no server, and is written in Stet, whose pages are experimental.

    stet run --watch     # serves it at http://127.0.0.1:8080, with Node 22.15 or later
    stet prove           # proves the claims
    stet test --scripts  # runs the tests, some of them in Chromium, and the test prints
    stet release         # writes the site to site/dist, which works from any folder

## An example

1. Run `stet run --watch`, and open http://127.0.0.1:8080. A first visit shows an example hotel on the **Rooms** step, and says "This building needs 6." Each room lists its surfaces, their usual dirt and what they adjoin. In the Marble bathroom, the chrome Taps have limescale and adjoin the marble Vanity.
2. Go to **Kit**, where you could pick bottles one at a time from a ranked list. Instead, press "Suggest a kit". It offers Rinse Cycle, Soft Tide, Quarry, Night Watch, Slow Soak and Deep Pile, at $5.62 a week. Press "Load this kit", and the page says "6 bottles, 27 of 28 jobs covered".
3. Go to **Cards**. The Marble bathroom's card gives the Toilet's limescale to Rinse Cycle. That's an acid, and would etch the marble, so the Taps' limescale gets Soft Tide. The card ends with "Keep Rinse Cycle off Vanity, and off what adjoins: Taps and Mirror." The one uncovered job is "Lobby: Tarnish on Kick plates", which nothing on offer can do safely.
4. Go to **Order**. Four weeks take one bottle of each product, for $159.00. Type 1 for Quarry under "On the shelf" and press Enter, and the total falls to $144.00. This step and Cards each have a Print button.

For a building of your own, press "Start my own building" on the Rooms step. On the Kit step, point at a product to see what it would cover, or open a job to choose its bottle and see why others are barred from it. The **Catalog** filters products by what they clean and what they're safe beside. Untick one there to rule it out.

## The rules

A *job* is one kind of dirt on one surface. A product is *safe* for a job if it harms neither that surface nor one that adjoins it. A *reaction* is the other danger: two bottles that must never be mixed. A kit is *complete* if it covers every job that any product on offer can do safely.

### What must always hold

- **A product is never assigned to a job where it would harm that surface, or one marked as adjoining,** even if it's your choice.
- **Every job is either covered or listed as uncovered.** A job that nothing on offer can do safely stays on that list, and the rest are still solved.
- **A suggested kit is complete, and has no bottle that could be removed without losing a job.**
- **A choice never changes another job's bottle, or which jobs are covered.**
- **The weekly cost and the order count just the bottles that the cards show.**
- **No two rooms, or two surfaces in a room, have names that read alike,** since a card knows them by name.
- **Nothing that you type in "Adjoins" or "Usual dirt" is dropped without your being told.**
- **Every line of the cards and the order that's on screen can be read in print,** once and under its own room or heading, on Letter or A4, upright or sideways.

### Rooms and surfaces

- Adjoining goes both ways, and isn't passed along: taps that adjoin a vanity don't thereby adjoin its mirror. A surface with no dirt still protects its neighbors.
- Surfaces in two rooms can't adjoin, as floors do at a doorway. To protect one, add it to the other room too, with no dirt, and mark what it adjoins there.
- A room stands for 1 to 999 like rooms, and gives the same totals, ranking, weekly cost and order as that many copies. It has one card, and each uncovered job one line, marked as in "× 40".
- A room's copy keeps its marks, figures, count and choices. Removing a dirt forgets its figures and its choice.
- Changing the rooms never changes the cart, but its jobs are assigned again at once.

### Names

- Names read alike if they differ only in capitals, spaces or invisible characters. Every kind of space counts as a space, and an invisible character as nothing, but "Showerjoints" isn't "Shower joints". Letters of different alphabets stay different, so "Taps" with a Cyrillic "а" is accepted beside "Taps".
- A name field takes 60 characters. A name that's taken is refused, and one that's left blank comes back. A name is blank if it has only spaces or invisible characters.
- A copy, or a new room or surface, counts on if its name is taken. If that ends in a word of one to nine digits, it takes the next higher number that's free, padded to the same width, so "Suite 009" gives "Suite 010". Any other is numbered from 2, as in "Office 2" and "Wing 1234567890 2".
- In a file or a saved plan, a repeat is numbered in parentheses, as in "Floor (2)". A blank name there becomes "New building", "New room", or what a new surface of that material is called. If that's taken, the one that was blank is numbered, as in "Vanity (2)".

### Typing in "Adjoins" and "Usual dirt"

- When you leave the field, the whole name of something in its list is added, capitals and spacing aside. Text that's blank, or names what's already there, is just cleared. Any other is cleared with a notice that quotes it. Picking from the list adds only what you pick.
- Looking at another window or tab isn't leaving the field, so the text waits. Back and a reload ask first. If you agree to go Back, or the field goes while you're away, the text isn't added, and the notice stays until you dismiss it.
- A name that's added as you click elsewhere can move the rows below it, and then that click may need repeating.

### Figures

- Each job takes 1 to 10,000 ml of mix, 1 to 21 times a week. The starting guesses are 1,000 ml for mud and 50 for the rest, and 5 times for dust, fingerprints, mud, grease and germs and once for the rest.
- An order is for 1 to 52 weeks. The shelf has 0 to 999.9 bottles of a product, in tenths, and is remembered while that's off the cart or ruled out.
- A whole figure is only digits, with or without commas between its thousands, so "1e2", "+5" and "1.000" are refused. It may begin with zeros unless it has a comma, so "0,500" is refused too. The shelf takes a decimal point or comma, but no letters.
- A bad figure is refused, with a notice that gives the range.
- A figure counts only once it's entered, by Enter or by leaving its field. If you print from the browser before then, the sheet can show the new figure over the old order. The page's own Print button enters it first.

### Picking and choosing bottles

- Products are ranked by the uncovered jobs that they could do, and then by cost once diluted. A product has one dilution. You can pick any bottle on offer, and reactions play no part in the ranking or in which bottle a job gets.
- A job gets your choice of bottle whenever that's on the cart and can do the job safely, and otherwise the cheapest there that can.
- "Use here" in a job's dialog makes the choice, for all its like rooms, and "Use the cheapest" forgets it. Both close the dialog. "Pick" there only puts a bottle on the cart, and isn't a choice. The dialog marks "Your choice", and the board marks the jobs that are using one.
- A choice stays as you edit the room or change the cart, until you choose again or forget it. If a new material or neighbor leaves the bottle harmful to its job, or not made for it, the dialog says what's wrong, and the choice waits until it can do the job again.
- The cards, each bottle's count of jobs, the weekly costs and the order follow your choices. The ranking and the "Spare" marks ignore them, and a suggestion heeds them only in what a kit costs.

### Suggested kits

- Suggestions avoid reactions, but never at the price of a job. One reaction counts the same as several.
- "Fewest possible" is as small as can be. Among the smallest kits, one with no reaction wins, and then the cheaper.
- If every smallest kit has a reaction, "Nothing that reacts" is offered too. It's the smallest complete kit with none, and then the cheapest. If there's no such kit, the dialog says so.
- "Finish my cart" adds as few bottles as can be. Among those ways, one whose added bottles react neither with each other nor with anything now on the cart wins, and then the cheaper. Spare picks are then put back: if either of two could go, it's the one that's dearer by the liter, even if keeping it would cost less a week. If it has the same bottles as another offer, only that one is shown, with your picks in their places.
- The cheaper kit has the lower weekly cost, unrounded. On a tie, it's the one whose costs per diluted liter add up to less. The shelf and the weeks play no part. "Finish my cart" compares your whole cart plus the added bottles, before spares are put back, so another way may cost less in the end.
- Each offer shows the weekly cost of the bottles that it ends with, once they're loaded, and names its reactions. The Kit step names the cart's.
- If your cart is complete and has no reaction, while every smaller complete kit has one, the Kit step says so, and not that fewer would do. Otherwise its "6 bottles would do" counts "Fewest possible", even if that has a reaction. So does the first screen's "This building needs 6."

### Costs and the order

- Jobs on one surface that get the same bottle are done together, so only the largest weekly mix among them counts. An uncovered job uses nothing.
- The weekly cost is each bottle's mix at the cost per liter that the page shows, and is given to the nearest cent, halves up.
- The order is the fewest whole bottles that, with the shelf, meet the exact need. It has a row for each bottle, in the cart's order, with the need rounded up to a ml.

### Cards and printing

- "Keep … off" names the surfaces that a bottle would harm, and then the others that adjoin any of those, each once and in the room's order, with dirt or without.
- Short cards share a sheet. A long one runs over several, with its room's name only on the first. The order has its column headings on each sheet that has rows.

### Saving

- The browser keeps one building, with its cart, its figures, your choices and what's ruled out. They're saved and undone together, and undo lasts until a reload, or a change in another tab.
- "New" and "Open" replace them all, and ask first if you've changed any of them. A figure that's changed back to its starting value doesn't count.
- Older plans and files open with the starting figures, and no choices.
- A file is refused whole if it has a bad figure or a field that the page doesn't know, or fails one of the checks under "What's checked as it runs". A saved plan that fails those gives way to the example, with a notice that offers it as a download until the next change.

## What's proved

These hold for every building and every cart, in the functions that the page draws from.

- **The first five rules that must always hold** are proved (`cards`, `jobs`, `building`, `offers`, `suggest`, `usage`, `order`).
- **Cards.** Each job is in just one row of its card, with the bottle that the rules give it, and has none only if nothing on the cart can do it safely. "Keep … off" names just the right surfaces, and no row sends the bottle to one of them. The list of reactions is right, and the reason for barring a product from a job is a true one (`cards`, `jobs`, `mixing`).
- **Suggestions.** Each offer is the best by its rule for size, reactions and cost, and "Nothing that reacts" is offered just when it should be. When every offer has a reaction, so does every complete kit, and the check behind "Any smaller kit that covers as much has bottles that react" is right. The search always ends with an answer, unless it runs out of stack or memory (`offers`, `suggest`, `cheapest`, `search`).
- **Picking.** The ranking has each product that's on offer and not on the cart once, in the right group and with the right counts, and those that would help are in order. The "needed for" counts, the "Spare" marks and the catalog's two filters are right (`ranking`, `jobs`, `catalog`).
- **Costs.** The weekly cost and the order follow their rules, with the right prices and total, and the order of the cart doesn't affect the cost. You never run short, and would with one bottle fewer of anything that's ordered. A liter's cost is right to a tenth of a cent (`usage`, `pricing`, `order`, `catalog`).
- **Like rooms.** A room that stands for forty has the same jobs, mix and weekly cost as forty copies of it (`like_rooms`).
- **Editing.** Adding or removing a surface or a room, or changing what a surface adjoins, leaves the other surfaces and the marks between them alone. A room's copy has all that it should, and a new surface has no marks. Setting a figure or a choice changes no other. Dirt that stays keeps both, and dirt that's added starts afresh (`building`, `plan`).
- **The cart.** No bottle is on it twice, or while it's ruled out. Picking, putting back or ruling out one leaves the rest in order. No change to the cart, or to what's ruled out, changes the rooms, a choice, the shelf or the weeks (`plan`).
- **Names.** Adding, renaming and loading never give two rooms, or two surfaces in a room, the same name, and a plan that's loaded has no blank name. A rename is refused just when another has that name, and changes nothing else (`names`, `building_names`, `building`, `plan`).

The proofs take the tables as given. "Harm" means what the `damage` table in `chemistry.stet` says of a product's ingredients. It's proved to agree, on what's safe, with a second table that lists that by surface, so a slip in one is caught. But the second was copied out from the first, and neither is checked against real chemistry. Tests pin each product's ingredients, which of those react, and each surface's family. Prices, doses and what a product cleans are simply made up.

No proof says how quickly the search ends, and the other proofs are about calls that return.

## What's checked as it runs

Rooms and surfaces have distinct ids, and every mark leads to another surface in its room. That's checked whenever a plan is loaded or its rooms are changed, and the check is proved to mean just that. A plan that's loaded is also checked against the cart's rules and each figure's range, and may have no figures or choices for dirt that isn't there.

## What's only tested

- **All that the page draws, and all that its controls do,** such as changing a material, and whether it gives a rule the right cart and rooms. `screens.tests` reads the steps back for up to 24 random buildings, makes random edits and choices, and compares the results with a plain model in `model.tests`. Other tests use small buildings that were worked out by hand, and one follows the example above.
- **The job totals,** such as "27 of 28 jobs covered" and the count for a room or for a bottle on the cart, and counting each like room in them.
- **Which names read alike or are blank,** how they're numbered or filled in, and that the page checks every one. `names.tests` tries every character that Unicode lists as a space or as invisible.
- **What becomes of typed text,** how a figure is read or refused, and the starting figures.
- **Which spare pick is put back,** the order of a suggested kit, and that "Finish my cart" is left out when another offer has its bottles. `offers.tests` compares the offers with the model for 600 random buildings.
- **Printing.** The scripts in site/test print 8 random buildings and the hotel's order of every size to PDFs, on all four papers with margins of 1 cm, and compare the sheets with the screen. Only Chromium has been tried, and no real printer.
- **Saving,** undo, files, that a choice outlasts a change of material, the questions before work is replaced or a typed name is left, two tabs at once, and fitting a phone.

Three things were only tried by hand, in Chromium. The print was right for 150 random buildings. Killing the browser lost no changes. With 600 rooms and about 3,500 jobs listed, each step opened in under a second, and the cards took 16 seconds to print. The hardest building that was found took up to 1.8 seconds on the Kit step.

## The code

The page is in site/src, with each file's tests beside it and their shared helpers in `helpers.tests`. The code calls a room's surface a *spot*, and keeps *surface* for its material.

- The rules have no vars or views. They're in `surfaces`, `chemistry`, `catalog`, `names`, `figures`, `building` and its part `building_names`, `jobs`, `ranking`, `mixing`, `usage`, `pricing`, `search`, `cheapest`, `suggest`, `offers`, `cards`, `plan` and `order`. `like_rooms` is only a proof.
- `store` has the state, `app` has the frame, and each `*_screen` is one step.
- The test prints in site/test are Node scripts, because a page test can't split a page into sheets. `examples.tests` checks their copy of the page's products and rooms.
- A spec function, the `withstands` table or `model.tests` may look like a copy of the code that it checks. Keep those apart, or one slip would change both.

The page uses Stet's look, data table, sortable list, undo, uploads, icons, dialogs, menus, toasts, tooltips, shortcuts and MultiSelect. It leaves out three parts. The steps are links and not `widgets/tabs`, so that Back works. The columns aren't `extra/panes`, since they stack on a phone and have nothing to resize. The job board and the cards aren't data tables, since each row is a surface with a varying number of jobs, and there's nothing to sort.

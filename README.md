# Fewest Bottles on the Cart

A web page, with no server, that narrows a catalog of 32 cleaning products to a small kit for one building. The products are made up and the chemistry is simplified, so it's no guide to real bottles. It's written in Stet, whose pages are experimental.

1. **Rooms.** List each room's surfaces, their usual dirt, and what adjoins what. A *job* is one kind of dirt on one surface. Say how many rooms are like this one, and how much mix each job takes. The first visit has an example hotel.
2. **Kit.** Pick a bottle, and the rest are ranked by the jobs still uncovered, and then by cost once diluted. Point at a product to see what it would cover, or open a job to choose its bottle and see why others are barred from it. "Suggest a kit" finds the smallest one, or finishes yours, and avoids bottles that react where it can.
3. **Cards.** Print the kit, the uncovered jobs, and a card for each room that says what to use where and what to keep away.
4. **Order.** Print how many bottles to buy for some weeks, given what's on the shelf.

The **Catalog** filters products by what they clean and what they're safe beside. Untick one that you can't get.

    stet run --watch     # serves it at http://127.0.0.1:8080, with Node 22.15 or later
    stet prove           # proves the claims
    stet test --scripts  # runs the tests, some of them in Chromium, and the test prints
    stet release         # writes the site to site/dist, which works from any folder

## The owner's rules

- **Suggestions avoid bottles that react,** but never at the price of a job. One pair counts the same as several. You can still pick any bottle, and pairs play no part in the ranking or in which bottle a job gets.
  - "Fewest possible" is as small as can be. Among the smallest kits, one with no reacting pair wins, and then the cheaper.
  - If every smallest kit has a pair, "Nothing that reacts" is offered too: the smallest kit with none that covers as much, and then the cheapest. If there's no such kit, the dialog says so.
  - "Finish my cart" adds as few bottles as can be. Among those ways, one whose added bottles react neither with each other nor with anything now on the cart wins, and then the cheaper. Spare picks are then put back: if either of two could go, it's the one that's dearer by the liter, even if keeping it would cost less a week. If it has the same bottles as another offer, only that one is shown, with your picks in their places.
  - The cheaper kit is the one with the lower weekly cost, unrounded. On a tie, it's the one whose costs per diluted liter add up to less. "Finish my cart" compares your whole cart plus the added bottles, before spares are put back. The shelf and the weeks play no part. The weekly cost that an offer shows is that of the bottles that it ends with, once they're loaded.
  - Each offer names its reacting pairs, and the Kit step names the cart's. If your cart is complete and has none, while every smaller kit has one, the Kit step says that, and not that fewer would do.
- **"Keep … off" names the neighbors.** After the surfaces that a bottle would harm come the others that adjoin any of those, each once and in the room's order, with dirt or without.
- **Surfaces in two rooms can't adjoin,** as floors do at a doorway. To protect one, add it to the other room too, with no dirt, and mark what it adjoins there.
- **What's ruled out belongs to one building.** "New" clears it, after asking.
- **A copy of a room counts on from its number.** If the name ends in a word of one to nine digits, the copy takes the next higher number that's free, padded to the same width, so "Suite 009" gives "Suite 010". Any other is numbered from 2, as in "Office 2" and "Wing 1234567890 2".
- **No two rooms, or two surfaces in a room, have names that differ only in capitals, spaces or invisible characters,** since a card knows them by name. Every kind of space counts as a space, and an invisible character as nothing, but "Showerjoints" isn't "Shower joints". A new one is numbered, a name that's taken is refused, and a repeat in a file or a saved plan becomes "Floor (2)". Letters of different alphabets stay different even if they look alike, so "Taps" with a Cyrillic "а" is accepted beside "Taps".
- **Nothing that you type in "Adjoins" or "Usual dirt" is dropped without your being told.** When you leave the field, the whole name of something in its list is added, capitals and spacing aside. Text that's blank, or names what's already there, is just cleared. Any other is cleared with a notice that quotes it. Picking from the list adds only what you pick, and Back and a reload ask first.
- **Every line of the cards and the order that's on screen can be read in print,** once and under its own room or heading, on Letter or A4, upright or sideways. Short cards share a sheet, and a long one runs over several.
- **A room stands for 1 to 999 like rooms.** Its jobs count that many times wherever jobs are counted or ranked, so it gives the same totals, ranking, weekly cost and order as that many copies. It has one card, and each uncovered job one line, marked "× 40".
- **Each job takes 1 to 10,000 ml of mix, 1 to 21 times a week.** The starting guesses are 1,000 ml for mud and 50 for the rest, and 5 times for dust, fingerprints, mud, grease and germs and once for the rest. Removing a dirt forgets its figures. A room's copy keeps them, and its count.
- **Jobs on one surface that get the same bottle are done together,** so only the largest weekly mix among them counts. An uncovered job uses nothing. The weekly cost is each bottle's mix at the cost per liter that the page shows, and is given to the nearest cent, halves up.
- **The order is the fewest whole bottles that, with the shelf, meet the exact need** for 1 to 52 weeks. The shelf has 0 to 999.9 bottles of a product, in tenths, and is remembered while that's off the cart or ruled out.
- **A whole figure is only digits,** with or without commas between its thousands, so "1e2", "+5" and "1.000" are refused. The shelf takes decimals, but no letters.
- **A figure counts only once it's entered,** by Enter or by leaving its field. If you print from the browser before then, the sheet can show the new figure over the old order. The page's own Print button enters it first.
- **A bad figure is refused,** with a notice that gives the range, and a file that has one is refused whole. The figures are saved, undone and replaced with the building. Older plans and files open with the starting values.
- **A job gets your choice of bottle whenever that's on the cart and can do the job safely,** and otherwise the cheapest that can. "Use here" in a job's dialog makes the choice, for all its like rooms, and "Use the cheapest" forgets it. The dialog marks "Your choice", and the board marks the jobs that are using one.
  - A choice never changes another job's bottle, or which jobs are covered.
  - The cards, each bottle's count of jobs, the weekly costs and the order follow your choices, so the weekly cost and the order count just the bottles that the cards show. The ranking and the "Spare" marks ignore them, and a suggestion heeds them only in what a kit costs.
  - A choice stays as you edit the room or change the cart, until you choose again, use the cheapest, or remove that dirt. A room's copy keeps its choices. They're saved, undone and replaced with the building, and count as your work. Older plans and files have none.

## What's proved

These hold for every building and every cart, in the functions that the page draws from. A kit is *complete* if it covers every job that any product on offer can do safely. A *pair* is two bottles that react.

### Jobs and cards

- **A product is never assigned to a job where it would harm that surface, or one marked as adjoining,** even if it's your choice (`cards.stet`).
- **Every job is either covered or listed as uncovered** (`cards.stet`, `jobs.stet`). It's in just one row of its room's card, and has no bottle only if nothing on the cart can do it safely.
- A job gets your choice if that's on the cart and can do it safely. Otherwise it gets the cheapest bottle there that can, by cost once diluted (`cards.stet`, `jobs.stet`).
- **A choice never changes another job's bottle, or which jobs are covered** (`cards.stet`, `building.stet`).
- **A card says to keep a bottle off just the surfaces that it would harm, and those that adjoin them** (`cards.stet`). It names each neighbor once, in the room's order. It never sends the bottle to one of those surfaces, though a reader can only tell that if their names differ.
- A kit's list of bottles never to mix has just the pairs whose ingredients react (`mixing.stet`).
- The reason given for barring a product from a job is a true one (`jobs.stet`).

### Picking bottles, and suggested kits

- **Every suggested kit is complete, and has no bottle that could be removed without losing a job** (`offers.stet`, `suggest.stet`). The "needed for" counts and the "Spare" marks are right (`jobs.stet`).
- **No complete kit is smaller than "Fewest possible".** If a complete kit of that size has no pair, it has none either, and is the cheapest such kit by the week. Otherwise it's the cheapest complete kit of that size (`offers.stet`, `suggest.stet`, `cheapest.stet`, `search.stet`).
- **If some complete kit has no pair, one of the offers has none** (`offers.stet`). So when every offer has a pair, "Every kit that covers as much has bottles that react" is true.
- "Nothing that reacts" is offered just when "Fewest possible" has a pair and some complete kit has none. It's the smallest of those, and then the cheapest (`offers.stet`, `suggest.stet`).
- "Finish my cart" adds as few bottles as can be. Of the ways to do that, it takes one that adds no pair if there is one, and then the cheapest (`suggest.stet`). They're priced before spare picks are put back, so another way may cost less in the end.
- The check behind "Any smaller kit that covers as much has bottles that react" is right: it passes a complete cart just when that has no pair, and every smaller complete kit has one (`suggest.stet`).
- The search for a kit always ends with an answer, unless it runs out of stack or memory (`suggest.stet`).
- The ranking has each product that's on offer and not on the cart once, in the right group and with the right counts. Those that would help are in order of most uncovered jobs, and then lowest cost once diluted (`ranking.stet`).
- The catalog's two filters let just the right products through (`catalog.stet`).

### Costs and the order

- **The order and the shelf together never fall short of what the cards call for, and would with one bottle fewer of anything that's ordered** (`order.stet`, `usage.stet`, `cards.stet`). The order has a row for each bottle, in the cart's order, with the need rounded up to a ml, and the right price and total.
- **The weekly cost and the order count just the bottles that the cards show** (`usage.stet`, `cards.stet`, `order.stet`). Where a card gives one bottle several jobs on a surface, only the largest counts.
- The weekly cost is right to the nearest cent, halves up, whatever the order of the cart (`usage.stet`). It uses each bottle's cost per diluted liter, which is right to a tenth of a cent (`catalog.stet`).
- **A room that stands for forty has the same jobs as forty copies of it, takes as much of each bottle's mix, and costs as much a week** (`like_rooms.stet`, `jobs.stet`).

### Editing

- Adding or removing a surface or a room, or changing what a surface adjoins, leaves the other surfaces alone, and the marks between them. A copy of a room has all of its marks, figures and choices, and a new surface has no marks (`building.stet`).
- Setting one job's figures or its choice, or one product's shelf, changes no other. Dirt that stays keeps its figures and its choice. Dirt that's added, or added again, has its starting figures and no choice (`building.stet`, `plan.stet`).
- No bottle is on the cart twice, or while it's ruled out. Picking, putting back or ruling out one bottle leaves the rest in order. No change to the cart, or to what's ruled out, changes the rooms, a choice, the shelf or the weeks (`plan.stet`).
- No two rooms, or two surfaces in a room, get the same name by adding, renaming or loading, and a plan that's loaded has no blank name. A rename is refused just when another has that name, and changes nothing else (`names.stet`, `building.stet`, `plan.stet`).

### Where the proofs stop

- **At the tables.** "Harm" means what the `damage` table in `chemistry.stet` says of the ingredients on a product's label. It's proved to agree, on what's safe, with a second table that lists that by surface, so a slip in one is caught. The second was copied out from the first, and neither is checked against real chemistry. Tests pin each label's ingredients, which of those react, and each surface's family. Prices, doses, and what a product cleans are taken as given.
- **At the screen.** Nothing proves what the page draws, or that it gives a rule the right cart and rooms.
- **At the job totals.** Adding up "27 of 28 jobs covered", the uncovered total, and the number of jobs for a room or for a bottle on the cart is only tested. So is counting each like room in them.
- **At names.** Which names count as the same, and which as blank, is only tested. `names.tests` tries every character that Unicode lists as a space or as invisible. The page's handling of names is only tested too: that it checks every name, refuses a blank one, and what it calls a blank one in a file.
- **At time.** Nothing says how quickly the search ends. The other proofs are about calls that return.

## What's checked as it runs

Rooms and surfaces have distinct ids, and every mark leads to another surface in its room. That's checked whenever a plan is loaded or its rooms are changed, and the check is proved to mean just that. A plan that's loaded is also checked against the cart's rules and each figure's range, and may have no figures or choices for dirt that isn't there. A file that fails, or has a field that the page doesn't know, is refused whole, and a saved plan that fails gives way to the example, with a notice that offers it as a download until the next change.

## What's only tested

- All that the page draws. `screens.tests` reads back the cards, the warnings, the uncovered list, the board, the ranking, the suggestions, the weekly costs, the order and a job's dialog for up to 24 random buildings with random choices, and compares them with a plain model in `model.tests`. Other page tests use a small building that was worked out by hand, and check the prices too.
- All that its controls do, which includes changing a material or the dirt. One test makes random edits on the page, and compares the marks and the cards with the model, and another makes random choices.
- That a choice outlasts a change of material, and where it's marked. `job_dialog.tests` follows choices through edits, undo, files and two tabs.
- Which pick goes when either of two would do, the order of a suggested kit, and that "Finish my cart" is left out when another offer has its bottles. `offers.tests` compares the offers with the model for 600 random buildings, and tries all 255 mixes of the typical rooms.
- What becomes of text that's left in "Adjoins" or "Usual dirt". `spot_editor.tests` leaves each field in nine ways, and has another tab remove one.
- Printing. The scripts in site/test print to PDFs in Chromium, with margins of 1 cm, and compare the sheets with the screen line by line. A letter that's cut off, covered or overprinted counts as missing. They try 8 random buildings and the hotel's order of every size, on Letter and A4, upright and sideways. No other browser, and no real printer, has been tried.
- The number that a copy of a room gets, the starting figures, and how a typed figure is read or refused.
- Saving, undo, files, asking before your work is replaced or a name that's being typed is left, two tabs at once, and fitting a phone.

These were only tried by hand, in Chromium:

- The same check of the print for 150 random buildings, for one of 60 rooms, and for single lines that are taller than a sheet. The cards of 600 rooms took 16 seconds to print.
- Killing the browser, which lost no changes. A test only checks where they're saved.
- Speed. With 600 rooms of 999 each, and about 3,500 jobs listed, the Kit step opened in 0.9 seconds, and the other steps, the suggestions and "Use here" took under half of one, with no choices or with one for every job. The hardest building that a search for slow cases found has 4,800 jobs and some 40,000 smallest kits. It took about as long with no choices. With one for every job, the Kit step took up to 1.8 seconds, and the suggestions and "Use here" up to 1.

## Where the brief was silent

- Adjoining goes both ways, stays within a room, and isn't passed along: taps that adjoin a vanity don't thereby adjoin its mirror. A surface with no dirt still protects its neighbors.
- A product has one dilution.
- A new material or neighbor may leave a chosen bottle harmful to its job, or not made for it. The choice is kept and the job's dialog says what's wrong, but the job gets the cheapest safe bottle, or is uncovered, until the choice can do it again.
- "Use the cheapest" closes the dialog, as "Use here" does. "Pick" in that dialog only puts a bottle on the cart, and isn't a choice.
- A whole figure may begin with zeros, unless it has a comma, so "0,500" is refused. The shelf may be typed with a decimal comma. A figure that's changed back to its starting value no longer counts as your work.
- A job that nothing on offer can do safely stays on the uncovered list, and the rest are still solved.
- If your cart is complete and has a pair, or a smaller kit with no pair would do, the Kit step's "6 bottles would do" counts "Fewest possible", even if that has a pair. So does the first screen's "This building needs 6."
- Looking at another window or tab isn't leaving "Adjoins" or "Usual dirt", so the text waits for you. If the field goes meanwhile, or you agree to go Back, the text isn't added, and the notice stays until you dismiss it.
- A name that's added as you click elsewhere can move the rows below it, and then that click may need repeating.
- A card that runs over several sheets has its room's name only on the first. The order has its column headings on each sheet that has rows.
- A name in a file or a saved plan that has nothing to see, only spaces or invisible characters, becomes "New building", "New room", or what a new surface of that material is called. If that's taken, the one that was blank is numbered, as in "Vanity (2)". A name that's left blank on the page comes back.
- Changing the rooms never changes the cart, but its jobs are assigned again at once.
- The browser keeps one building, with its cart, its figures, its choices and what's ruled out. "New" and "Open" replace them all, and ask first if you've changed any of them. Undo lasts until a reload, or a change in another tab.

## The code

It's all in site/src, apart from the test prints in site/test, which are Node scripts because a page test can't split a page into sheets. The rules have no vars or views: `surfaces`, `chemistry`, `catalog`, `names`, `figures`, `building`, `jobs`, `ranking`, `mixing`, `usage`, `search`, `cheapest`, `suggest`, `offers`, `cards`, `plan` and `order`. `like_rooms` is only a proof. `store` has the state, `app` has the frame, and each `*_screen` is one step.

The page uses Stet's look, data table, sortable list, undo, uploads, icons, dialogs, menus, toasts, tooltips, shortcuts and MultiSelect. It leaves out three parts. The steps are links and not `widgets/tabs`, so that Back works. The columns aren't `extra/panes`, since they stack on a phone and have nothing to resize. The job board and the cards aren't data tables, since each row is a surface with a varying number of jobs, and there's nothing to sort.

# Fewest Bottles on the Cart

A web page, with no server, that narrows a catalog of 32 cleaning products to a small kit for one building. The products are made up and the chemistry is simplified, so it's no guide to real bottles. It's written in Stet, whose pages are experimental.

1. **Rooms.** List each room's surfaces, their usual dirt, and what adjoins what. A *job* is one kind of dirt on one surface. The first visit has an example hotel.
2. **Kit.** Pick a bottle, and the rest are ranked by the jobs still uncovered, and then by cost once diluted. Point at a product to see what it would cover, or choose a job to see why others are barred from it. "Suggest a kit" finds the smallest one, or finishes yours.
3. **Cards.** Print the kit, the uncovered jobs, and a card for each room that says what to use where and what to keep away.

The **Catalog** filters products by what they clean and what they're safe beside. Untick one that you can't get.

    stet run --watch    # serves it at http://127.0.0.1:8080, with Node 22.15 or later
    stet prove          # proves the claims
    stet test           # runs the tests, some of them in Chromium
    stet release        # writes the site to site/dist, which works from any folder

## What's proved

These hold for every building and every cart, in the functions that the page draws from.

- **A product is never assigned to a job where it would harm that surface, or one marked as adjoining** (`cards.stet`). "Harm" means what the table in `chemistry.stet` says of the ingredients on the product's label. Those two tables are taken as given.
- **Every job is either covered or uncovered** (`cards.stet`, `jobs.stet`). Each kind of dirt on each surface is on its room's card, and it has no bottle only if nothing on the cart can do it safely.
- **A suggested kit has no bottle that could be removed without losing a job** (`suggest.stet`). It also covers every job that any product on offer could.
- **No smaller kit covers as much as the one called "Fewest possible"** (`suggest.stet`, `search.stet`). "Finish my cart" may be larger, since it builds on your picks.
- A job gets the cheapest safe bottle on the cart, by cost once diluted (`jobs.stet`). That cost is right to the nearest tenth of a cent a liter (`catalog.stet`).
- The ranking has just the products on offer that could do an uncovered job, with the right counts, in the order above (`ranking.stet`).
- No bottle is on the cart twice, or while it's ruled out (`plan.stet`).

The proofs are about calls that return. None says that the search ends, or how quickly.

## What's only tested

- All that the page draws and all that its controls do. Page tests read back the ranking, the counts, the board, the prices and the cards, and compare them with a small building that was worked out by hand.
- That the cheapest of the smallest kits is the one suggested. The search is also compared with trying every kit of eight products.
- The "Spare" marks, the "needed for" counts, and the warnings about what to keep off a surface and what never to mix.
- Saving, undo, files, two tabs at once, and fitting a phone. That rooms and surfaces have distinct ids is checked as a plan is loaded or changed.

Printing was only looked at, in Chromium's print layout. With 60 rooms and about 1,900 jobs, a click took up to a second when timed by hand.

## Where the brief was silent

- Adjoining goes both ways, stays within a room, and isn't passed along: taps that adjoin a vanity don't thereby adjoin its mirror. A surface with no dirt still protects its neighbors.
- A product has one dilution. Of two kits of the same size, the cheaper is the one whose costs per diluted liter add up to less, whatever its bottles cost to buy.
- A job that nothing on offer can do safely stays on the uncovered list, and the rest are still solved.
- A kit may have two products that react, such as bleach and an acid. The cards warn of each such pair.
- Changing the rooms never changes the cart, but its jobs are assigned again at once.
- The browser keeps one building, with its cart and what's ruled out. "New" and "Open" replace all three, and ask first if the rooms are your own. Undo lasts until a reload, or a change in another tab.

## The code

It's all in site/src. The rules have no vars or views: `surfaces`, `chemistry`, `catalog`, `building`, `jobs`, `ranking`, `search`, `suggest`, `cards` and `plan`. `store` has the state, `app` has the frame, and each `*_screen` is one step.

The page uses Stet's look, data table, sortable list, undo, uploads, icons, dialogs, menus, toasts, tooltips, shortcuts and MultiSelect. It leaves out three parts. The steps are links and not `widgets/tabs`, so that Back works. The columns aren't `extra/panes`, since they stack on a phone and have nothing to resize. The job board and the cards aren't data tables, since each row is a surface with a varying number of jobs, and there's nothing to sort.

# How Many Piles

A sorting guide for a waste pickers' cooperative. Members list the items that they find, those who deal with buyers record each buyer's grade for them, and the coordinator ticks this month's buyers. The app works out the fewest piles that suit all of those buyers. A sorter looks up an item to see its pile, and which buyer is the reason that it's kept from each of the others.

It's made for phones, in Brazilian Portuguese and English, with a picture of each item and signs to print. Nobody needs an email address. NOTES.md has the rules, and the questions that the brief left open.

## Starting it

    ADMIN_EMAIL=cida ADMIN_PASSWORD=a-long-password stet run --watch    # http://127.0.0.1:8081

That adds the first coordinator. ADMIN_EMAIL is their username, and needn't be an address. Sign in, press "Load an example" to look around, and invite the others from People, in the menu under your name. With no settings the server starts too, but nobody can sign in.

    stet prove              # proves the claims
    stet test --scripts     # runs the tests, which need Node 22.15, Chromium and Python 3

Start reading at src/sorting.stet, which makes the piles. src/state.stet has the data and its rules, and src/access.stet says who may do what. The screens are in site/src/, and their Portuguese is in site/catalogs/.

## What's proved, and what's only tested

**Proved about the piles,** for any saved grades and any list of buyers (src/sorting.stet):
- An item is in a pile exactly when there's at least one buyer, and all of them have answered for it. Two such items share a pile exactly when every buyer grades them alike.
- No pile mixes things that one of the buyers grades differently, and no other way of sorting that suits them all can put together what these piles keep apart.
- The buyers who are named as the reason for a separation are just those who grade the two items differently, and there's always at least one.
- The list to ask a buyer about has just the items that they haven't graded.

Passing this month's buyers to that code, and getting its answers onto the screens, are only tested.

**Proved for every mutation,** including any that's added later (src/state.stet):
- Only a coordinator changes the chosen buyers.
- A sorter can't change a buyer, a buyer's grades, or the grade that an item is in.
- A sorter can only edit or remove an item that they added, and only until it's graded.

That the right people can do those things is only tested. It's also proved that the one function which opens a buyer's saved phone number and notes gives nothing to a sorter's role. That no reply gives them away is tested.

**Checked on every change,** but not proved: every chosen buyer exists, and every recorded grade is one of that buyer's own, for an item that exists.

**Only tested:** that piles keep their numbers, that an out-of-date screen can't overwrite a grade or the choice of buyers, people acting at once, lost replies, crashes, signing in, and all that the page shows. test/large_guide.py runs the built server with 500 items and 20 buyers. No native speaker has read the Portuguese.

## Stet's parts
The page uses Stet's look, data_table, menus, dialog, toasts, uploads, avatar and icons. These were left:
- **combobox,** for the search. Each result shows its pile's number in large type, and the results stay on the screen.
- **data_table's grid,** for grades. It's made for a keyboard, and these are picked on a phone.
- **icons,** for the items' pictures, which need a shape that can be filled with the item's color.

## Putting it online
Stet's pages are experimental. For a hosting service, run `stet release --verify --target x86_64-linux-gnu` and then `stet deploy docker`, which adds a Dockerfile and out/backup. Ship everything in out/, and give it these settings. `stet doc DEPLOY BACKUPS` has the rest. If you've changed a saved type, run `stet accept` first.
- HOST=0.0.0.0 serves other machines, and PORT is 8080 by default. HOSTS lists the names that people call it by, separated by commas. The server refuses any other, apart from an address or a local name such as localhost.
- STET_BEHIND_PROXY=https says that a proxy in front of it handles TLS. With no proxy, as on a local network, set it to `none`. Passwords and cookies then travel unencrypted, and browsers may refuse to copy a message.
- DATA is the folder that it saves in, which has to be on a disk that lasts. After the first start, set DATA_THERE=1, so that it won't start empty if that disk is missing. Back it up with `out/backup --from FOLDER --to NEW_FOLDER`, and never with cp.
- ADMIN_EMAIL and ADMIN_PASSWORD add a coordinator. If no coordinator can sign in, a new ADMIN_EMAIL adds another.

A coordinator hands out the codes for choosing a password, so could sign in as someone else, even another coordinator. Coordinators can also demote or disable each other.

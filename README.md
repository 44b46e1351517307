# How Many Piles

A sorting guide for a waste pickers' cooperative. Members list the items that they find, those who deal with buyers record each buyer's grade for them, and the coordinator ticks this month's buyers. The app works out the fewest piles that suit all of those buyers. A sorter looks up an item to see its pile, and which buyer is the reason that it's kept from each of the others.

What's sorted is then baled. Any member records a bale, and the stock shows who still takes each one, and who pays most. Sellers keep the prices, join small bales and make the sales, and every member sees what each month came to.

It's made for phones, in Brazilian Portuguese and English, with a picture of each item and signs to print. Nobody needs an email address. NOTES.md has the rules.

The app can't know what's in a heap. An item that has left a pile in the last seven days starts ticked for a bale of it, unless each of its stays there that ended in those days was under ten minutes. So a slip that's mended after ten minutes still starts ticked, and something that really was thrown in during a shorter stay doesn't. Whoever records the bale has to look, and can change either.

Two items, two buyers or two of a buyer's grades can't have names that differ only in capitals, accents, spaces or characters that can't be seen. Other look-alikes still count as different: a letter from another alphabet, such as a Cyrillic Е in "PET", 0 for O, I or 1 for l, "rn" for "m", and different punctuation, such as a point for a comma. So does a character that just one phone's font draws as blank. Members may have the same name, and a sale also shows its seller's username.

## Starting it

    ADMIN_EMAIL=cida ADMIN_PASSWORD=a-long-password stet run --watch    # http://127.0.0.1:8081

That adds the first coordinator. ADMIN_EMAIL is their username, and needn't be an address. Every member sees it on any sale that they make. Sign in, press "Load an example" to look around, and invite the others from People, in the menu under your name. With no settings the server starts too, but nobody can sign in.

    stet prove              # proves the claims
    stet test --scripts     # runs the tests, which need Node 22.15, Chromium and Python 3

Start reading at src/sorting.stet, which makes the piles, and src/offers.stet, which says who takes a bale. src/state.stet has the data and its rules, and src/access.stet says who may do what. The screens are in site/src/, and their Portuguese is in site/catalogs/.

## What's proved, and what's only tested

The proofs are about the server, so all that the page shows or sends is only tested. They take Stet's store and its sign-in on trust, and what they say of a reply holds if the call doesn't panic. Most say what a change may do, and not that a fair request is accepted.

Below, an export is a request that the server answers, and a mutation is one that changes the data.

**Proved about the piles,** for any saved grades and any list of buyers (src/sorting.stet):
- An item is in a pile exactly when there's at least one buyer, and all of them have answered for it. Two such items share a pile exactly when every buyer grades them alike.
- No pile mixes things that one of the buyers grades differently, and no way of sorting that suits them all has fewer piles.

**Proved about what members are sent:**
- The guide has those piles for this month's buyers. Every item is in just one pile, or else set aside. Each pile says what each of those buyers takes it as, and that's true of every item in it (src/piles.stet).
- Looking up an item that has a pile gives that pile, and why it's kept from each of the others. The buyers who are named as the reason are just those of this month's who grade the two differently. There's always at least one, and their grades are quoted rightly (src/lookup.stet).
- The list to ask has each of this month's buyers who has something left to grade, with just the items that they haven't graded (src/questions.stet).
- The table of items, a buyer's sheet and an item's screen give the grades that are saved. The table, the guide and an item's screen give it the same pile number.

The coordinator's preview, the counts of what's left to ask, the marks on items that have moved, which of the free numbers a new pile gets, the grades that a seller is offered and the order of each list are only tested.

**Proved for every mutation,** including any that's added later (src/state.stet). These are also checked on every change:
- Only a coordinator changes the chosen buyers, or renames one of them.
- A sorter can't change a buyer, a buyer's grades, or the grade that an item is in.
- A sorter can only edit or remove an item that they added, and only while no buyer's answer is recorded for it. If all its answers are taken back, they can again. Nobody can put an item in someone else's name.
- A sorter can't add items that would leave them with more than 200 that have no answer. Counting those is only tested.
- A new or changed name of an item, a buyer, a grade or a member is readable. That this means a letter or a digit that can be seen is only tested.
- A sorter can't change a pile's saved number, or end a number's rest. The compiler stops any mutation from writing either by itself.
- Every chosen buyer exists, and every recorded grade is one of that buyer's own, for an item that exists. A new release won't start on data where that's false.

The compiler also makes sure that changing a member's role takes a coordinator's permission.

**Proved about the piles' numbers** (src/places.stet):
- Every change leaves each pile's number saved, and members are sent the saved numbers. That isn't checked when a release starts.
- When an item leaves a pile, that's noted, and the note is kept for seven days.
- While a number has such a note, a later change can only give it to a pile with an item that has had that number. That may be an item which was set aside long ago.

Which pile gets a number in the very change that splits, joins or empties its pile is only tested. So is that a number is free again after the seven days, and that an item which comes back gets it. Early releases kept no such notes, so a pile that was gone before the upgrade only holds its number while an item is marked with it or set aside from it.

**Proved about out-of-date screens** (src/overwrites.stet):
- An item's grade, or the choice of buyers, is only replaced or removed if the request sent back the one that's saved. That goes for removing the item or the buyer too. A grade that was changed and changed back counts as unchanged.
- Only four exports can overwrite those, and no other server code may call them. Loading the example can't overwrite anything.
- Recording a grade saves what was picked, for just those items. Choosing buyers saves just those who were ticked.

The same protection for a grade's name, or for a buyer's grade that has no items, is only tested. So is the question that a pick for ticked items asks before it loses answers. The page asks it, so a script that calls the server isn't asked.

**Proved about bales and sales, for every mutation** (src/state.stet). These are also checked on every change. A bale's items are those that were listed when it was recorded, and that list leaves out any item that had been removed from the guide.
- A bale is only sold from stock, to a buyer who at that moment puts everything in it in one grade. The sale has the bale's own items and weight, that grade's price, and their worth, rounded to the centavo with halves up.
- Every bale is in stock, in just one uncancelled sale, deleted, or joined into another. Only one in stock can be corrected, deleted or joined, and one that was deleted or joined into another is never in stock or sold again.
- Joining never changes the total weight in stock. A bale is only joined into one that's in stock, has the same pile number, and has all its items.
- A bale's record is never removed, and its items never change. The items of a bale in stock all exist.
- A sale is saved under the account of whoever made it.
- A sale never changes and is never removed, except that a coordinator can cancel it, once.
- A sorter can't change a price, a bale or a sale, so they can't join bales. They can only add a bale to the stock.

The compiler makes sure that the server never calls the sign-in library's functions for changing a username or removing an account. That a sale's screen shows that account's username is only tested.

**Proved about brief stays** (src/stays.stet), for every change by a seller or a coordinator. A sorter's change can't touch these notes.
- An item that leaves a pile is noted as having had a long stay there, unless its saved time of arrival is less than ten minutes ago. A brief stay neither counts as a long one nor hides an earlier one.
- That note is kept for seven days, unless the item leaves that pile again.
- The leavers that the server says start unticked are just those with no long stay noted as ending in the last seven days (src/bales.stet).

That the time of arrival is the right one, and that the form shows and sends the right ticks, is only tested.

**Proved about today's exports,** which doesn't cover one that's added later:
- A new bale gets a number that no bale has had. It holds the pile's items, and any others that left the pile in the last seven days, still exist and weren't unticked. It's only recorded if the request sent back just those two lists, and which start unticked (src/bales.stet).
- The stock lists just the bales in stock, with their weights. A bale's screen has an offer from just those buyers who put all of it in one grade, with the right grade, price and worth. The highest worth comes first, and those with no price last (src/stock.stet).
- A sale is of just the bales that its request sent back, with the same weights, grades and prices (src/sales.stet).
- A join is accepted exactly when a seller or a coordinator asks, and all of this is true. The two are different bales in stock, with the same pile number. They weigh what the request sent back, and 2,000 kg at most together. The kept one has all of the other's items (src/bales.stet).
- After a join, the kept bale has both weights, the other is marked as joined into it, and nothing else about any bale has changed. The bales to pick from are just the others in stock with that pile number, with their weights.
- Setting a price, or removing a grade or a buyer, only overwrites a price that the request sent back. So does correcting or deleting a bale, for its weight.

These parts of bales and sales are only tested. src/trading_model.tests compares the server with a plain model of bales, joins, prices and sales, from screens that may be out of date.
- Reading a typed weight or price, and that bale numbers count up from 1.
- That a bale is saved with the right pile number, member and date. Joining relies on that pile number.
- The names and the date that a sale copies.
- That the items shown for a bale, the prices on a buyer's screen and all that's shown of a past sale are the saved ones.
- Every total, the best offer in the stock list, and the preview's count of bales.
- A buyer's reason for not taking a bale, the items that rule out a join, and the wording of a refusal, such as where a joined bale went.
- The order of tied offers, and of the bales to join.

**A buyer's phone number and notes** are proved never to be opened for a sorter. One function can open them, and only two exports can reach it, each with its caller's own role. That no reply gives them away in some other way is tested.

**Checked on every change,** but not proved: only a coordinator sets someone else's name, or is saved as the maker of a code. A price is only kept for a grade that exists. A new or changed name of an item, a buyer or a grade isn't one that's taken. Which names count as the same is only tested.

**Only tested:** that the right people can make each change, that only members see anything, people acting at once, lost replies, crashes, signing in, and that a coordinator's unused codes end when they lose their place. src/plain_model.tests takes generated steps in each role, from screens that may be out of date, and expects the server to accept just those that a plain model does. test/large_guide.py runs the built server with 500 items, 20 buyers and 1,000 bales. test/phones.mjs opens the screens, and their main menus and dialogs, in Chromium at six sizes of phone and in both languages. It looks for a control that's covered, and for a word that's broken or cut off. It knows nothing of a real phone's fonts or keyboard. The buyer's name in the selling screen's closed picker can be cut short, and is whole in its list. A printed sign is measured against an A4 sheet with three buyers and names of 40 letters. A full one may not fit with names of 60 letters, or with eight buyers. No native speaker has read the Portuguese.

## Stet's parts
The page uses Stet's look, data_table, menus, dialog, toasts, uploads, avatar and icons. These were left:
- **combobox,** for the search. Each result shows its pile's number in large type, and the results stay on the screen.
- **data_table's grid,** for grades. It's made for a keyboard, and these are picked on a phone.
- **data_table,** for the list of sales, a bale's offers and a sale's totals. Each row is a name and its figures, in an order that the rules fix. A group's subtotal would also follow the search, and a month's total mustn't. The stock, the bales to sell and a sale's bales do use it.
- **data_table or combobox,** for the bales to join. They're a few buttons in a dialog, in the order of their numbers, with nothing to sort or type.
- **data_table's search and filters,** for the bales to sell. They drop the ticks of the rows that they hide.
- **icons,** for the items' pictures, which need a shape that can be filled with the item's color.

## Putting it online
Stet's pages are experimental. For a hosting service, run `stet release --verify --target x86_64-linux-gnu` and then `stet deploy docker`, which adds a Dockerfile and out/backup. Ship everything in out/, and give it these settings. `stet doc DEPLOY BACKUPS` has the rest. If you've changed a saved type, run `stet accept` first.
- HOST=0.0.0.0 serves other machines, and PORT is 8080 by default. HOSTS lists the names that people call it by, separated by commas. The server refuses any other, apart from an address or a local name such as localhost.
- STET_BEHIND_PROXY=https says that a proxy in front of it handles TLS. With no proxy, as on a local network, set it to `none`. Passwords and cookies then travel unencrypted, and browsers may refuse to copy a message.
- DATA is the folder that it saves in, which has to be on a disk that lasts. After the first start, set DATA_THERE=1, so that it won't start empty if that disk is missing. Back it up with `out/backup --from FOLDER --to NEW_FOLDER`, and never with cp.
- ADMIN_EMAIL and ADMIN_PASSWORD add a coordinator. If no coordinator can sign in, a new ADMIN_EMAIL adds another.

An earlier release may have saved two names that now count as the same. Both stay until someone renames or removes one.

Once a bale has been joined, a release from before joining won't start on that data. Nor will one from before brief stays, once an item has come to a pile.

A coordinator hands out the codes for choosing a password, so could sign in as someone else, even another coordinator. Coordinators can also demote or disable each other.

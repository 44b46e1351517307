# How Many Piles

A sorting guide for a waste pickers' cooperative. Members list the items that they find, those who deal with buyers record each buyer's grade for them, and the coordinator ticks this month's buyers. The app works out the fewest piles that suit all of those buyers. A sorter looks up an item to see its pile, and which buyer is the reason that it's kept from each of the others.

What's sorted is then baled. Any member records a bale, and the stock shows who still takes each one, and who pays most. Sellers keep the prices, join small bales and make the sales, and every member sees what each month came to.

It's made for phones, in Brazilian Portuguese and English, with a picture of each item and signs to print. Nobody needs an email address. NOTES.md has the rules.

## Starting it

    ADMIN_EMAIL=cida ADMIN_PASSWORD=a-long-password stet run --watch    # http://127.0.0.1:8081

That adds the first coordinator. ADMIN_EMAIL is their username, and needn't be an address. Sign in, press "Load an example" to look around, and invite the others from People, in the menu under your name. With no settings the server starts too, but nobody can sign in.

    stet prove              # proves the claims
    stet test --scripts     # runs the tests, which need Node 22.15, Chromium and Python 3

Start reading at src/sorting.stet, which makes the piles, and src/offers.stet, which says who takes a bale. src/state.stet has the data and its rules, and src/access.stet says who may do what. The screens are in site/src/, and their Portuguese is in site/catalogs/.

## What's proved, and what's only tested

The proofs are about the server. They take Stet's store and its sign-in on trust, and what they say of a reply holds if the call doesn't panic. They stop at what an export is given and returns, so all that the page shows or sends is only tested.

**Proved about the piles,** for any saved grades and any list of buyers (src/sorting.stet):
- An item is in a pile exactly when there's at least one buyer, and all of them have answered for it. Two such items share a pile exactly when every buyer grades them alike.
- No pile mixes things that one of the buyers grades differently, and no other way of sorting that suits them all can put together what these piles keep apart.

**Proved about what members are sent:**
- The guide has those piles for this month's buyers. Every item is in just one pile, or else set aside. Each pile says what each of those buyers takes it as, and that's true of every item in it (src/piles.stet).
- Looking up an item gives its pile, if it has one, and then every other pile. The buyers who are named as the reason for a separation are just those of this month's who grade the two differently. There's always at least one, and their grades are quoted rightly (src/lookup.stet).
- The list to ask has each of this month's buyers who has something left to grade, with just the items that they haven't graded (src/questions.stet).
- The table of items, a buyer's sheet and an item's screen give the grades that are saved. The table, the guide and an item's screen give it the same pile number.

The coordinator's preview, the counts of what's left to ask, the marks on items that have moved, which of the free numbers a new pile gets, the grades that a seller is offered and the order of each list are only tested.

**Proved for every mutation,** including any that's added later (src/state.stet). These are also checked on every change:
- Only a coordinator changes the chosen buyers, or renames one of them.
- A sorter can't change a buyer, a buyer's grades, or the grade that an item is in.
- A sorter can only edit or remove an item that they added, and only until it's graded. Nobody can put an item in someone else's name.
- A sorter can't add items that would leave them with more than 200 that have no answer. Counting those is only tested.
- A new or changed name of an item, a buyer, a grade or a member is readable. That this means a letter or a digit that can be seen is only tested.
- A sorter can't change a pile's saved number, or end a number's rest. The compiler stops any mutation from writing either by itself.
- Every chosen buyer exists, and every recorded grade is one of that buyer's own, for an item that exists. A new release won't start on data where that's false. So looking up the name of an item's grade never panics.

The compiler also refuses any use of `members.allowed_by_app`, so changing a member's role takes a coordinator's permission.

It's also proved that a seller's or a coordinator's change leaves each pile's number saved, that members are then sent those numbers, and that a sorter's change keeps it so (src/places.stet). That isn't checked when a release starts. Which pile keeps a number when the grades or the buyers change is only tested.

**A pile's number rests** (src/places.stet). It's proved that every change notes each item that it takes out of a pile, that the note stays for seven days, and that meanwhile the number only goes to a pile with an item that has had it. That the number is then free again, and that an item which comes back gets it, are only tested. Earlier releases kept no such notes, so a pile that went before the upgrade only holds its number while an item is marked with it or set aside from it.

**An out-of-date screen** can't replace or remove an item's grade, or the choice of buyers, even by removing the item or the buyer. The compiler only lets four exports do so, each with a check from src/overwrites.stet, and lets no other server code call them. So a `Seen` that the server makes up, even by `Seen.from_stand_in`, is of no use. Each of the four is proved to overwrite only if its request sent back the very grades or buyers that are saved. A grade that was changed and changed back counts as unchanged. The example is loaded with no such check, by two methods that panic if there's anything to overwrite. That the page sends back what it showed is only tested, and so is the same protection for a grade's name, or for a buyer's grade that has no items.

It's proved that recording a grade saves what was picked, for just those items, and that choosing buyers saves just those who were ticked. That a pick for ticked items asks before it loses answers, and counts them rightly, is only tested. The page does that, so a script that calls the server isn't asked.

**Proved about bales and sales, for every mutation** (src/state.stet). These are also checked on every change:
- A bale is only sold from stock, to a buyer who at that moment puts everything in it in one grade. The sale has the bale's own items and weight, that grade's price, and their worth, rounded to the centavo with halves up.
- Every bale is in stock, in just one uncancelled sale, deleted, or joined into another. Only one in stock can be corrected, deleted or joined, and one that was deleted or joined into another is never in stock or sold again.
- Joining never changes the total weight in stock. A bale is only joined into one that's in stock, is from the same pile, and has all its items.
- A bale's items never change, and its number never goes to another bale. The items of a bale in stock all exist.
- A sale never changes and is never removed, except that a coordinator can cancel it, once.
- A sorter can't change a price, a bale or a sale, so they can't join bales. They can only add a bale to the stock.

**Proved about today's exports,** which doesn't cover one that's added later:
- A bale is only recorded if the request's list has just the pile's items, and just those others that left it in the last seven days and still exist. It holds all of those, apart from the leavers that were unticked (src/bales.stet).
- The stock lists just the bales in stock, with their weights. A bale's screen has an offer from just those buyers who put all of it in one grade, with the right grade, price and worth. The highest worth comes first, and those with no price last (src/stock.stet).
- A sale is of just the bales that its request sent back, with the same weights, grades and prices (src/sales.stet).
- A join is accepted exactly when a seller or a coordinator asks, the two are different bales in stock from one pile, they weigh what the request sent back and 2,000 kg at most together, and the kept one has all of the other's items. The kept one then has both weights, the other is marked as joined into it, and nothing else about any bale changes. The bales to pick from are just the others in stock from that pile, with their weights (src/bales.stet).
- Setting a price, or removing a grade or a buyer, only overwrites a price that the request sent back. So does correcting or deleting a bale, for its weight.

Reading a typed weight or price, that bale numbers count up from 1, the order of ties, a buyer's reason for not taking a bale, the best offer in the stock list, the preview's count of bales, the order of the bales to join and the items that rule one out, the wording of a refusal, such as where a joined bale went, the names and the date that a sale copies, and every total that's shown are only tested. src/trading_model.tests compares the server with a plain model of bales, joins, prices and sales, from screens that may be out of date.

**A buyer's phone number and notes** are proved never to be opened for a sorter. One function can open them, and only two exports can reach it, each with its caller's own role. That no reply gives them away in some other way is tested.

**Checked on every change,** but not proved: only a coordinator sets someone else's name, or is saved as the maker of a code. A price is only kept for a grade that exists.

**Only tested:** that the right people can make each change, that only members see anything, people acting at once, lost replies, crashes, signing in, and that a coordinator's unused codes end when they lose their place. src/plain_model.tests takes generated steps in each role, from screens that may be out of date, and expects the server to accept just those that a plain model does. test/large_guide.py runs the built server with 500 items, 20 buyers and 1,000 bales. A printed sign is measured against an A4 sheet with three buyers and names of 40 letters, and many more of either may not fit. No native speaker has read the Portuguese.

## Stet's parts
The page uses Stet's look, data_table, menus, dialog, toasts, uploads, avatar and icons. These were left:
- **combobox,** for the search. Each result shows its pile's number in large type, and the results stay on the screen.
- **data_table's grid,** for grades. It's made for a keyboard, and these are picked on a phone.
- **data_table,** for the list of sales, a bale's offers and a sale's totals. Each row is a name and its figures, in an order that the rules fix. A group's subtotal would also follow the search, and a month's total mustn't. The stock, the bales to sell and a sale's bales do use it.
- **data_table or combobox,** for the bales to join. They're a few buttons in a dialog, in the order of their numbers, with nothing to sort or type.
- **data_table's search and filters,** for the bales to sell. They drop the ticks of the rows that they hide.
- **icons,** for the items' pictures, which need a shape that can be filled with the item's color.

## Putting it online
Stet's pages are experimental. For a hosting service, run `stet release --verify --target x86_64-linux-gnu` and then `stet deploy docker`, which adds a Dockerfile and out/backup. Ship everything in out/, and give it these settings. `stet doc DEPLOY BACKUPS` has the rest. If you've changed a saved type, run `stet accept` first.
- HOST=0.0.0.0 serves other machines, and PORT is 8080 by default. HOSTS lists the names that people call it by, separated by commas. The server refuses any other, apart from an address or a local name such as localhost.
- STET_BEHIND_PROXY=https says that a proxy in front of it handles TLS. With no proxy, as on a local network, set it to `none`. Passwords and cookies then travel unencrypted, and browsers may refuse to copy a message.
- DATA is the folder that it saves in, which has to be on a disk that lasts. After the first start, set DATA_THERE=1, so that it won't start empty if that disk is missing. Back it up with `out/backup --from FOLDER --to NEW_FOLDER`, and never with cp.
- ADMIN_EMAIL and ADMIN_PASSWORD add a coordinator. If no coordinator can sign in, a new ADMIN_EMAIL adds another.

A release won't start on data in which two names count as the same (NOTES.md). It changes nothing and logs their ids, so rename one in the release before.

Once a bale has been joined, a release from before joining won't start on that data.

A coordinator hands out the codes for choosing a password, so could sign in as someone else, even another coordinator. Coordinators can also demote or disable each other.

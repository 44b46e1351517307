# Reviews

## 2027-01-09, of 851ba66
I found two bugs. Neither loses data, or gives a wrong pile, weight or sum.

**What I tried.** I read all of the server and the page.
- On the built server: a stranger and a sorter, odd weights, names and usernames, and restarts with the first coordinator demoted or disabled. Eight callers joined, sold and cancelled the same bales at once, with every join sent twice. After the server was killed, the stock and the sales still added up to what was baled. With 5,000 more sales, listing them took 20 ms.
- On the page: joining and selling with late requests and lost replies, and a double click that lands on "Join the bales". Changing a grade, a price or a weight while someone else's dialog is open. Reload and Back in half-filled forms. Phones of several sizes, in Portuguese, and printed signs.
- Not tried: photos, backups, a damaged data folder and a real phone.

### Bugs, worst first
Each starts from the English example.

**1. On a phone that's held sideways, the coordinator can't tick a buyer.**
- Input: sign in as a coordinator, in Portuguese, in a window of 640 by 360, and open "Este mês".
- Right answer: each buyer can be scrolled into view and ticked. SPEC.md has the coordinator tick the buyers, and README.md says that the app is made for phones.
- What it did: the card of figures covers all four buyers, however far the page is scrolled. No tick can be seen or tapped, though "Usar estes compradores" can. It's the same at 740 and 780 by 360. In English, at 640 by 360, a strip of one pixel is left.
- An upright phone comes close. At 360 by 560, I had six buyers chosen, with names of 27 characters, and unticked one so that both warnings came. That left a strip of 9 pixels in which to tick them again. The example works at 360 by 640 and 320 by 568.

**2. A character that can't be seen still makes a second item of the same name.**
- Input: add an item named "Clear bottles" followed by U+2800, the blank that's often pasted from chat apps.
- Right answer: "There's already an item with that name." NOTES.md says that two items can't have names that differ only in characters that can't be seen.
- What it did: it was added. A search for "clear bott" then lists "Clear bottles" twice, once in pile 1 and once as "Set aside". The server accepts U+13441 in the same way.

### For the owner to decide
I saw each of these. The rules allow them, or name them as gaps, but they could hurt someone.
1. **A join can cost a large bale its best buyer, with no warning.** Bale 1 is 1,000 kg of pile 1. Cake trays then join that pile, bale 2 is 5 kg of it, and Plásticos Aurora stops buying trays. Joining bale 1 into bale 2 shows only the weights, and can't be undone. Aurora would have paid R$3,150.00 for bale 1, and the best offer for both is now R$2,110.50. Should the seller be told who would no longer take it?
2. **Two bales from one pile may not be joinable either way,** though the ticket allows any two. With Blue water bottles only in one and Cake trays only in the other, each screen rules out the other bale. This is the open question in NOTES.md.
3. **Removing an item hides it from the next bale.** Move Blue water bottles to Aurora's Colored PET, remove the item, and bale pile 1. Blue bottles may still be in the heap, but the bale lists only Clear bottles, and sells to Aurora as Clear PET. Should a removal wait for a week, or warn?
4. **Removing an item also stops its sales from ever being cancelled.** Any seller can do that, and the question only says that the item's grades will go. Should it mention the sales?
5. **A pile's number can go at once to something that was never in the heap.** Take back Aurora's answer for Blue water bottles. Put Cake trays in pile 1, and move Clear bottles out. Twenty days later, move the trays out too, and give the blue bottles their answer again. They're in pile 1 that same moment, unmarked, where the trays still lie. NOTES.md lets an item have its old number back, but also says that for a week a number never goes to "wholly different things". Which should win?
6. **A sorter can rename what's in a bale.** Ana adds Straws, which are graded and baled. A seller takes both answers back. Ana can then rename them Batteries, and the bale in stock says that it holds Batteries. Should being in a bale lock an item, as a grade does?
7. **A coordinator can make a sale in someone else's name.** They make a new code for Bia, use it themselves, and sell. The sale names only Bia as its seller. README.md admits the signing in, but now there's money in it.
8. **Searching a buyer's items drops the ticks.** Tick Cake trays, search for "milk", tick Milk cartons and pick a grade. Only the cartons are graded, and the only sign is that the button says "Grade 1 ticked item". The bales to sell have no search for this reason.
9. **A full sign can be taller than its A4 sheet,** which has 1,047 pixels. With 15 items, it's 1,113 with three buyers and item names of 60 letters, and 1,064 with eight buyers and names of 29.

A weight that's changed and changed back can be overwritten from an older screen, as NOTES.md says. I saw no harm in that.

## 2027-01-09, of e3d1b18
The code is the same as in the review above, so I looked where that didn't. I found three small bugs, all in what the page shows. None loses data, or puts an item in the wrong pile, or gives a wrong weight or sum.

**What I tried.** I read the server and the page, and drove the built program in Chromium.
- Photos: huge, thin and false ones, two in a row, leaving the screen or the network during one, and a restart. The 200 MB limit holds, and a replaced or removed photo gives its room back.
- The data folder: missing, reached through a link, used by two servers, and with its journal cut short, altered or removed. The server refuses the damaged ones, with one exception. If it had been killed, it takes a cut journal for a crash, logs that, and starts with what's left. A lost photo harms nothing else.
- Upgrading from 967aae8 through 89359ed with a form left open, and going back before and after a join.
- Accounts: a session or a role that ends under an open form, the next person on that phone, an invitation whose reply is lost, and usernames with accents.
- The page: names of nearly the longest length on a phone, 31 grades in a menu, selling across pages of 120 bales, a mistyped pile number, and an item that's renamed or graded while someone names its grade.
- Not tried: a real phone, whose fonts may move the widths below, and backups. `stet release` passed, but the toolchain here lacks the tools for `--verify` and `stet deploy docker`, so there was no out/backup to run.

### Bugs, worst first
Each starts from the example.

**1. On an upright phone, names are squeezed to a letter or two a line.**
- Input: in Portuguese, in a window of 360 by 640, invite Maria Aparecida as a sorter, with the username maria. Look at "Pessoas".
- Right answer: her name and username can be read. README.md says that the app is made for phones, and this is the only list of usernames.
- What it did: her name gets 20 pixels, and runs down eight lines as "M / ari / a / Ap / ar / ec / id / a". Her username is cut to "m…". It's the same for the others who were invited or disabled. At 390 wide a sorter fits, but a coordinator's name gets 15 pixels.
- "Perguntar" does it too, for a seller or a coordinator, with nothing added to the example. It has "Bandej / a de / bolo" at 360 wide, and at 320 that name runs down eleven lines.

**2. A link in a buyer's notes breaks their screen on a phone.**
- Input: at 360 by 640, paste a link to a shared price list into Recicla Vale's notes. Mine had 89 characters, with no space or hyphen.
- Right answer: it wraps, as it does in an item's hint, and the screen still fits the phone.
- What it did: the page becomes about 750 pixels wide. The bar of links at the bottom is out of sight, and further down only three of its six links show. The dialogs for editing the buyer and setting a price open partly off the screen, which jumps sideways.

**3. An item that comes back gives a false date for when it left its pile.**
- Input: on March 1, take back Plásticos Aurora's answer for Blue water bottles, which sets them aside from pile 1. On March 21, grade them as Colored PET, and open them.
- Right answer: "It was in pile 1 until March 1, 2027", or no date. NOTES.md has the mark's week begin when the item comes back, but for those 20 days sorters were told to keep it out of every pile.
- What it did: "It was in pile 1 until March 21, 2027." Someone who checks pile 1's bales of those weeks is told that they had blue bottles in them.

### For the owner to decide
I saw each of these. The rules allow them, but they could hurt someone.
1. **Any seller can make a sale in a colleague's name.** Edu changes his own name to Bia, sells a bale, and changes it back. The sale says "Sold by Bia" for good, and no screen shows that it was Edu. Unlike case 7 above, this takes no code, and Bia isn't signed out. Should a sale show the username too?
2. **A slip that's mended at once spoils a week of bales.** Pick Steel for Drink cans at Recicla Vale, and then Aluminum again straight away. The form for a bale of pile 8 now has Drink cans ticked, as it will for seven days. A sorter who just types the weight records 200 kg of tins that no buyer takes. Its items can't be corrected, so a seller has to delete it and record it under a new number. Should so short a stay count?
3. **An item that's regraded at two buyers is marked with a pile that nobody saw.** Move Bottle caps, from pile 4, to PET at Recicla Vale and then to Colored PET at Aurora. They're in pile 2, marked "was in 10", which lasted only between the two picks. Neither the guide nor their screen mentions pile 4, where they lie. Should the mark keep the first pile?
4. **Photos have less protection than grades.** A slow upload replaces a newer photo from someone else, and neither is told. "Remove photo" asks nothing, and can't be undone.
5. **Searching the stock finds nothing for words that are on the screen.** "Aurora", "Clear PET" and "Bale 2" each give no rows, while a row shows all three. So does "HDPE" in the table of items. A seller could conclude that there's nothing for that buyer. Should the search cover every column?

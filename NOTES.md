# Notes

## Open questions
None.

## Rules that must always hold
- Two items share a pile exactly when every chosen buyer grades them alike.
- No pile ever holds two things that a chosen buyer keeps apart.
- An item that a chosen buyer hasn't graded is in no pile, and is on the list to ask that buyer about.
- Every chosen buyer exists.
- Only a coordinator changes who this month's buyers are, or what they're called. Nobody can get round that by removing a chosen buyer.
- A sorter can add items, but can't change a grade. Nor can they get round that by editing or removing an item that has been graded.
- A sorter can't renumber the piles.
- For a week after a pile is gone, its number only goes to a pile with an item that has had that number.
- An item is only ever in one of the buyer's own grades, and at most one.
- Nobody overwrites a grade or a choice of buyers that they haven't seen. Nor can they get round that by removing an item or a buyer.
- No pick for ticked items loses a recorded answer until the member has been told how many, and has agreed.
- A bale is only sold to a buyer who, at that moment, puts everything in it in one grade.
- Every bale is either in stock or in just one uncancelled sale, unless it was deleted from stock or joined into another.
- Joining never changes the total weight in stock.
- A bale that was joined into another is never in stock or sold again.
- A sorter can't join bales.
- What a bale holds, and what a sale came to, never change.
- Every sale shows which account made it, whatever anyone has called themselves.
- A bale holds an item that has left its pile only if that item was ticked when the member saved.
- No bale number is used twice.
- An item can't be removed while it's in a bale in stock.
- Prices never affect the piles.
- Nobody overwrites a weight or a price that they haven't seen, even by deleting or joining the bale, or removing the grade or the buyer. Nor is a bale recorded or sold from a screen that's out of date.
- Only members see anything. Sorters never see a buyer's phone number or the notes about them.
- On a phone from 320 wide, upright or sideways, in either language, every name can be read and every control can be reached.

| | Sorter | Seller, who deals with buyers | Coordinator |
|-|-|-|-|
| See piles, items, grades and what's left to ask | yes | yes | yes |
| See prices, the stock and the sales | yes | yes | yes |
| Record a bale | yes | yes | yes |
| Add an item | unless 200 of their own have no answer | yes | yes |
| Edit or remove an item, or change its photo | their own, until it's graded | yes | yes |
| Add, edit or remove buyers and their grades | | yes | yes |
| Record an item's grade | | yes | yes |
| See a buyer's phone number and notes | | yes | yes |
| Set a price, correct, delete or join a bale in stock, or make a sale | | yes | yes |
| Cancel a sale | | | yes |
| Choose the month's buyers, or rename one of them | | | yes |
| Invite people, give roles and disable accounts | | | yes |

## Other rules
- "Doesn't buy it" counts as a grade. Items that a buyer turns down are alike for that buyer, and are kept apart from all that the buyer does take. Items that every chosen buyer turns down share a pile, which is marked as having no buyer. That can mix things that other buyers would pay for, so the coordinator is told how many before saving.
- There are no piles until a buyer is ticked.
- A coordinator may do all that a seller may. There can be several coordinators, so that one can stand in for another.
- The choice of buyers doesn't end with the month. The piles stay, and everyone is told that they're from an earlier month until a coordinator confirms or changes the buyers. Months go by the clock in São Paulo.
- Nobody joins by themselves. A coordinator hands over a link or a code, which works once and for a week, so nobody needs an email address.
- A coordinator's unused codes stop working when that coordinator is disabled, demoted or given a new code. Whoever was waiting to use one needs a new code.
- A coordinator is trusted with the codes, so an account that they've already opened with one stays. After disabling a coordinator, look through People, and give a new code to anyone in doubt.
- Two items, two buyers, or two of one buyer's grades can't have names that differ only in capitals, accents, spaces or characters that can't be seen. Two that an earlier release accepted stay until one is renamed, and the rest of their forms can still be edited.
- A new or changed name of an item, a buyer, a grade or a member needs at least one letter or digit that can be seen, in any alphabet, or it's refused at its field. So emoji or signs such as ½ aren't enough by themselves. One that's already saved stays until it's mended, and the rest of its form can still be edited.
- A sorter who already has 200 items of their own that no buyer has answered for can't add another, and is told why. Any buyer's answer counts, even "Doesn't buy it" from one who isn't chosen. Nothing that's saved is removed, so a sorter may have more than 200.
- A seller who changes the name of one of this month's buyers, even by a capital, is told to ask the coordinator, and nothing in that save is kept. They can still change that buyer's phone number, notes and grades.
- A grade can't be removed while it has items. Renaming it moves nothing.
- A pick for ticked items asks first if it would replace or take back any recorded answer, "Doesn't buy it" included. The question names the buyer and the pick, and counts the ticked rows on every page, apart from those with no answer or with the picked one. Cancelling saves nothing, not even a new grade, and keeps the ticks. An item's own picker doesn't ask.
- Removing an item or a buyer removes the grades that were recorded for it, and a price goes with its grade. If any of those has been added, changed or taken back since the screen was drawn, nothing is removed, and the member is told and can press again.
- A grade, a price, a weight or a choice of buyers that was changed and changed back still counts as seen, so an older screen can replace it without being told that it has changed.
- A pile keeps its number. While the buyers stay the same, an item only moves if its own grades change. When new buyers split or join piles, the larger part keeps the number, so the numbers can have gaps.
- When a number goes out of use, for whatever reason, it rests for seven days, also across a restart. Meanwhile it can only go to a pile with an item that has had that number. So an item that was set aside, however long ago, may have its old number back even while it rests. After that it's free again, unless a set-aside item still holds it.
- An item that has moved to another pile is marked with its old one for a week. Meanwhile no new pile takes that number, unless it has an item that was there before. For an item that was set aside, that week begins when it comes back.
- On a phone, names and usernames are shown whole, and a word is only broken if it's too long for a line of its own. What doesn't fit beside a name goes under it.
- On "This month", the figures stay in view on a tall phone, and always leave room for a buyer. On a short or sideways one they follow the buyers.
- A sign has up to 15 items. A larger pile gets several, each with the pile's number.
- The page shrinks a photo before sending it, which also drops any record of where it was taken. Each member's photos may take up 200 MB.

### Bales, prices and sales
- A weight is from 0.1 to 2,000 kg, with one decimal at most. A grade's price per kg is from R$0.01 to R$999.99, with two at most, or is left blank for none. Both are typed with a decimal comma or point, in either language, and no thousands separator. Zeros count as decimals, so "1.200" is refused.
- A bale is recorded by its pile's number, and gets the next bale number, from 1. It holds that pile's items. Items that left the pile in the last seven days, and still exist, are listed too, and only they can be ticked or unticked. So a resting number can be baled. A bale needs at least one item.
- An item's stay in a pile is brief if it leaves less than ten minutes after it came, whatever brought it or moved it. Being set aside ends a stay, and coming back begins another. A stay that the example began, or that began before stays were timed, is never brief.
- An item that has left the pile starts unticked if all of its stays there that ended in the last seven days were brief, and ticked otherwise. A brief stay marks an item and rests a number as any other does.
- If that list has changed since it was shown, even by an item's name or drawing, or by which start ticked, nothing is saved, and the member is told and can press again.
- The items of a bale in stock can still be edited, and it shows them as they're now called.
- A buyer, chosen or not, takes a bale exactly when they now put all its items in one grade. Its worth is its weight times that grade's price, rounded to the centavo, halves up.
- A bale's screen lists those who take it by its worth, highest first, and then those with no price. Ties go by name. The first is the best offer in the stock list, which goes by bale number and has the total weight.
- Each other buyer gets the first reason that applies: the items that they don't buy, the grades that they'd split it into, or the items that they haven't been asked about.
- The coordinator's preview says how many bales in stock none of the ticked buyers takes, if there are any. A buyer with no price still takes a bale.
- A sale is of one or more bales that one buyer takes at a price. Its money, for each grade and in all, is the sum of the bales' worth, each rounded by itself.
- The list of bales to sell stands still while any is ticked. If a ticked bale has gone, or its weight, grade or price is no longer as shown, nothing is sold. The seller is told, and ticks afresh. A grade that has been renamed counts as changed.
- A sale keeps its date, seller, buyer, bales, items, grades, weights and prices as they were, whatever is later renamed, regraded, repriced or removed. Sales are listed newest first, with each month's weight and money.
- A sale's screen gives every member the username of the account that made it, after the name that was kept, as in "Sold by Bia (edu)". That goes for older sales and disabled accounts too. A username never changes, and is never given to anyone else.
- A sale can be cancelled once, and only while all its items still exist. A new item with the same name doesn't count. The sale stays listed as cancelled and counts in no total, and its bales return to stock.
- Only a bale in stock has a screen. A sold one is shown in its sale. Opening a joined one tells any member which bale it was joined into, even if that has since left the stock too.
- On a bale's screen, another bale in stock from the same pile can be joined into it. The choices go by number, with their weights, and if there are none the screen says so. A join never adds items to a bale, so one that holds an item that this bale doesn't is listed with those items, and can't be picked. Before confirming, the seller sees the combined weight and the number to write on the bale.
- The bale whose screen it is keeps its number, its items, and who baled it and when, and its weight becomes the sum. It can then be corrected, deleted, sold or joined again. Joining can't be undone.
- A join is refused if the sum would be over 2,000 kg, or if either bale has left the stock or no longer weighs what it did when the seller picked. Nothing changes, and the seller is told why and picks afresh.
- On a phone, a buyer's grades and prices are one tap from the top of that buyer's screen.

# Notes

## Open questions
- Should a sawyer's quarters be allowed after a whole number? The exception for them is applied wherever the fraction stands, so `1 5/4` is taken as 2 1/4”, though it's more likely a slip.

## Rules that always hold
Who may see and do what:
- **A visitor** can only join or sign in.
- **A sawyer** sees the tops that still need lumber, and their own logs, planks, sets and orders. Only they can add, change, reprice or withdraw their logs and planks, or put back a plank that's gone.
- **A buyer** sees everything on offer. Only a buyer can post, change or remove a top, choose planks, accept a set, or cancel or receive an order. A buyer can't offer planks.
- **An admin** is a buyer who also gives out roles.
- Nobody gets in by an invitation whose sender could no longer send it. Once they're disabled, or given too low a role, it ends as if withdrawn, and for good. Its sender is whoever last invited that person or set their role. The exception is an invitation from before senders were kept, which has none.

Sets and orders:
- Each plank has a log and its sawyer's price, and each order has a top and at least one plank, and lists none twice.
- A set comes from one log, of the top's wood, whether it's the widest-first set, the cheapest set or chosen by hand.
- Each of its planks is long and thick enough, and together they reach the top's full width after both edges of each are trimmed.
- A widest-first set takes planks widest first, and no more once they span the top.
- No choice of a log's planks makes the top for less than the cheapest set that the top's screen shows for that log.
- Every set lists its planks widest first, however they were ticked or sent.
- Every log that can make a top is suggested for it.
- Accepting a set takes all of its planks or none.
- Accepting goes through just when the top is unchanged and still needs lumber, the log's details are unchanged, and the planks make the top and are each still on offer at the size and price shown.
- The buyer gets just the planks and prices that they were shown, each once, or is told what happened and gets nothing.
- The buyer is told when what they're about to accept has changed from what they saw.
- No plank serves two tables, and no table has two sets.
- While an order stands, its top, its planks, their prices, and their log's mark and wood can't change.
- While an order is awaited, the shop and its sawyer are shown when its log's drying or note differs from what was accepted.
- A change to a top, a log, a plank or an order leaves the others alone.
- An order that has been received can't be canceled.
- A plank that's reported gone is never suggested or ordered until its own sawyer puts it back. It counts toward no set, shortfall or warning, for any top.

Sizes:
- A size that's refused saves nothing, and one that's shown can be typed back as it's shown.

Pricing by the board foot:
- Repricing saves just the prices that the sawyer was shown, right to the cent, or saves nothing.
- It changes only the prices of that one log's unsold planks.
- Sold planks keep their prices when their log is repriced, even if the order is canceled later.

Privacy:
- No sawyer can find out another's prices, phone or email address, or where their own set ranks.
- No sawyer is shown anyone else's email address.
- Ticks reserve nothing, and no sawyer learns of them.
- A person's phone is only shown on their orders, to the shop and to that order's sawyer.

## Other rules
- Anyone who confirms an email address may join as a sawyer, and so can read the posted tops.
- Names may repeat. So the shop's people see the sawyer's email address beside the name on the open set, in the question before accepting, on a log's screen, and on the order and its printout. A set can't be accepted until the page has that address.
- Every address is shown in small letters, however it was typed or saved. Capitals don't count when signing in.
- Nobody can join or be invited with an address that has a character outside ASCII. A domain with a part that begins `xn--` counts as one, since that's how a browser sends such a letter.
- An account or an invitation that already has such an address still works, and so does ADMIN_EMAIL. Wherever the shop sees that address, it's followed by "[has unusual letters]".
- The buyer sets the trim for each top. It starts at 1/4” off each of a plank's two edges.
- The buyer posts the size that's needed in the rough, so a plank as long and as thick as the top will do.
- A plank is offered to the shop, and not for one top. It's considered for every top of its wood while it's on offer.
- Sizes are in inches, to the sixteenth. A finer size is refused, and not rounded.
- A fraction of 1 or more is refused in any size, with a message that shows how to write one. The exception is a sawyer's quarters: 4/4 to 10/4, and any even number of quarters.
- A top or a plank is 18” to 288” long, 1” to 96” wide and 1/4” to 8” thick. The trim is 1/16” to 3”, and a plank costs $0.01 to $50,000.
- In widest-first order, of two planks that are equally wide, the cheaper comes first, and then the one with the lower number.
- A log's cheapest set is the choice of its usable planks on offer that makes the top for the lowest price. Ties go to the least waste, then the fewest planks, then the set with the lowest plank number that the other lacks.
- A top's screen has a log's cheapest set only if that costs less than its widest-first set. Both are then labeled, and the cheaper says what it saves. The order and the badges take in both kinds, and a sawyer sees both for their own logs.
- A link names a log and a kind of set, and opens that set as it is now. If the log has just one set, either link opens it.
- The board and a log's screen quote widest-first sets, and say that a top's screen may have a cheaper one.
- From any open set, the buyer can choose among all that its log has on offer, starting with that set's planks. One that's too short, thin or narrow, or of the wrong wood, gives the reason and can't be ticked. The ticks are in the page's address, so they last through a reload.
- A choice that falls short says by how much, has no figure for waste, and can't be accepted. A spare plank is allowed, and counts as waste. If the top would be spanned without the narrowest ticked plank, the page and the question before accepting say so.
- If a ticked plank leaves the offer or stops being usable, the page names it and unticks it, and doesn't tick it again if it comes back. That includes one that's ordered for this same top. One that's repriced or resized, and still usable, stays ticked.
- What's accepted is the set as it was when the question was asked, even if the page has since come to suggest another.
- The question before accepting says so if the top, the log or the planks differ from when the set was opened, whatever the screen showed in between. A change that's been undone doesn't count. While choosing by hand, a tick that the page took away counts until that plank is ticked again.
- A set is opened when its screen first shows it, and afresh when the buyer picks it from the others, comes from another screen, or reloads.
- A log's details are its mark, wood, drying and note. A change to its sawyer's name, or to its other planks, doesn't stop an order.
- A plank that trimming would use up is left out.
- Waste is all the wood that's bought and isn't in the top: edges, ends, extra width and extra thickness.
- A sawyer can't give two of their logs the same mark, whatever its capitals, extra spaces or invisible characters.
- A sawyer can't add a log while they have 500, not counting those that the shop has bought from.
- A plank has a number from 1 to 99, which no other plank of its log has. Its price is for the whole plank, in dollars.
- A plank is known by its number alone, so one that's withdrawn and replaced before a page hears of it counts as edited.
- On a log's screen, its sawyer can price it by the board foot, at a rate of $0.01 to $1,000 in whole cents. A log with no unsold planks doesn't offer this. The rate isn't kept, and nobody is emailed.
- At a rate, a plank costs the rate times its length, width and thickness in inches, divided by 144. That's rounded once, to the nearest cent, with half a cent going up. A gone plank is repriced too, and stays gone.
- Before confirming a rate, the sawyer sees every plank's old and new price, and both totals. A sold plank is marked, and counts in both at the price that it keeps.
- If an unsold plank's new price would be under $0.01 or over $50,000, nothing is saved, and the sawyer is told the lowest-numbered such plank.
- If the log's planks are no longer as they were shown, confirming a rate saves nothing, and tells the sawyer to look again. That includes one that has been sold, freed from its order, reported gone or put back. A change to the log's details doesn't stop it.
- A log's screen has every plank that's sold or gone. While the log is on the board, it also has every open top of its wood.
- Tops are listed by the day that they're needed. One whose day has passed is marked, and stays on the board.
- An order keeps the log's details as they were accepted. While it's awaited and the log's drying or note differs, the order and its printout also give what the log says now, and Orders marks it "Log changed". That goes if the log is put back as it was, or the order is received. Nobody is emailed.
- Such a change doesn't stop the buyer from canceling or receiving the order. If their page hadn't shown the change when they pressed "Mark as received", a notice then gives what the log says now, until they dismiss it.
- When canceling an order, the buyer may tick which of its planks are gone, and no others. None is ticked at first. In the same step, the rest go back on offer and its top goes back on the board. No record of the order is shown afterward.
- A gone plank keeps its number, size and price, and its log's screen shows it as reported gone. Only its sawyer can put it back on offer or withdraw it, and editing it doesn't put it back.
- A sawyer's unsold planks are off the board while their account is disabled, or has another role, and each log's screen says so. It still lists those that are sold or gone, and their orders stand.
- A sawyer is emailed when one of their sets is accepted, and when its order is canceled, unless their account is disabled. The email about a cancellation says which planks are back on offer, and which were reported gone. Each is tried until it goes through, or they're disabled. News that's waiting goes out as one email, oldest first, and may repeat what an earlier one said.
- The buyer is warned, but not stopped, if accepting a set would leave another top without any. That goes by the very planks that are open, ticked or being confirmed. It's advice, which is checked on the page: if the page gets the warning while they're confirming, they have to accept again.

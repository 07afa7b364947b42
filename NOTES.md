# Notes

## Open questions
There are none.

## Rules that always hold
Who may see and do what:
- **A visitor** can only join or sign in.
- **A sawyer** sees the tops that still need lumber, and their own logs, planks, sets and orders. Only they can add, change, reprice or withdraw their logs and planks.
- **A buyer** sees everything on offer. Only a buyer can post, change or remove a top, choose planks, accept a set, or cancel or receive an order. A buyer can't offer planks.
- **An admin** is a buyer who also gives out roles.
- Nobody gets in by an invitation whose sender could no longer send it. Once they're disabled, or given too low a role, it ends as if withdrawn, and for good. Its sender is whoever last invited that person or set their role. The exception is an invitation from before senders were kept, which has none.

Sets:
- A set comes from one log of the top's wood, however it was chosen. Each of its planks is long and thick enough, and together they reach the top's full width after both edges of each are trimmed.
- Every set lists its planks widest first, however they were ticked or sent. Of two that are equally wide, the cheaper comes first, and then the one with the lower number.
- Every log that can make a top is suggested for it, with a widest-first set. That takes planks in the order above, and no more once they span the top.
- No choice of a log's planks makes the top for less than the cheapest set that the top's screen shows for that log.

Orders:
- Accepting gives the buyer just the planks and prices that they were asked about, each once, even if the page has since come to suggest others. Otherwise they get nothing, and are told what happened.
- It goes through just when the top is unchanged and still needs lumber, the log's mark, wood, drying and note are unchanged, and the planks make the top and are each still on offer at the size and price shown.
- The question before accepting says so if the top, the log or the planks differ from when the set was opened, whatever the screen showed in between.
- No plank serves two tables, and no table has two sets.
- While an order stands, its top, its planks, their prices, and their log's mark and wood can't change. One that has been received can't be canceled.
- An order keeps its log's details as they were accepted. While it's awaited, the shop and its sawyer are also shown any *correction*, which is a drying or a note that now differs.

Planks and prices:
- Each plank has a log and its sawyer's price, and each order has a top and at least one plank.
- A plank that's reported gone keeps its number, size and price. It counts toward no set, shortfall, warning or order until its own sawyer puts it back, which editing or repricing it doesn't do.
- Repricing a log saves just the prices that its sawyer was shown, right to the cent, or saves nothing. It changes only the prices of that log's unsold planks, so a sold one keeps its price even if its order is canceled later.
- A change to a top, a log, a plank or an order leaves the others alone.
- A size that's refused saves nothing, and one that's shown can be typed back as it's shown.

Privacy:
- No sawyer can find out another's prices or phone, anyone else's email address, or where their own set ranks.
- A person's phone is only shown on their orders, to the shop and to that order's sawyer.
- Ticks reserve nothing, and no sawyer learns of them.

## Other rules
People:
- Names may repeat. So the shop's people see the sawyer's email address beside the name on the open set, in the question before accepting, on a log's screen, and on the order and its printout. A set can't be accepted until the page has that address.
- Every address is shown in small letters, and capitals don't count when signing in.
- Nobody can join or be invited with an address that has a character outside ASCII, or a domain with a part that begins `xn--`, which is how a browser sends one. An older account or invitation with such an address still works, and so does ADMIN_EMAIL, but the shop sees it followed by "[has unusual letters]".
- A sawyer's unsold planks are off the board while their account is disabled or has another role, and each log's screen says so. It still lists those that are sold or gone, and their orders stand.

Tops and sizes:
- The buyer posts the size that's needed in the rough, so a plank as long and as thick as the top will do. They also set its trim, which starts at 1/4” off each of a plank's two edges. A plank that trimming would use up is left out.
- Tops are listed by the day that they're needed. One whose day has passed is marked, and stays on the board.
- Sizes are in inches, to the sixteenth. A finer size is refused, and not rounded.
- A fraction of 1 or more is refused in any size, with a message that shows how to write one. The exception is a sawyer's quarters: 4/4 to 10/4, and any even number of quarters.
- A top or a plank is 18” to 288” long, 1” to 96” wide and 1/4” to 8” thick. The trim is 1/16” to 3”, and a plank costs $0.01 to $50,000.

Logs and planks:
- A sawyer can't give two of their logs the same mark, whatever its capitals, extra spaces or invisible characters.
- A sawyer can't add a log while they have 500, not counting those that the shop has bought from.
- A plank is offered to the shop, at a price in dollars for the whole plank, and is considered for every top of its wood.
- A plank has a number from 1 to 99, which no other plank of its log has. It's known by that alone, so one that's withdrawn and replaced before a page hears of it counts as edited.
- A log's screen says whether each plank is on offer, sold or reported gone. While the log is on the board, it also has every open top of its wood.

Pricing by the board foot:
- On a log's screen, its sawyer can price it at a rate of $0.01 to $1,000 in whole cents, if it has unsold planks. The rate isn't kept, and nobody is emailed.
- An unsold plank, even a gone one, then costs the rate times its length, width and thickness in inches, divided by 144. That's rounded once, to the nearest cent, with half a cent going up. If one would cost under $0.01 or over $50,000, nothing is saved, and the sawyer is told the lowest-numbered such plank.
- Before confirming, the sawyer sees every plank's old and new price, and both totals. A sold plank is marked, and counts in both.
- If the log's planks are no longer as they were shown, confirming saves nothing, and tells the sawyer to look again. That includes one that has been sold, freed from its order, reported gone or put back, but not a change to the log's details.

Comparing sets:
- Waste is all the wood that's bought and isn't in the top: edges, ends, extra width and extra thickness.
- Of a log's equally cheap sets, the cheapest is the one with the least waste, then the fewest planks, then the lowest plank number that the other lacks.
- A top's screen has a log's cheapest set only if that costs less than its widest-first set. Both are then labeled, and the cheaper says what it saves. The order and the badges take in both kinds, and a sawyer sees both for their own logs.
- The board and a log's screen quote widest-first sets, and say that a top's screen may have a cheaper one.
- A link names a log and a kind of set, and opens that set as it is now. If the log has just one set, either link opens it.

Choosing by hand:
- From any open set, the buyer can choose among all that its log has on offer, starting with that set's planks. One that's too short, thin or narrow, or of the wrong wood, gives the reason and can't be ticked. The ticks are in the page's address, so they last through a reload.
- A choice that falls short says by how much, has no figure for waste, and can't be accepted. A spare plank is allowed, and counts as waste. If the top would be spanned without the narrowest ticked plank, the page and the question before accepting say so.
- If a ticked plank leaves the offer or stops being usable, the page names it and unticks it, and doesn't tick it again if it comes back. That includes one that's ordered for this same top. One that's repriced or resized, and still usable, stays ticked.

Accepting:
- A set is opened when its screen first shows it, and afresh when the buyer picks it from the others, comes from another screen, or reloads. A change since then that's been undone doesn't count. A tick that the page took away counts until that plank is ticked again.
- The buyer is warned, but not stopped, if the planks that are open, ticked or being confirmed would leave another top without any set. If the page gets the warning while they're confirming, they have to accept again.

After accepting:
- A correction is on the order and its printout, and Orders marks it "Log changed". It goes if the log is put back as it was, or the order is received. Nobody is emailed.
- A correction doesn't stop the buyer from canceling or receiving. If their page hadn't shown it when they pressed "Mark as received", a notice then gives it, until they dismiss that.
- When canceling an order, the buyer may tick which of its planks are gone, and none is ticked at first. The rest go back on offer, its top goes back on the board, and no record of the order is shown. A gone plank's sawyer may also withdraw it.
- A sawyer is emailed when one of their sets is accepted, and when its order is canceled, which says which planks are back on offer and which are gone. Each email is tried until it goes through, or they're disabled. News that's waiting goes out as one email, oldest first, and may repeat what an earlier one said.

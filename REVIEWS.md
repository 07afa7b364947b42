# Reviews

## 2027-01-08, at 240128a
I found three small bugs, all on the page. None lost data, gave a price away, or saved an order or a price other than the one that was shown.

### What I tried
- **On the built server:** 1,485 random planks repriced and checked against exact fractions; a repricing that's repeated, or sent by a rival, the buyer or a visitor; 30 races of two orders and a repricing; a kill and a restart; a data file cut in half, which it refuses; odd text in titles, marks and mail; and 600 pieces of news waiting on a full mailbox. With 500 logs of 99 planks and 100 tops, the slowest call that I timed took 0.5 s.
- **On the page:** odd sizes, rates and dates, in English and German; lost, late and doubled requests; going back during a question; changes to planks, orders and roles under an open screen; tied sets; a printout; and phones from 320 px, upright and sideways.

### Bugs, worst first
Each was seen in a scene, in the simulated browser and in Chromium. Dining is walnut, 72 × 36 × 1 1/2, and W20 is the log of that name in src/fixtures.tests.

1. **The question before accepting doesn't say that the set has changed, if it was off the screen for a while.**
   - Input: Eli's W1 is the only log, with planks 1, 2 and 3, each 96 × 13 × 2 at $100. The buyer opens Dining, which shows that set. Eli withdraws plank 3, and 15 seconds later offers a plank 3 of 96 × 13 × 1 1/2 at $100. Once the page has that, the buyer presses "Accept for $300.00".
   - Right: the question says "This set has changed since you opened it." NOTES.md has "If the set changed between being opened and being asked about, the question says so."
   - What it did: it asked "Buy 3 planks for $300.00? This orders planks 1, 2 and 3 from eli@example.com (eli), out of log W1." That's word for word the question for the old set, so a buyer who had looked away gets a thinner plank unawares.
   - It also says nothing if plank 3 comes back at $900, though it does if Eli withdraws and replaces it at once. Nor does it if the set that appears is another sawyer's, or on the screen for choosing planks, if a ticked plank is repriced while the top has someone else's order that's then canceled.

2. **Ticks come back on planks that had left the offer.**
   - Input: a buyer is choosing W20's planks for Dining, with 1, 4 and 6 ticked. Another buyer orders 1, 4 and 6 for Dining, and the first one's page says "A set has been accepted for this top." The order is then canceled, with no plank reported gone.
   - Right: the three are named and unticked. NOTES.md has "If a ticked plank leaves the offer or stops being usable, the page names it and unticks it, and doesn't tick it again if it comes back."
   - What it did: all three were ticked again, with no message, and "Accept for $350.00" could be pressed. That's the very set that a colleague had just canceled.

3. **A board that's left open doesn't mark a top once its day has passed.**
   - Input: Dining is needed by March 1, 2027. The buyer opens the board on that day, and leaves it open for 24 hours. Eli then withdraws W20's plank 1.
   - Right: "Was needed by Mar 1, 2027". NOTES.md has "One whose day has passed is marked".
   - What it did: the card took up the new price, but still said "Needed by Mar 1, 2027", unmarked, until a reload.

### For the owner to decide
README.md or NOTES.md allows each of these, but they could hurt someone. I saw each happen.
- **A canceled order's planks go back on offer at the rate from before.** W20's planks 1, 4 and 6 are ordered, Eli reprices the log at $20, and the order is canceled. Those three are then Dining's cheapest set, at $350, where his rate makes them $1,000. This is the open question in NOTES.md.
- **A sawyer who is disabled when their order is canceled is never told.** Eli is mailed to set planks aside, is disabled, has the order canceled, and is enabled again. No second email comes, and his Orders screen is empty. He may go on holding planks that are back on offer.
- **Any stranger with an email address can join and read every open top's name and note,** such as "For Mrs Miller". The form for a top says that every sawyer can read them, but not that anyone can become one.

## 2027-01-08, a second review, at 2ab9bae
I looked where the review above didn't: accounts, sessions, upgrades, and the built server's page in Chromium. I found two bugs, and the second is slight. I saw no lost data, price leak, wrong price or panic. The code hasn't changed, so the three bugs above are still open.

### What I tried
- **Accounts:** 17 odd addresses, some through a real SMTP conversation; joining with an invited address; inviting a member, or over an admin's invitation; 150 races of two admins demoting each other, which always left one; and restarts with other values of ADMIN_EMAIL, or with that admin disabled.
- **Upgrades:** data saved by the builds at 48a0391 and ebe0f78 kept its orders, logs and people. Those builds then refused it, as README.md says, and this one started again.
- **In Chromium:** a session that ends under an open dialog, followed by Escape, printing, or a sign-in by the same or another person; Back after signing out; two tabs editing one top; entering planks on a slow line; a restart under an open page; searching, sorting and paging; editing a log at the limit of 500; the longest names; and a printout of 96 planks in dark mode.
- **In scenes:** an acceptance, a cancellation, a withdrawal and a repricing that each lose a race while on their way. The person was told each time.
- **Size:** a 96” top's screen drew in Chromium in 1 s with 500 logs of 99 planks, and in 3 s with 2,000.
- **Not tried:** backups, since `stet deploy docker` doesn't run on this machine.

### Bugs, worst first
Both were seen in Chromium, on the built server. Dining and W20 are as above.

1. **A stranger can still pass for a sawyer whom the shop trusts, with an address that's drawn like theirs.**
   - Input: Eli Yoder, `eli@example.com`, offers W20. A stranger has the mailbox `eii@example.com`. They join by the usual form as "Eli Yoder", and type that address as `eIi@example.com`, with a capital i. They offer a W20 with the same planks, each $1 cheaper. The buyer opens Dining, and accepts the set that's open.
   - Right: the buyer can see that this isn't Eli. NOTES.md has "Names may repeat. So the shop's people see the sawyer's email address beside the name", which is there to mend the owner's fault "A stranger can pass for a sawyer I trust" (the ticket at ebe0f78). Capitals don't count in an address here, and the stranger signs in as `eii@example.com`.
   - What it did: it showed the address with the stranger's capital, which in the page's font reads as Eli's. It asked "Buy 3 planks for $347.00? This orders planks 1, 4 and 6 from eIi@example.com (Eli Yoder), out of log W20.", and placed the order with the stranger. The open set and the order have the same address. People has two rows that read alike, so it's no help in choosing which to disable.
   - A second way: a stranger who owns a look-alike domain calls `account/join` directly with `eli@exаmple.com`, whose "а" is Cyrillic (U+0430). The code and the order's email went to `eli@xn--exmple-4nf.com`, but the shop was shown what looks exactly like Eli's address, on the log's screen too. A Cyrillic letter before the @ is also accepted.

2. **Searching for a price as it's shown finds nothing.**
   - Input: Orders lists Dining at "$350.00". The buyer types `$350.00` into Search.
   - Right: that order is found, as it is by the text of its date, status or plank numbers.
   - What it did: "No results". It's found by `350`. Lumber does the same with `$1,234.50`.

### For the owner to decide
I saw each of these happen, and none breaks a written rule.
- **The question before giving a sawyer a role in the shop has only their name.** With two Eli Yoders, it's "Add Eli Yoder to the shop?" for either, and it's the same for a buyer as for an admin. A slip of one row shows a stranger every sawyer's prices.
- **The buyer isn't told when a sawyer corrects a log that's on order.** After W20 was ordered, Eli changed it from kiln-dried to green, and noted "Powderpost beetle". The awaited order still said "Kiln-dried", with no sign of the change, and no email went out.
- **An invitation from before senders were kept still outlives its sender,** as README.md warns. After an upgrade from ebe0f78, I disabled an admin, and the link that they had sent for a new admin still worked.
- **One sawyer's long name can push the prices out of view.** With a name of 100 Ws, a top's table of sets showed only Log and Sawyer at 1,280 px, until it was scrolled sideways.

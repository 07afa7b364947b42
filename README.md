# Boards for One Tabletop

A table shop's lumber board. The buyer posts the tops that are to be built, and sawyers list their planks by the log that each came from. For every log, the board takes the planks that are long and thick enough, widest first, until they span the top after trimming. A top's screen also has each log's cheapest set, if that costs less. The buyer compares those sets by price and waste, sees each drawn to scale, and accepts one, or chooses a log's planks by hand. Its sawyer gets an email, and the order can be printed for the workshop. While it's awaited, the order says if the sawyer has changed the log's drying or note. If the buyer cancels, they can report planks gone, and those stay off the board until their sawyer puts them back. A sawyer can price all of a log's unsold planks at once, by the board foot.

## Limits
- **A missed space that leaves a proper fraction.** `71/2` is refused, but `13/16` is always taken as written, even if 1 3/16 was meant. So are `11/16`, `15/16` and a sawyer's quarters, such as `12/4`. A size that an earlier release saved with a missed space stays as it was saved.
- **Plain addresses that look alike.** Addresses are shown in small letters, and nobody can join with a character outside ASCII. But e1i@example.com, with a digit, may still look like eli@example.com.
- `1 5/4` is read as 2 1/4”.
- A screen that's left open marks a top's day as passed only after a reload.
- Search finds a price by `350`, but not by `$350.00`.
- A very long name can push the sets' prices out of view.
- The question before giving a sawyer a role in the shop has only their name.
- A sawyer who is disabled when their order is canceled is never emailed about it.

## Starting it

    stet build
    ADMIN_EMAIL=you@example.com ADMIN_PASSWORD=… SMTP=log tmp/main    # then open http://127.0.0.1:8080

Sign in as that admin to post tops, or to invite a buyer under People. Anyone else who confirms an email address may join as a sawyer, and so can read the posted tops, and `SMTP=log` prints the code that they'd be mailed. Buyers can invite and disable sawyers. Admins also give roles, and can demote or disable each other.

An unused invitation ends once its sender could no longer send it. Invitations that were sent before the app kept their senders stay as they are, until someone invites that person again or sets their role. So after upgrading, look under People for "Invited", and delete any that you don't expect.

To work on it, use `stet run --watch`, `stet test` and `stet prove`. They need Node 22.15 or later, and the tests of the drawings, the printout and the email fields need Chromium.

## What's proved
These are rules about the server. What the page does with its answers is only tested. A plank is *on offer* if it's neither sold nor reported gone, and its sawyer is still selling, which means that they haven't been disabled or joined the shop. The shop's people are shown sets from every log, and a sawyer only from their own.

What the server shows:
- **A set comes from one log.** Each suggested set has planks on offer from one log of the top's wood, each once, at their saved sizes and prices. Each plank is long and thick enough, and together they reach the full width with both edges of each trimmed.
- **Widest first.** Every set lists its planks widest first. Of two that are equally wide, the cheaper comes first, and then the lower number. A widest-first set takes the usable planks in that order, skips none, and stops as soon as they span the top.
- **No choice costs less.** However you pick a log's planks, you can't make the top for less than that log's lowest-priced set on the top's screen. A separate cheapest set is shown just when it costs less than the widest-first one. Ties go to the least waste, then the fewest planks, then the set with the lowest plank number that the other lacks.
- **No log is missed.** Every log whose planks on offer can make the top gets a widest-first set. Every other log of that wood with planks on offer is listed as falling short, by the right amount, nearest first.
- **The cheapest comes first.** A top's sets are in order of price, and then of waste. A set's price is the sum of its planks', and its waste is their volume less the top's.
- **The board.** It has just the tops with no order. Each comes with the number of logs that can make it, and its lowest-priced widest-first set.
- **The warning.** The page is sent what it needs to warn the buyer just when some planks, suggested or ticked, would leave no log for another open top that has one now. That it warns about the planks that it shows, and stops for a warning that comes while the buyer confirms, is only tested.
- **Choosing by hand.** Only the shop's people can ask to choose from a log. They get all its planks on offer to choose from, and no others, at their saved sizes and prices.
- **Prices by the board foot.** A preview has every plank of the log, with its saved price and its new one. An unsold plank's new price is its board feet times the rate, to the nearest cent, with half a cent going up. A sold plank keeps its price. A preview is given just when the log's own sawyer asks, the log has unsold planks, and each would cost from $0.01 to $50,000. Which plank a refusal names is only tested.
- **A log's screen is sent everything.** It gets the log's planks on offer, its sold ones and its gone ones, at their saved sizes and prices. It also gets every open top of the log's wood, and no other.
- **An awaited order tells of a changed log.** An order is sent with the log's details as they were accepted. It also has what the log says now, just when that differs and the order is still awaited. Receiving it gives the buyer that same news. That the order, its printout and Orders show it is only tested.

What the server saves:
- **The buyer gets what their page sent.** Accepting orders just that top and those planks, at those sizes and prices. They're from one log, each once, and make the top. The order is in that buyer's name, and is shown with those same planks, to the shop and to its sawyer alone.
- **One rule for accepting.** It goes through just when a buyer asks, the top and the log's details are as they were sent, the top still needs lumber, and the planks make it and are each on offer at the size and price that were sent.
- **All or none.** An order takes every plank that it lists, and a plank is only sold as part of an order. Canceling marks the planks that the buyer named as gone, and frees the rest. It's refused if it names a plank that isn't in the order.
- **A gone plank stays gone.** A plank only becomes gone when its order is canceled, which leaves its number, size and price as they were. It's never ordered while it's gone. Only its sawyer can put it back or withdraw it, and editing or repricing it doesn't put it back.
- **Repricing saves the preview that was sent.** It goes through just when the log's own sawyer sends a preview that's right for the log's planks as they are now. Each plank then has that preview's new price, and keeps its size and whether it's sold or gone. No other log changes, and neither does a sold plank's price.
- **Nothing else changes.** A change to a top, a log, a plank or an order leaves all the others alone. The exceptions are that a removed log loses its planks, a repriced log gets its new prices, and an order that's placed or canceled takes or frees its planks.
- **No plank serves two tables.** No two standing orders list the same plank, and none lists one twice.
- **Nothing is saved in part.** Each plank has a log, and a price that belongs to that log's sawyer. Each price has a plank, and each order has a top and at least one plank. A newly offered plank is saved as it was sent. That it's refused if a plank on offer already has its number is only tested.
- **A deal stays as it was made.** While an order stands, its top, its planks, their prices and their log's mark and wood can't change, and a received order can't be canceled.
- **Who may change what.** Only a buyer or an admin can change a top or an order. Only its sawyer can change a log, or its planks' sizes and prices.
- **Who is written to.** If accepting or canceling asks for an email, it's for that order's sawyer. That it does ask, and the email's wording and delivery, are only tested.

What stays private:
- **Prices.** Only its sawyer and the shop's people can read a saved price. When a sawyer asks about logs, tops or orders, nothing in the answer depends on another sawyer's price, not even a count, the order of a list or a refusal.
- **Phones.** When anyone asks about logs, tops or orders, nothing in the answer depends on someone else's phone, unless that person is the buyer or the sawyer of an order that they may see.
- **Guessing.** A sawyer who tries a change with a guess at another's price in it gets the same answer whether it's right or wrong.

### Where the proofs stop
- They take Stet's store and accounts on trust, including the user and the role that signing in supplies, and that a refused change saves nothing.
- They end at what a query returns, and begin at what a mutation is sent. They say nothing of a call that panics, of a disk that fails, or of how long a reply takes.
- The privacy proofs cover the calls that are listed in src/privacy.stet. The compiler stops any other from reading a price or a phone, though new code in src/state.stet or its parts could still read the table of phones. They don't show that no mutation copies a secret to where others can read it.
- They don't say that an edit to a top, a log or a plank saves what was typed, or that a screen that's behind can't overwrite, remove or receive something that has since changed.
- A new mutation needs a claim of its own that it leaves other rows alone. Those about accounts have none.
- The rules about changes cover what this version saves.

## What's checked as it runs
- That an order's planks make its top is proved for accepting, and is checked each time that any code saves an order.
- That an address is sent to the shop with no capitals from A to Z, and is marked unless it's plain ASCII, is checked on every call. So is that nobody joins or is invited with an unusual one.
- A new release tests the rows that it starts with against `State.invariants`, and doesn't start if they fail. It's proved that those tests cover all that the proofs above assume of the rows.

## What's only tested
- **That nothing else gives a price or a phone away, and that no sawyer learns an email address.** Tests play a scene twice, with different prices, phones or addresses, and compare all that another sawyer is sent, by any route. The two queries that send addresses are only for the shop's people.
- **That an invitation ends when its sender could no longer send it.** src/invitations.tests compares the server with a plain model on generated changes to accounts. The compiler checks that only the code which keeps this rule can invite someone, set a role or disable someone.
- **That the other valid requests go through,** without a panic. src/model.tests compares the server with a plain model on generated offers, repricings, corrections to logs, sales of every kind of set, cancellations and planks that are gone.
- **Who is still selling.** The proofs go by the app's own record of that, and tests check that it follows each account. The compiler checks that only the two functions which keep that record can set a role or disable someone.
- **The limit on a sawyer's logs.** It's proved that no change adds a log without passing that test, but the count itself is only tested.
- **What happens between people:** races, screens that are behind, lost replies, crashes, and strangers who call the server directly.
- **Speed.** test/full_logs.py fails if the built server takes a second to answer for a 96” top with 50 logs of 99 planks, or to reprice one of those. It doesn't time the browser.
- **That the buyer is told what has changed.** src/watching.tests leaves three screens open through generated changes to planks, the log, the top, its order and the sawyer's role. After each, it checks the ticks, and that the question before accepting says that the set has changed just when it has.
- **Reading sizes.** Tests try every size up to 288” as it's shown, and with its space missed.
- **The page and the mail.** That includes that the page shows what it was sent and sends the set and the ticks that it showed, that it confirms the preview that it showed, a repricing's totals, what a cheapest set saves, a choice's shortfall or spare plank, the address beside a sawyer's name, which planks a letter calls gone, rounded figures such as board feet and percentages, the order of the tops, and the drawings. A test fails the mail in generated ways, and checks that a sawyer who goes by their letters holds just the planks that are sold.

## Finding your way
NOTES.md has the rules and the open questions. share/addresses.stet says which email addresses are allowed and how they're shown, share/matching.stet chooses a widest-first set, src/cheapest.stet finds the cheapest, src/repricing.stet prices a log by the board foot, src/state.stet has the saved data and its rules, src/access.stet says who may see what, and src/privacy.stet proves that secrets are kept. The other files in src/ export what the screens in site/src/ call.

The page uses Stet's look, data tables, dialogs, toasts, icons and avatars. It leaves out extra/zoomable, since each drawing fits whole, and the combobox, since twelve woods fit a select. No row has enough buttons for a menu, and the set table chooses the open set in place of tabs, so that the sets can be sorted. A set's few planks are a list beside their drawing, and not a data table, so that they stay in the order that's drawn. The planks to choose from are plain checkboxes, since a data table's selection has no disabled rows and its phone cards would be tall, and the combobox's picker is for finding an option by typing.

## Putting it online
Stet's pages are experimental. Run `stet accept` after changing a saved type. Back up before an upgrade, since an earlier release may refuse the data afterward, as one from before gone planks does.

For a hosting service, run `stet release --verify --target x86_64-linux-gnu` and then `stet deploy docker`, which adds a Dockerfile and out/backup. Ship everything in out/, and give it these settings. `stet doc DEPLOY BACKUPS` has the rest.
- HOST=0.0.0.0 serves other machines, and PORT is 8080 by default. HOSTS lists the names that people call it by, separated by commas, such as notes.example.com or a router's nas.lan or nas.fritz.box. The server refuses any other, apart from an address or a local name such as localhost.
- STET_BEHIND_PROXY=https says that a proxy in front of it handles TLS. With no proxy, as on a local network, set it to `none`. Passwords and cookies then travel unencrypted. Don't let a proxy compress the replies under /_calls, since their sizes could then give prices away.
- DATA is the folder that it saves in, which has to be on a disk that lasts. After the first start, set DATA_THERE=1, so that it won't start empty if that disk is missing. Back it up with `out/backup --from FOLDER --to NEW_FOLDER`, and never with cp.
- ADMIN_EMAIL and ADMIN_PASSWORD add an admin. Use an address that's yours, since its mail can reset the password. If no admin can sign in, a new address adds another.
- SMTP is the mail relay's HOST:PORT, and SMTP_LOGIN is user:password@HOST if it needs a login. MAIL_FROM is the sender's address, and SITE_URL is where a mail's links lead.

# Boards for One Tabletop

This web app helps a table shop buy lumber. A tabletop looks best when all of its planks come from one log, since the grain then matches.

The shop's buyer posts the tops that are to be built, and sawyers list their planks by log. The app finds each log that can make a whole top, and suggests a set of its planks. The buyer compares those sets by price and waste, and accepts one. Its sawyer then gets an email. Sawyers never see each other's prices.

## Buying your first top
Build the server and start it. It saves in the folder data/, which is empty the first time.

    stet build
    ADMIN_EMAIL=admin@example.com ADMIN_PASSWORD=walnut-table-36 SMTP=log tmp/main

`SMTP=log` prints each email in the terminal, and sends none. Open http://127.0.0.1:8080, where you'll first play a sawyer, and then the buyer.

1. Press **Create an account**. Enter the email `eli@example.com`, the name `Eli Yoder` and the password `quarter-sawn-oak`, and press **Join**. Enter the code that the terminal prints, and press **Join** again.
2. Under **My logs**, press **Add a log**. Give it the mark `W14` and the wood Walnut, and press **Next: its planks**.
3. Enter each of these planks, and press **Offer plank** after each. Sizes are in inches.

   | Plank no. | Length | Width | Thickness | Price ($) |
   |-|-|-|-|-|
   | 1 | 96 | 13 | 2 | 100 |
   | 2 | 96 | 13 | 2 | 100 |
   | 3 | 96 | 13 | 2 | 100 |
   | 4 | 96 | 12 | 2 | 80 |

4. Press **Sign out**, and sign in as `admin@example.com` with the password `walnut-table-36`.
5. Press **Post a top**. Name it `Dining`, choose Walnut, and enter a length of `72`, a width of `36` and a thickness of `1 1/2`. Leave the trim at 1/4, and press **Post**.
6. The top's screen shows two sets from W14. Taking the widest planks first gives 1, 2 and 3, for $300.00. The cheapest set, which is open, has **planks 1, 2 and 4, for $280.00**. They're 36 1/2” wide once both edges of each are trimmed.
7. Press **Accept for $280.00**, and then **Accept**. The order opens, ready to print, and the terminal shows the email that asks Eli to set those planks aside.

## What else it does
- The buyer can press **Choose planks** to pick a log's planks by hand.
- The buyer marks an order as received, or cancels it. When canceling, they can report planks gone, and those stay off the board until their sawyer puts them back.
- While an order is awaited, it says if the sawyer has changed the log's drying or note.
- A sawyer can price all of a log's unsold planks at once, by the board foot.
- Anyone who confirms an email address may join as a sawyer, and so can read the posted tops. Under **People**, buyers can invite and disable sawyers. Admins also invite buyers and give roles, and can demote or disable each other.

## Limits
- A size with a missed space isn't always caught. `71/2` is refused, but `13/16` is taken as written, even if 1 3/16 was meant. So are `11/16`, `15/16` and a sawyer's quarters, such as `12/4`. A size that an earlier release saved with a missed space stays as it was saved.
- `1 5/4` is read as 2 1/4”.
- Plain addresses can look alike. They're shown in small letters, and nobody can join with a character outside ASCII, but e1i@example.com, with a digit, may still pass for eli@example.com.
- A screen that's left open marks a top's day as passed only after a reload.
- Search finds a price by `350`, but not by `$350.00`.
- A very long name can push the sets' prices out of view.
- The question before giving a sawyer a role in the shop has only their name.
- A sawyer who is disabled when their order is canceled is never emailed about it.
- An unused invitation ends once its sender could no longer send it, but not if it was sent before the app kept senders. That one stays until someone invites that person again or sets their role. So after upgrading, look under People for "Invited", and delete any that you don't expect.

## What's proved
The proofs are about the server. Here a plank is *on offer* if it's neither sold nor reported gone, and its sawyer hasn't been disabled or joined the shop.

- **Every suggested set makes its top.** Its planks are on offer from one log of the top's wood, each once, at their saved sizes and prices. Each is long and thick enough, and together they reach the full width after trimming.
- **No log is missed, and no choice costs less.** The buyer gets a widest-first set from every log that can make the top, and the right shortfall for every other log of that wood with planks on offer. No choice of a log's planks makes the top for less than that log's lowest-priced set. The sets come in order of price, and then of waste.
- **The buyer gets what their page sent.** Accepting goes through just when a buyer asks, the top still needs lumber, the top and the log's details are as sent, and the planks make the top and are each on offer at the size and price sent. It then orders all of those planks, and no others.
- **No plank serves two tables.** While an order stands, its top, its planks and their prices can't change, and a received order can't be canceled.
- **Canceling frees the order's planks,** apart from those that the buyer reports gone. A gone plank is never ordered, and only its sawyer can put it back or withdraw it.
- **Repricing saves the preview that was sent,** just when its log's sawyer sends one that's right to the cent for the planks as they are now. Sold planks keep their prices.
- **The page is sent what's saved.** That covers the open tops, a log's planks, an order, and any change to an awaited order's log. It's also sent what it needs to tell just when some planks would leave another top without a set.
- **Only a buyer or an admin changes a top or an order,** and only its sawyer changes a log, or its planks' sizes and prices. Each such change leaves unrelated tops, logs, planks and orders alone.
- **Prices and phones stay private.** No answer to a sawyer about logs, tops or orders depends on another sawyer's price, even if they send a guess at it. None depends on someone else's phone, unless that's the buyer's or the sawyer's on an order that the asker may see. An email about an order is only queued for its own sawyer.

The proofs take Stet's store and accounts on trust, and say nothing of a panic, a failing disk or how long a reply takes. The rules about changes cover what this version saves. The privacy proofs cover the calls that src/privacy.stet lists, and the compiler stops any other from reading a price or a phone, though new code in src/state.stet or its parts could still read the table of phones. They don't show that no change copies a secret to where others can read it.

Some rules are also checked as the server runs. Each saved order is measured against its top, and a new release won't start on rows that break `State.invariants`. On every call, the server checks that an address goes to the shop with no capitals from A to Z, that an unusual one is marked, and that nobody joins or is invited with one.

## What's only tested
- **All that the page does is only tested.** That includes showing what it was sent, sending what it showed, saying that a set has changed, the warnings, the ticks, the totals and the drawings.
- **So are the emails:** that one is queued at all, its wording, and its delivery when the mail fails.
- **So are accounts:** that an invitation ends when it should, that the record of who is still selling follows each account, and that no sawyer learns an email address.
- **So is the rest of the server.** That includes reading sizes, that an edit saves what was typed, that a screen that's behind can't overwrite or remove something newer, the count toward a sawyer's 500 logs, races, lost replies and crashes. src/model.tests compares the server with a plain model on generated actions.
- **Speed is measured.** test/full_logs.py fails if the built server takes a second to answer for a 96” top with 50 logs of 99 planks, or to reprice one of those. It doesn't time the browser.

## Working on it
Use `stet run --watch`, `stet test` and `stet prove`. They need Node 22.15 or later, and some tests need Chromium. NOTES.md has the rules, and AGENTS.md says where the code and its tests live.

The page uses Stet's look, data tables, dialogs, toasts, icons and avatars. It leaves out extra/zoomable, since each drawing fits whole, and the combobox, since twelve woods fit a select. No row has enough buttons for a menu, and the set table chooses the open set in place of tabs, so that the sets can be sorted. A set's few planks are a list beside their drawing, and not a data table, so that they stay in the order that's drawn. The planks to choose from are plain checkboxes, since a data table's selection has no disabled rows and its phone cards would be tall, and the combobox's picker is for finding an option by typing.

## Putting it online
Stet's pages are experimental. Run `stet accept` after changing a saved type. Back up before an upgrade, since an earlier release may refuse the data afterward, as one from before gone planks does.

For a hosting service, run `stet release --verify --target x86_64-linux-gnu` and then `stet deploy docker`, which adds a Dockerfile and out/backup. Ship everything in out/, and give it these settings. `stet doc DEPLOY BACKUPS` has the rest.
- HOST=0.0.0.0 serves other machines, and PORT is 8080 by default. HOSTS lists the names that people call it by, separated by commas, such as notes.example.com or a router's nas.lan or nas.fritz.box. The server refuses any other, apart from an address or a local name such as localhost.
- STET_BEHIND_PROXY=https says that a proxy in front of it handles TLS. With no proxy, as on a local network, set it to `none`. Passwords and cookies then travel unencrypted. Don't let a proxy compress the replies under /_calls, since their sizes could then give prices away.
- DATA is the folder that it saves in, which has to be on a disk that lasts. After the first start, set DATA_THERE=1, so that it won't start empty if that disk is missing. Back it up with `out/backup --from FOLDER --to NEW_FOLDER`, and never with cp.
- ADMIN_EMAIL and ADMIN_PASSWORD add an admin. Use an address that's yours, since its mail can reset the password. If no admin can sign in, a new address adds another.
- SMTP is the mail relay's HOST:PORT, and SMTP_LOGIN is user:password@HOST if it needs a login. MAIL_FROM is the sender's address, and SITE_URL is where a mail's links lead.

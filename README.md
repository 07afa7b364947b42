# Boards for One Tabletop

A table shop's lumber board. The buyer posts the tops that are to be built, and sawyers list their planks by the log that each came from. For every log, the board takes the planks that are long and thick enough, widest first, until they span the top after trimming. The buyer compares those sets by price and waste, sees each drawn to scale, and accepts one. Its sawyer gets an email, and the order can be printed for the workshop.

## Starting it

    stet build
    ADMIN_EMAIL=you@example.com ADMIN_PASSWORD=… SMTP=log tmp/main    # then open http://127.0.0.1:8080

Sign in as that admin to post tops, or to invite a buyer under People. Anyone else who joins is a sawyer, and `SMTP=log` prints the code that they'd be mailed. Buyers can invite and disable sawyers. Admins also give roles, and can demote or disable each other.

To work on it, use `stet run --watch`, `stet test` and `stet prove`. They need Node 22.15 or later, and the test of the drawings needs Chromium.

## What's proved
- **A log's set.** Given a log's planks on offer, the set has only those planks, each once, and the log is of the top's wood. Each plank is long and thick enough, and together they reach the full width with both edges of each trimmed. None is passed over for a narrower one, and none could be left out. Every log that can make the top gets a set. Fetching the logs and their planks is only tested, and so is the choice between equally wide planks.
- **All or none.** Whichever mutation saves an order sells every plank that it lists, and a plank is only sold as part of an order. Canceling frees them all. That the list is the set which the buyer saw is only tested.
- **No plank serves two tables.** No two orders ever list the same plank.
- **A deal stays as it was made.** While an order stands, its top, its planks and their prices can't change, and a received order can't be canceled.
- **Who may change what.** Only a buyer or an admin can change a top or an order. Only its sawyer can change a log, or its planks' sizes and prices. That rests on `roles.is_buyer`, and on the role that signing in supplies.
- **Who may read a price.** One function can read a saved price, and it answers only the price's sawyer and the shop's people.

The proofs take Stet's store and accounts on trust, and cover what this version saves. That an order's planks make its top is also checked each time that one is saved.

## What's only tested
- **That no reply gives a price away indirectly.** A test plays one scene at two prices, and compares all that another sawyer is sent.
- **What happens between people:** races, screens that are behind, lost replies, crashes, and strangers who call the server directly.
- **The page and the mail,** including reading sizes, and every total, waste figure, warning and drawing.

## Finding your way
NOTES.md has the rules and the open questions. share/matching.stet chooses a set, src/state.stet has the saved data and its rules, and src/access.stet says who may see what. The other files in src/ export what the screens in site/src/ call.

The page uses Stet's look, data tables, dialogs, toasts, icons and avatars. It leaves out extra/zoomable, since each drawing fits whole, and the combobox, since twelve woods fit a select. No row has enough buttons for a menu, and the set table chooses the open set in place of tabs, so that the sets can be sorted. A set's few planks are a list beside their drawing, and not a data table, so that they stay in the order that's drawn.

## Putting it online
Stet's pages are experimental. Run `stet accept` after changing a saved type.

For a hosting service, run `stet release --verify --target x86_64-linux-gnu` and then `stet deploy docker`, which adds a Dockerfile and out/backup. Ship everything in out/, and give it these settings. `stet doc DEPLOY BACKUPS` has the rest.
- HOST=0.0.0.0 serves other machines, and PORT is 8080 by default. HOSTS lists the names that people call it by, separated by commas, such as notes.example.com or a router's nas.lan or nas.fritz.box. The server refuses any other, apart from an address or a local name such as localhost.
- STET_BEHIND_PROXY=https says that a proxy in front of it handles TLS. With no proxy, as on a local network, set it to `none`. Passwords and cookies then travel unencrypted.
- DATA is the folder that it saves in, which has to be on a disk that lasts. After the first start, set DATA_THERE=1, so that it won't start empty if that disk is missing. Back it up with `out/backup --from FOLDER --to NEW_FOLDER`, and never with cp.
- ADMIN_EMAIL and ADMIN_PASSWORD add an admin. Use an address that's yours, since its mail can reset the password. If no admin can sign in, a new address adds another.
- SMTP is the mail relay's HOST:PORT, and SMTP_LOGIN is user:password@HOST if it needs a login. MAIL_FROM is the sender's address, and SITE_URL is where a mail's links lead.

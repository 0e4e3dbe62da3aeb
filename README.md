# In Whose Reign

A dating reference for a Cairo storeroom. Catalogers record each object's date as it's inscribed, such as "Year 27 of Horemheb", and researchers enter published chronologies. The app shows the object's calendar year under every one, flags a year that's beyond the reign, and says whether the order of any two objects is agreed or depends on whose chronology you follow.

It also converts dates in both directions, draws the chronologies side by side, takes reigns pasted from a spreadsheet, and keeps a history of each object and chronology. The screens are in English, and names, notes and numbers can be typed in Arabic. NOTES.md has the rules.

## Starting it
You need Stet, and Node 22.15 or later.

    ADMIN_EMAIL=you@example.com ADMIN_PASSWORD='a long password' stet run --watch

Open http://127.0.0.1:8081 and sign in. Press "Load the samples" to look around, and invite others under People. Until mail is set up, the server prints each invitation's link. It starts with no settings too, but nobody can sign in before there's an admin.

    stet prove              # proves the claims
    stet test --scripts     # runs the tests, some of them in Chromium

## What's proved, and what's tested
**Proved for every date and chronology,** in share/:
- There is no year zero. Year 1 of a reign is its starting year, and each later one is the next on the calendar, with 1 CE straight after 1 BCE.
- An inscribed year is flagged exactly when it's beyond the reign's length, and it's counted on like any other.
- An order depends on the chronology exactly when one chronology puts an object first, and another that dates both doesn't put that object first. It's never called agreed while one has it otherwise. No date is in dispute with itself, and nor are two years of one reign.
- A calendar year that's converted to a year of a reign converts back to itself.

That the queries pass those functions the right objects and every chronology, and that the screens show their answers, is only tested.

**Proved for every change that the server can make,** in src/state.stet and src/rules.stet:
- Only a researcher or an admin who maintains a chronology can edit or delete it. The one exception is that any admin may change who maintains it, without adding themselves.
- A change to a chronology never alters or removes an object.
- Only catalogers and admins change objects or say where they're kept. A correction keeps the earlier record, and only an admin or the cataloger who entered an object can delete it.
- A reader can't change the list of rulers.

It's also proved that the one function that can read where an object is kept answers only for a cataloger or an admin. These proofs take the word of Stet's store and accounts, and don't show that a fair request is accepted or saves what was typed, which is tested.

**Checked on every change, and tested:** each ruler that an object or a chronology names is listed, names are unique, no object is given an inventory number that's blank or that another has, and each change to a chronology adds to its history.

**Only tested:** everything on the page, which inventory numbers count as the same, opening a storeroom that already has twins, searching and sorting, reading pasted reigns, the spreadsheet, sign-in, screens that are out of date, people acting at once, lost replies and restarts. test/full_storeroom.py tries the built server with 3,000 objects and 8 chronologies. With 20,000, the slowest query that it times took about 0.13 seconds.

## The code
- share/ has the calendar, the dating and the ordering, as plain functions. Start there.
- src/ is the server. state.stet has what's saved, rules.stet how it may change, and access.stet who may do what. Most other files export what one screen calls.
- site/ is the page, which starts in site/src/app.stet.

The page uses Stet's look, data_table, combobox, dialog, menus, toasts, icons, avatar and relative_time. It leaves these, which might have fitted:
- sortable, since reigns go by their years and not by hand.
- zoomable, since the drawings show one dynasty or two reigns at a time, and their labels have to stay readable.
- diff_view, which compares documents, where a correction changes a few short fields.
- tabs, since there may be thirty dynasties to choose from.
- data_table's grid, since a pasted list has to add rows and be previewed as a whole.

## Putting it online
Stet's pages are experimental, and `stet doc KNOWN.pages` lists their known bugs.

For a hosting service, run `stet release --verify --target x86_64-linux-gnu` and then `stet deploy docker`, which adds a Dockerfile and out/backup. Ship everything in out/, and give it these settings. `stet doc DEPLOY BACKUPS` has the rest.
- HOST=0.0.0.0 serves other machines, and PORT is 8080 by default. HOSTS lists the names that people call it by, separated by commas, such as reigns.example.com or a router's nas.lan or nas.fritz.box. The server refuses any other, apart from an address or a local name such as localhost.
- STET_BEHIND_PROXY=https says that a proxy in front of it handles TLS. With no proxy, as on a local network, set it to `none`. Passwords and cookies then travel unencrypted.
- DATA is the folder that it saves in, which has to be on a disk that lasts. After the first start, set DATA_THERE=1, so that it won't start empty if that disk is missing. Back it up with `out/backup --from FOLDER --to NEW_FOLDER`, and never with cp.
- ADMIN_EMAIL and ADMIN_PASSWORD add an admin. Use an address that's yours, since its mail can reset the password. If no admin can sign in, a new address adds another.
- Any admin can demote or disable any other.
- SMTP is the mail relay's HOST:PORT, and SMTP_LOGIN is user:password@HOST if it needs a login. MAIL_FROM is the sender's address, and SITE_URL is where a mail's links lead.

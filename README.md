# In Whose Reign

This is a dating reference for a Cairo storeroom. An ancient inscription often gives a year of a ruler's reign, such as "Year 27 of Horemheb", and scholars disagree about when each reign began. So catalogers record each object's date just as it's inscribed, and researchers enter the published chronologies, each of which is a list of reigns with their starting years and lengths.

The app then shows each object's calendar year under every chronology, and flags a year that's beyond the end of the reign. For any two objects, it says whether their order is agreed or depends on whose chronology you follow.

It also converts dates in both directions, draws the chronologies side by side, and keeps a history of each object and chronology. The screens are in English, and names, notes and numbers can be typed in Arabic. NOTES.md has the rules in detail.

## Starting it
You need Stet, and Node 22.15 or later. Run this in the project's folder, with an address and a password of your own:

    ADMIN_EMAIL=you@example.com ADMIN_PASSWORD='a long password' stet run --watch

Open http://127.0.0.1:8081, and sign in with those. You are then the admin, who can do the work of both a cataloger and a researcher. The server starts with no settings too, but nobody can sign in before there's an admin.

To let others in, invite them under People. Until mail is set up, `stet run` prints each invitation's link for you to pass on. The built server only prints it with SMTP=log, and otherwise can't invite anyone until it can send mail.

## Dating an object
1. Press "Load the samples" in the catalog. They are made up, and can only be loaded while there are no rulers or chronologies.
2. Open Sample 7, which is inscribed with Year 27 of Horemheb. The three chronologies date it like this, and the last flags it, since it gives Horemheb only 15 years.

   | Chronology | Calendar year | Flag |
   |-|-|-|
   | Sample High | 1303 BCE | |
   | Sample Middle | 1297 BCE | |
   | Sample Low | 1280 BCE | 12 years beyond the reign |

3. Go to Compare, and pick Sample 3 and Sample 4. The answer is "It depends on the chronology", since Sample 4 is the earlier under Sample High, and Sample 3 is the earlier under the other two.
4. To date an object of your own, press "Enter an object" in the catalog. Give it the number JE 1, the description Stela, the ruler Seti I and the year 4, and press "Add to the catalog". It's dated 1299, 1291 or 1287 BCE.

For real work, press "Enter a chronology" under Chronologies, and add its reigns one at a time or paste them from a spreadsheet. An object's ruler has to be listed first, under Rulers or by such a paste.

## Importing a register
A cataloger or an admin presses Import in the catalog, chooses a file that was saved as "CSV UTF-8", reads what each row would do, and saves it. This file imports once the samples are loaded, or its two rulers are listed:

    Number,Description,Ruler,Year of the reign,Wording,Findspot,Note,Place
    JE 2,"Graffito, in ink",Horemheb,٢٧,"Year 27, day 9",Medinet Habu,,Shelf 9
    JE 3,خاتم,Seti I,,,,Only the cartouche survives,

Only Number is required, though a new object also needs a description and a ruler. A row with a taken number means that object, and only corrects it if you tick "Also correct the objects that differ". So you can edit the download and import it again.

## Checking the shelves
As a cataloger or an admin, press "Download all", sort the whole sheet by its Place column, and walk along with the list. Then mend the places that were wrong, save it as "CSV UTF-8", and import it with "Also correct the objects that differ" ticked, once you've checked in the preview that it undoes nothing that a colleague has changed meanwhile.

## What's proved, and what's tested
A rule is proved if Stet has shown that it holds for every input, and tested if it has only been tried on examples. In short, the calendar's arithmetic, the flags and the order of two objects are proved. It's also proved who may change an object or a chronology, that the server lets no edit of one overwrite a change unseen, and that only catalogers and admins are told where an object is kept. Signing in, reading a file or a paste, and nearly all of the page are only tested. These commands check both:

    stet prove              # proves the claims
    stet test --scripts     # runs the tests, some of them in Chromium

Two limits apply to all the proofs:
- The proofs assume that Stet's store and accounts work, and that a call has enough time and memory. A call that's proved to answer can still be refused in a very large storeroom.
- Apart from Compare's headlines, nothing is proved of the page. It's only tested that it shows the server's answers rightly, that a form sends just what was shown, typed or picked, and that it shows a colleague's change before it replaces one. So are how a year is written out, the direction in which a number is drawn, that a quoted text is drawn in order, and that a search is never called unsaved.

**Proved for every date and chronology,** in share/:
- There is no year zero. Year 1 of a reign is its starting year, and each later one is the next on the calendar, with 1 CE straight after 1 BCE.
- An inscribed year is flagged exactly when it's beyond the reign's length, and it's counted on like any other.
- An order is agreed exactly when two or more chronologies date both objects, and all of those give that order.
- An order depends on the chronology exactly when one chronology puts an object first, and another that dates both doesn't put that object first. No date is in dispute with itself, and nor are two objects of one ruler.
- An object with no year is never called earlier or later than another of the same ruler. If the chronology flags the other's year, either could be earlier.
- The answer is "No chronology can put them in order" exactly when two or more date both, none puts either first, and at least one says that either could be earlier.
- On the page, that headline, "Agreed" and "It depends on the chronology" each appear just when they should. That the words after "Agreed" name the right object as the earlier is only tested.
- A calendar year that's converted to a year of a reign converts back to itself.

**Proved of the server's answers,** whatever is saved:
- Compare and an object's screen answer for any objects that exist. They give those objects as they're recorded now, dated under every chronology, and Compare's verdict rests on all of them.
- An object's disputes count just the objects whose order with it depends on the chronology, once each and never itself. Twenty of them are listed, or all if there are fewer.
- The catalog answers any search that isn't too long. It finds just the objects that pass its search and filters, once each, and dates them under every chronology. Whether a search's words or number match an object, the order of the rows and the cut into pages are only tested.
- The download has one row for each object, with its record, and its year and flag under every chronology. The compiler checks that downloading can't save anything.
- A cataloger's or an admin's download also has each object's place as it's noted now, under Place and straight after Note. Nobody else's has that column. Writing the cells as a file, with any ', is only tested, and so are the headings of the record's columns.

**Proved for every change that the server can make,** in src/state.stet and src/rules.stet, and so for any mutation that's added later:
- Only a chronology's maintainers can edit or delete it, and only while they're researchers or admins. The one exception is that any admin may change who maintains it, without adding their own account.
- A change to a chronology never alters or removes an object. Unless it's a deletion, it adds a line to the chronology's history, in the name of whoever made it. What that line says is only tested.
- Only catalogers and admins change objects or say where they're kept. A correction keeps the earlier record, and only an admin or the cataloger who entered an object can delete it.
- No object is given an inventory number that's blank, or that another has.
- A reader can't change the list of rulers. A ruler is never renamed, or removed while an object or a chronology names them.

**Proved of each mutation that exists today:**
- Entering or correcting an object saves every field as it was typed, the year included, and changes no other object. The ruler that's saved is a listed one who has the typed name or spelling. Of several, it's the one whose name is written as it was typed, or else the first in the list.
- A cataloger's entry is accepted if its number is free and its ruler is listed. So is their correction, if the record is still as they saw it.
- Nobody's edit of an object, a ruler or a chronology overwrites a change that they haven't seen. An edit, a paste or a deletion only goes through if what it replaces is as the page says it was seen. That goes for an object's place too, when it's set or the object is deleted. Adding an object, a ruler, a chronology or a reign replaces nothing, and choosing a maintainer affects only that person.
- A maintainer, a reign, a chronology or an object is gone once its removal has been accepted. Deleting a chronology deletes its history, and no other's.
- A paste saves every reign that its preview showed as a change, and lists each new ruler with their dynasty. That the preview has every pasted line, and reads it rightly, is only tested.
- An edit of a ruler saves the dynasty as it was typed, but for its spacing. The ruler then goes by each typed spelling that's visible, and has no spelling that wasn't typed. One that they had is kept just as it was written, if it was left in.

**Proved of an import,** once its file has been read into cells:
- A row that's called new has a free number. Any other that isn't a mistake means the object with that number, or among twins the one that's written exactly so, and no two rows mean one object. Each field is as its cell has it, the ruler being the one who's meant, and a missing column leaves its field alone.
- The preview has a line for each row. It gives a new row's whole record and place, and for one that differs, just the fields that would change, before and after.
- A save only goes through if no row is a mistake, and its changes have the same checksum as those that were previewed. It then enters every new row, corrects and moves every object that differs if that was asked for, and changes no other object, place, ruler or chronology. Each entry and correction is in the user's name, and keeps the earlier record.
- A row that repeats an object's whole record, and its place if there's such a column, never enters or changes anything, even among twins and look-alikes.

So an import saves just what was previewed as long as different changes have different checksums. That's only tested: nothing proves that the checksum, a SHA-256 hash, takes in every change. Stet's store sees to it that a failed save leaves nothing behind, which is tested with crashes. These are only tested too: reading the file into cells, with the removal of each ', and so that a whole download comes back as it was; reading a year's digits; that a fair row isn't called a mistake; the reasons, the flags and the counts; and that the file isn't kept.

**Proved of inventory numbers,** in src/same_numbers.stet: invisible characters, the script of a digit, the kind or width of a gap, and a gap that isn't between two digits make no difference. A gap between digits is kept, and so is every visible character, in its order. The last step of comparing two numbers is Stet's `unicode.name_key`, and it's only tested that this ignores case and doesn't make different numbers match. Which characters count as digits, spaces or invisible is only tested too.

**Proved of where objects are kept:**
- Outside src/state.stet, only one function can read a place or tell whether one has been noted, and it answers only for a cataloger or an admin. That goes for routes that are added later too, by the claims in src/main.stet.
- Noting, changing or forgetting a place makes no difference to a reader's or a researcher's reply or refusal, for each call that src/privacy.stet lists. Those are the download, setting a place, deleting an object, previewing an import, and all the queries but the two that list people. A test compares every route's replies with and without a place.

Neither covers timing, or what an open page is sent. A test shows that it's sent nothing when a place is noted, unless its user may know.

**Checked on every change, and tested:** each ruler that an object or a chronology is given is listed, no ruler or chronology is given a name or a spelling that's blank or that another has, a chronology has a maintainer, and only an admin sets someone else's name.

**Everything else is only tested.** That includes the rest of the page, which names count as the same or as blank, that a refusal gives the right limit, opening an earlier release's storeroom, reading on through a history, the timeline, finding who reigned in a year, that other fair requests are accepted, sign-in and invitations, people acting at once, lost replies and restarts.

test/full_storeroom.py tries the built server with 3,000 objects and 8 chronologies. With 20,000, the slowest call that it times took under 0.1 seconds. It also imports the largest files, of 10,000 rows, and each preview or save took under a second. A download of 20,000 objects with their places took under 0.1 seconds.

## Limits
### Size
- The catalog works with 100,000 objects and 8 chronologies, but with 150,000 it's refused for lack of memory. With 20,000 objects, it works with 60 chronologies, but not with 100.
- An import has up to 10,000 objects and 5,000,000 bytes, so a larger download has to be split first. Its request may use 1 GiB of memory and write 512 MiB, which counts the whole history of each object that it corrects. Past that, it saves nothing.
- The download's request may use 1 GiB of memory too, and needs about three times the file's size.
- An object's corrections have no limit, and each one writes the object's whole history to the disk again. That's harmless for dozens, but 600 of the largest size took 4 GB.

### Importing and downloading
- Importing an out-of-date download enters a deleted or renumbered object again, even with no tick, since its row counts as new.
- A file that has been cut short isn't noticed, so a last cell of "Shelf 42" may be read as "Shelf 4".
- In a preview's new row, a line break that's a lone CR is drawn as nothing, though it's saved.
- A chronology that's called Place or Note is only told from the object's own column by its "years beyond the reign" column. If you delete just that one from a download, the calendar years are previewed as places or notes, or the file is refused.
- The download marks a cell such as 007 as text with a ', which an import removes. But if you change `'007` to `'007 b`, which needs no mark, the ' stays and is saved. The preview shows it.
- The download doesn't mark an inventory number or a place such as MAR12 as text, so a spreadsheet may open it as a date.

### Pasting reigns
- A year that's written as 1,290 isn't always caught. `Seti I, 1,290, 12 years` is read as a reign of 290 years from 1 BCE. The preview shows each line's years, so check them before you save.
- The preview doesn't show a new ruler's dynasty. So `Caligula, 37, 5, CE` is saved as a reign from 37 BCE, in the dynasty "CE".

### People and histories
- Anyone can take another person's name, and their own changes then appear under it.
- An admin's invitations still work after that admin has been disabled.
- An admin can't make themselves a chronology's maintainer, but is trusted not to invite a second address of their own and add that. The chronology's history would show it, but that maintainer can delete the chronology, and its history goes with it.
- A chronology's history says that its citation or its note was edited, but doesn't keep the old text.

### Numbers in two scripts
- An inventory number with both Arabic and Latin letters may mislead. Its parts can be drawn in another order than they were typed, so two different numbers can look alike.

## The code
- share/ has the calendar, the dating, the ordering and the comparing of names, as plain functions. Start there.
- src/ is the server. state.stet has what's saved, rules.stet how it may change, and access.stet who may do what. Most other files export what one screen calls.
- site/ is the page, which starts in site/src/app.stet.
- The tests are in the .tests files, and the helpers that they share are in src/helpers/.

The page uses Stet's look, data_table, combobox, dialog, menus, tabs, uploads' file button, toasts, icons, avatar, drafts and relative_time. It leaves these, which might have fitted:
- combobox's own field in Compare, since it can't be marked as a search, and Stet would then warn of lost text at each pick. Its list and keys are used there under a search field.
- sortable, since reigns go by their years and not by hand.
- zoomable, since the drawings show one dynasty or two reigns at a time, and their labels have to stay readable.
- diff_view, which compares documents, where a correction changes a few short fields.
- tabs on the timeline, since there may be thirty dynasties to choose from.
- uploads' queue and drop zone, since an import has one file at a time, which isn't kept.
- data_table's grid, since a pasted list has to add rows and be previewed as a whole.

## Putting it online
Stet's pages are experimental, and `stet doc KNOWN.pages` lists their known bugs.

For a hosting service, run `stet release --verify --target x86_64-linux-gnu` and then `stet deploy docker`, which adds a Dockerfile and out/backup. Ship everything in out/, and give it these settings. `stet doc DEPLOY BACKUPS` has the rest.
- HOST=0.0.0.0 serves other machines, and PORT is 8080 by default. HOSTS lists the names that people call it by, separated by commas, such as reigns.example.com or a router's nas.lan or nas.fritz.box. The server refuses any other, apart from an address or a local name such as localhost.
- STET_BEHIND_PROXY=https says that a proxy in front of it handles TLS. With no proxy, as on a local network, set it to `none`. Passwords and cookies then travel unencrypted.
- DATA is the folder that it saves in, which has to be on a disk that lasts. After the first start, set DATA_THERE=1, so that it won't start empty if that disk is missing. Back it up with `out/backup --from FOLDER --to NEW_FOLDER`, and never with cp.
- ADMIN_EMAIL and ADMIN_PASSWORD add an admin. Use an address that's yours, since its mail can reset the password. If no admin can sign in, a new address adds another.
- Any admin can demote or disable any other.
- SMTP is the mail relay's HOST:PORT, and SMTP_LOGIN is user:password@HOST if it needs a login. MAIL_FROM is the sender's address, and SITE_URL is where a mail's links lead. With SMTP=log, each mail is printed and not sent.

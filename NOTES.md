# Notes

## Rules that must always hold

### Who may see and do what
| | Reader | Cataloger | Researcher | Admin |
|-|-|-|-|-|
| See objects, rulers and chronologies, and compare dates | yes | yes | yes | yes |
| Enter objects and correct any of them, by hand or by an import | | yes | | yes |
| Delete an object | | one that they entered | | yes |
| See and set where an object is kept | | yes | | yes |
| Add rulers, edit their dynasty and spellings, and remove unused ones | | yes | yes | yes |
| Enter a chronology | | | yes | yes |
| Edit or delete a chronology | | | one that they maintain | one that they maintain |
| Choose a chronology's maintainers | | | one that they maintain | yes, but can't add themselves |
| Invite people, give roles and load the samples | | | | yes |

Only an admin is both a cataloger and a researcher. A maintainer who is no longer a researcher stays listed, but can't edit. Nobody gets in without an invitation, and someone who isn't signed in sees nothing.

### Dates
- There is no year zero. The year after 1 BCE is 1 CE.
- A year of a reign is one calendar year: year 1 is the starting year, year 2 the next, and so on. So two objects that fall in the same calendar year are never put in order.
- A length counts the last, unfinished year. A reign printed as 1279–1213 BCE has a length of 67, and year 68 is the first to be flagged.
- An inscribed year beyond a reign's length is flagged, and is never refused, shortened or moved to the next reign. It's counted on from the reign's start like any other, and a comparison that rests on it says so.
- Every object is shown under every chronology. One that doesn't list the ruler says so, and never guesses.
- An order is called agreed only if two or more chronologies date both objects, and all of those give that order. One that doesn't list both rulers has no say, and the answer names those that it rests on.
- An order depends on the chronology exactly when one chronology puts an object first, and another that dates both doesn't put that object first.
- An object with no year is never called earlier or later than another object of the same ruler.
- An object is never listed or counted in its own disputes.

### Records
- A chronology always has a maintainer, and gives each ruler at most one reign.
- Editing or deleting a chronology never changes what a cataloger recorded.
- Correcting an object keeps what it said before, with who recorded that and when. An object's or a chronology's history only goes when that is deleted.
- Nobody can give an object an inventory number that another has, however it's typed.
- Nothing that's already recorded is changed or lost by a new release. A storeroom that has twins, which are objects with the same number, or look-alikes, which are rulers or chronologies with the same name, opens with everything as it was.
- An object or a reign is only saved under a ruler whose name or spelling was typed, or who was picked, and always under their listed name.
- Nobody can add a name or a spelling that another ruler has, however it's typed.
- A ruler is never renamed, and can't be removed while an object or a chronology names them.
- Nobody overwrites or deletes a change that they haven't seen, whether it's to an object, its place, a ruler or a chronology. So saving a form changes only the fields that were edited. Before it offers "Keep mine", it shows the whole of what's now saved in that field, or says that it's blank. For a ruler's spellings, it lists them all, or says that there are none. "Keep mine" then replaces what was shown, and doesn't merge.
- Only catalogers and admins can learn where an object is kept, or whether that has been noted, even by an import. So only their download has a Place column, straight after Note. It has the place of the object in its row, exactly as it's noted, and is blank if there's none or it has been emptied.

### What the page says
- Searching for an object and picking it never says that something may be unsaved.
- Text that was typed in order to save it is kept, or its writer is told that it was lost.
- A sentence that quotes a text shows all of it, in the order that it's read, at any width. The text never begins above the words before it, and the words after it never begin above its last line. There are two exceptions: a cell that's a mistake is quoted to 160 bytes and "…", and an object's history draws a line break or a run of spaces as one space.

### Downloads and imports
- An import saves exactly what its preview showed, all of it or none.
- Downloading changes nothing that's saved, and nor does importing a fresh, unaltered download.
- An import does nothing that its user couldn't do by hand. Its entries and corrections have the same history, and the same rights to delete, as typed ones.

## Other rules that a user would notice
- An object may have no year, as when only a cartouche survives. It then spans the whole reign, and is only put in order with another ruler's date outside that.
- Compare shows each chronology's own finding, even if its answer is "No chronology can put them in order". That answer is neither agreed nor a dispute.
- Reigns may overlap or leave gaps, as in a coregency.
- Starting years, lengths and inscribed years are whole numbers from 1 to 9999, in the digits of any script.
- A chronology counts from the moment that it's entered. There are no drafts.
- In a ruler's field, Enter only takes a suggestion that has been moved to with the arrow keys. Otherwise it keeps what was typed, and may send the form. Compare's picker chooses an object and saves nothing, so there Enter takes the first.
- Where a form quotes a colleague's change, and in an import's preview, a quoted text keeps its spaces, and each LF, CR or CR LF starts a line. If it has several lines or has to wrap, it stands on lines of its own. Its quotation marks face inward, with the opening one on its first line and the closing one on its last, around Arabic too.
- A ruler's spellings are separated by commas or semicolons, Latin or Arabic.
- An import may put line breaks in a number, a description, a findspot or a place. A form shows each LF, CR or CR LF there as one space. A field that's edited is saved as it's then seen, and any other stays exactly as it's recorded. The wording and the note keep their lines.
- What's typed in an object's form stays on that device, for that account, until it's saved or canceled. A place is never kept there.
- Anyone who is signed in can read a chronology's history, newest first and 50 lines at a time, back to its being entered. No line is missed or shown twice. New changes appear at the top meanwhile, but after 50 of them the list starts again from the latest.
- A paste has up to 1,000 lines and 50,000 bytes, and is saved whole or not at all. A year with no era is BCE, a ruler who isn't listed is added, and reigns that it doesn't name stay as they are.
- A pasted line's cells are separated by tabs, or if it has none, by Latin or Arabic commas. A year that's written as 1,290 is refused if a plain whole number follows it as the length.
- A search, with its filters and sort order, has up to 32,000 bytes.

### The register's file
- A file to import may have a byte-order mark. Commas or semicolons separate its cells, whichever gives the headings a Number. It isn't kept, on the server or the device.
- The headings are in any order, and are matched as names are. None of the eight may come twice. Any other column is ignored, and the preview names it.
- A column is a chronology's, and so is ignored, if the next one has its heading with ": years beyond the reign", as in the download. So is the only column with that heading, wherever the other has been moved to.
- A row with nothing visible in it is skipped, even above the headings, and still counts in the rows' numbers. A short row's missing cells are blank.
- A cell is taken as written, spaces and line breaks included, but for the download's '.
- The download puts a ' before any cell that a spreadsheet would run as a formula or change as a number, such as 3-4, 12 3 or 007. It also puts one inside a cell, where a line or a part after a comma, a semicolon or a tab would run as a formula, and doubles a typed ' that stands in such a place. An import removes each ' that stands where the download would add one, whether or not the rest of the cell has its marks, and keeps every other. So '007 is 007 and `3;'=A;=B` is `3;=A;=B`, but 'Ain Shams 2 keeps its mark.
- A quotation mark that isn't written as a spreadsheet writes it gets the whole file refused, with its row, since the rows after it can't be told apart.

### What an import does with a row
- An object that a row means keeps its number as it's saved, whatever form of it the row has. An old invisible number has to be written exactly, as a twin's does.
- A blank cell empties its field. A ruler is never added, and a year is blank or a whole number.
- A row is a mistake if it would be refused by hand, has more cells than there are headings, even blank ones, or repeats the number of an earlier row, even one that's a mistake. Twins may each have a row. An object with an invisible number can be moved, but not corrected.
- On a phone, the preview has no label "Record" or "Changes" above a row's own fields.
- "Also correct the objects that differ" starts unticked for each new file.
- An unchanged row, or a change of place alone, adds no history.
- A save is refused, and previewed afresh, if it would now enter or correct anything but what was shown. As by hand, any change to a record stops its correction, and any change to a place stops its move. A change to a chronology, or to an object that's still left alone, stops nothing.

### When two inventory numbers are the same
- They're the same if they differ only in case, in Arabic or Latin digits, in invisible direction marks, or in spaces of any kind. But a gap between two digits counts, however wide it is, and so does punctuation. So "TR 1 23", "TR 12 3", "TR 123" and "TR 1.23" are four numbers, and "tr1 23" is the first of them.
- Digits of any other script match too, such as the Persian ۶. Other invisible characters, such as a zero-width space or a soft hyphen, are ignored as direction marks are, and make no gap. Accents count, however they're typed.
- A number that's taken is refused with the description of the object that has it, and one with nothing visible in it is refused as blank. That goes for entering and correcting alike.
- A number is saved as it was typed, and is drawn the same way everywhere: from right to left if its first letter is Arabic, and otherwise from left to right. A place is drawn like that too, and so is a search as it's typed.
- An object's own number can be corrected to another form of itself.
- Either twin can be deleted, or corrected to a free number. Its other fields can be corrected while its number stays exactly as it is, but it can't be given another form of that number. An old object whose number is invisible has to be given one when it's next corrected.
- Searching for a whole number, in any of its forms, finds the object in the catalog, and puts it first in Compare's picker. Twins both come first, starting with one that's written exactly as it was typed.

### When two names are the same
This goes for rulers' names and spellings, and for chronologies' names, wherever one is typed, picked or pasted.
- Case is ignored, so ß matches SS. So is whether an accented letter was typed as one character or two.
- The invisible characters that an inventory number ignores are ignored, and an Arabic comma counts as a Latin one. A name is still saved with them, as it was typed.
- White space of any kind at either end is ignored.
- Within a name, any run of ordinary spaces, no-break spaces (U+00A0), tabs, form feeds or line ends (CR and LF) counts as one space. It still counts, so "Seti I" and "SetiI" are two names.
- Everything else counts: accents and Arabic vowel signs, other punctuation, Arabic or Latin digits, and other kinds of space within a name, such as a thin one.
- A new name with nothing visible in it is refused as blank, and such a spelling is dropped.
- A search finds a ruler's name with either comma, and whatever is invisible in it.

### Look-alikes that an earlier release saved
- Each keeps its own objects and reigns, and can be edited or removed like any other. They're never merged, and one paste may have a line for each.
- Where several rulers match, only a name that's written as typed puts one ahead of the first in the list, and a spelling doesn't. A pasted name's spacing is tidied first.
- A name with nothing visible in it only means a ruler whose name is written exactly so.
- An edit keeps each spelling that the ruler already had and that's left in the form, even one that's invisible or a look-alike. But a ruler can't be given a new form of a name or a spelling that they share with another.
- A chronology can keep a name that's invisible or a look-alike, or be renamed to a free one. It can't be given another form of a name that it shares.

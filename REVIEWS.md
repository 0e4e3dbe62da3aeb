# Reviews

## 2027-01-09, of 89eda39

I read the server and the page's screens, and tried the built program by its calls and in Chromium. I found two bugs.

### Bugs, worst first

**1. A line break in an imported cell is lost when the field is next edited, so "Shelf 4", "12" becomes "Shelf 412".**
- Input: as a cataloger, with Horemheb listed, import and save this file. A spreadsheet writes such cells when Alt+Enter was pressed in them.

      Number,Description,Ruler,Findspot,Place
      JE 1,"Stela
      of Ptah",Horemheb,"Tomb 1
      2 m down","Shelf 4
      12"

  Open JE 1, press "Set place", type ` top` at the end, and save. Then press Correct, type `, north` at the end of the findspot, and save.
- Right answer: the forms show what's recorded, and only what was typed changes, so the 4 and the 12 stay apart. Or else the row is a mistake: NOTES.md says that an import "does nothing that its user couldn't do by hand", and these fields take no line break by hand.
- What it did: the row imported as new, and the object's screen showed "Shelf 4 12". But the forms showed "Shelf 412", "Tomb 12 m down" and "Stelaof Ptah". With no warning, it saved the place "Shelf 412 top" and the findspot "Tomb 12 m down, north". A place has no history, so the right one is gone. A field that isn't edited keeps its line break.

**2. A pasted year that's written as 1,290 can be saved as 1 BCE.**
- Input: in a chronology that you maintain, press "Paste reigns", paste `Seti I, 1,290, 12 years`, and save. The preview reads these the same way: `Seti I, 1,290, c. 12`, `Seti I, 1,290, 12?`, `Seti I, 1,290, 11.5` and `Seti I, 1,290, Dynasty 19`. So it does `Seti I, 1,290, 12`, in Latin or Arabic digits, if a direction mark (U+200F) follows the 290.
- Right answer: the line is a mistake, as a plain `Seti I, 1,290, 12` is. NOTES.md says "A year that's written as 1,290 is refused."
- What it did: it found no mistake, previewed "Seti I, 1 BCE–289 CE", and saved a reign of 290 years from 1 BCE. An object of his year 2 was then dated 1 CE. The preview does show the wrong years, but as one ordinary line among the rest.

### For the owner to decide
I saw each of these. The first five are gaps that README.md names.
- **Checking the shelves can undo a colleague's work.** After my download, a colleague moved one object to "Safe", deleted a second, and renumbered JE 4 as JE 40. Importing my unaltered file with the tick put the first back on its old shelf, with no record of "Safe". It also entered the deleted object again, and entered JE 4 as a duplicate of JE 40. Those two count as new rows, which need no tick. A preview can't tell the user's own edits from rows that are just out of date.
- **A large download can't be imported again** until it's split, as with the ticket's 20,000 objects.
- **Places such as `MAR12`, `Mar 12`, `2-Jan` and `3 PM` get no ',** and nor do `٣-٤` and `٠٠٧`. If a spreadsheet converts one, importing with the tick saves that as the place. I had no spreadsheet to try it in.
- **A chronology that's called Place can be taken for the objects' places.** I deleted its "years beyond the reign" column from a reader's download, and the preview offered to move objects to "1290–1279 BCE" and "Not listed".
- **An admin can delete anyone's chronology,** by inviting a second address of their own and making it a maintainer. README.md relies on the history to show that, but the history is deleted too.
- **Anyone can take another person's name.** A cataloger renamed herself "Admin", and her earlier entries then read as the admin's.
- **The download also puts a ' inside a cell,** where NOTES.md only says before one. The place `Room 3;=A` becomes `Room 3;'=A`, and a note's second line `- chipped` becomes `'- chipped`. An import removes those again.
- **A paste drops the dynasty of a ruler who is already listed,** even one who has none, and doesn't say so.

### What else I tried, and found right
- Dates across 1 BCE and 1 CE. The disputes of 28 objects and the page's headline for 15 mixes of findings, against a model of my own.
- A download and re-import of 4,000 records of awkward text. UTF-16, cells of megabytes, and 600,000 headings.
- A stranger, a reader and a researcher asking for places, importing and deleting. A reader signing in on a cataloger's tab.
- A colleague's change during a correction, a saved draft, a move, a deletion, a paste and an import. Two tabs, a slow network, and none.
- One import sent twice, and by three callers at once, and the server killed just after one.
- Odd years in the forms, rulers with punctuation in the catalog's filter, and the preview on a phone.
- 20,000 objects with 8 chronologies, where no call took half a second. The catalog still worked with 70 chronologies, and was refused for lack of memory with 80.

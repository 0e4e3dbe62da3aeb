# Reviews

## 2027-01-09, of 89eda39

I read the server and the page's screens, and tried the built program by its calls and in Chromium. I found two bugs.

### Bugs, worst first

**1. A line break in an imported cell is lost when the field is next edited, so "Shelf 4", "12" becomes "Shelf 412".**
- Input: as a cataloger, with Horemheb listed, import and save this file. A spreadsheet writes such cells when Alt+Enter was pressed in them.

      Number,Description,Ruler,Findspot,Place
      JE 1,"Stela
      of Ptah",Horemheb,"Tomb 1
      2 m down","Shelf 4
      12"

  Open JE 1, press "Set place", type ` top` at the end, and save. Then press Correct, type `, north` at the end of the findspot, and save.
- Right answer: the forms show what's recorded, and only what was typed changes, so the 4 and the 12 stay apart. Or else the row is a mistake: NOTES.md says that an import "does nothing that its user couldn't do by hand", and these fields take no line break by hand.
- What it did: the row imported as new, and the object's screen showed "Shelf 4 12". But the forms showed "Shelf 412", "Tomb 12 m down" and "Stelaof Ptah". With no warning, it saved the place "Shelf 412 top" and the findspot "Tomb 12 m down, north". A place has no history, so the right one is gone. A field that isn't edited keeps its line break.

**2. A pasted year that's written as 1,290 can be saved as 1 BCE.**
- Input: in a chronology that you maintain, press "Paste reigns", paste `Seti I, 1,290, 12 years`, and save. The preview reads these the same way: `Seti I, 1,290, c. 12`, `Seti I, 1,290, 12?`, `Seti I, 1,290, 11.5` and `Seti I, 1,290, Dynasty 19`. So it does `Seti I, 1,290, 12`, in Latin or Arabic digits, if a direction mark (U+200F) follows the 290.
- Right answer: the line is a mistake, as a plain `Seti I, 1,290, 12` is. NOTES.md says "A year that's written as 1,290 is refused."
- What it did: it found no mistake, previewed "Seti I, 1 BCE–289 CE", and saved a reign of 290 years from 1 BCE. An object of his year 2 was then dated 1 CE. The preview does show the wrong years, but as one ordinary line among the rest.

### For the owner to decide
I saw each of these. The first five are gaps that README.md names.
- **Checking the shelves can undo a colleague's work.** After my download, a colleague moved one object to "Safe", deleted a second, and renumbered JE 4 as JE 40. Importing my unaltered file with the tick put the first back on its old shelf, with no record of "Safe". It also entered the deleted object again, and entered JE 4 as a duplicate of JE 40. Those two count as new rows, which need no tick. A preview can't tell the user's own edits from rows that are just out of date.
- **A large download can't be imported again** until it's split, as with the ticket's 20,000 objects.
- **Places such as `MAR12`, `Mar 12`, `2-Jan` and `3 PM` get no ',** and nor do `٣-٤` and `٠٠٧`. If a spreadsheet converts one, importing with the tick saves that as the place. I had no spreadsheet to try it in.
- **A chronology that's called Place can be taken for the objects' places.** I deleted its "years beyond the reign" column from a reader's download, and the preview offered to move objects to "1290–1279 BCE" and "Not listed".
- **An admin can delete anyone's chronology,** by inviting a second address of their own and making it a maintainer. README.md relies on the history to show that, but the history is deleted too.
- **Anyone can take another person's name.** A cataloger renamed herself "Admin", and her earlier entries then read as the admin's.
- **The download also puts a ' inside a cell,** where NOTES.md only says before one. The place `Room 3;=A` becomes `Room 3;'=A`, and a note's second line `- chipped` becomes `'- chipped`. An import removes those again.
- **A paste drops the dynasty of a ruler who is already listed,** even one who has none, and doesn't say so.

### What else I tried, and found right
- Dates across 1 BCE and 1 CE. The disputes of 28 objects and the page's headline for 15 mixes of findings, against a model of my own.
- A download and re-import of 4,000 records of awkward text. UTF-16, cells of megabytes, and 600,000 headings.
- A stranger, a reader and a researcher asking for places, importing and deleting. A reader signing in on a cataloger's tab.
- A colleague's change during a correction, a saved draft, a move, a deletion, a paste and an import. Two tabs, a slow network, and none.
- One import sent twice, and by three callers at once, and the server killed just after one.
- Odd years in the forms, rulers with punctuation in the catalog's filter, and the preview on a phone.
- 20,000 objects with 8 chronologies, where no call took half a second. The catalog still worked with 70 chronologies, and was refused for lack of memory with 80.

## 2027-01-09, a second review, of c46ef1b

I looked where the review above didn't: at accounts, the rulers' and the chronologies' screens, how Arabic is drawn, and the data folder. I tried the built program by its calls and in Chromium, and found two more bugs. The code is the same, so the two above are still open.

### Bugs, worst first

**1. The catalog scrambles an inventory number that starts with Latin digits and has an Arabic letter, so different objects appear to have one number.**
- Input: here B stands for the Arabic letter ب, so that this file's own layout can't mislead. Enter or import objects whose numbers are typed in the orders `12/B/3`, `12 B`, `B 12`, `12 B 3` and `B 3 12`. Look at the catalog, and then at each object's screen.
- Right answer: each number has its parts in the order that they were typed, and looks the same on every screen. NOTES.md says "A number is saved and shown as it was typed", and README.md that numbers can be typed in Arabic.
- What it did: the object's screen is right, and reads from right to left. But the catalog moves the letter of `12/B/3` out of the middle, which is wrong in either direction. It draws `12 B` just as it draws `B 12`, and `12 B 3` just as `B 3 12`. The heading "Correct …" and the question "Delete …?" scramble `12/B/3` too. What's saved is right, and so was a number in Arabic digits.

  | Typed | Its own screen, from left to right | The catalog, from left to right |
  |-|-|-|
  | `12/B/3` | `3/B/12` | `12/3/B` |
  | `12 B` | `B 12` | `12 B` |
  | `B 12` | `12 B` | `12 B` |
  | `12 B 3` | `3 B 12` | `12 3 B` |
  | `B 3 12` | `12 3 B` | `12 3 B` |

**2. "Keep mine" erases a colleague's new spelling of a ruler, which the dialog never showed.**
- Input: load the samples. On a screen 390 pixels wide, open Rulers, edit Ay, and add the spelling `Eje`. Before you save, have a colleague add `Aye` to Ay, and save that. Then press Save, "Keep mine" and Save.
- Right answer: `Aye` is shown before it can be replaced, or both spellings are kept. NOTES.md says "Nobody's edit of an object, a ruler or a chronology overwrites a change that they haven't seen." A note, a reign's length and an object's ruler each quote the colleague's value, as in "This changed to “6” while you were editing."
- What it did: it stopped the first Save, but only said "This changed while you were editing." `Aye` was nowhere in the dialog, which covered Ay's row. Ay was then saved with `Eje` and without `Aye`, and a ruler has no history to get it back from. On a wide screen the dialog is the same, though the dimmed row can be read beside it.

### For the owner to decide
I saw each of these.
- **Enter swaps an unlisted ruler for another king.** With the samples, typing `Amenhotep I` in an object's form and pressing Enter put Akhenaten in the field, since he's also Amenhotep IV. A second Enter saved the object under him. Tab leaves the name alone.
- **A paste saves a new ruler's fourth cell as their dynasty, and its preview doesn't show that.** A spreadsheet's column of last years gave Ahmose the dynasty "1525". `Caligula, 37, 5, CE` was previewed as 37–33 BCE, and saved in the dynasty "CE". The timeline also lists "dynasty 18" apart from "Dynasty 18".
- **A paste keeps a CSV file's quotation marks,** so `"Seti I",1290,12` lists a second Seti I. The preview does call him new.
- **The timeline's key can be misread,** and a bar is only named if you hover over it. An Arabic name has its dot on the right, just where the next name's dot would be. The seventh chronology has the first one's color.
- **The built server can't invite anyone until mail is set up.** It says "This site can't send email yet." README.md says that the link is printed until then, but the built server only did that with SMTP=log, which README.md doesn't mention.
- **An admin's invitation still works after they've been disabled,** even one that makes another admin. It does show under People.
- **An import can't tell that a file was cut short.** A download that ended within "Shelf 42" previewed a move to "Shelf 4", and no mistake.
- **The catalog stops working somewhere between 100,000 and 150,000 objects,** with 8 chronologies. Its first page and Compare's picker are then refused for lack of memory, though imports and the download go on working. README.md names the gap, but only gives a size for chronologies.
- **Sorting by inscribed date goes by the codes of the name's characters.** So "Ptolemy 10" is before "Ptolemy 2", and "ahmose" and "Ḥatshepsut" are after "Ramesses V".

### What else I tried, and found right
- Inviting a taken address, links after a disabling or a new password, and two admins disabling each other at once. Back after signing out, and a second tab.
- A colleague's change during an edit of a reign, a chronology's note or an object's ruler, and while a removal or a paste was waiting to be confirmed. Going Back to another object with "Delete?" open, and a draft whose object was deleted.
- Ten tabs across a restart, Compare's picker on a slow network, Convert with none, and a paste of 1,000 Arabic lines.
- Searches with hamzas, vowel signs, tatweel, either kind of digit and direction marks, and one of 10,000 words.
- The three earlier releases' storerooms in test/: opening them, correcting each object in the form, and importing their downloads.
- A data file that was cut short or missing, a missing folder with DATA_THERE=1, and a second server on one folder. None of those was served.
- An object with 600 long corrections, and a restart with 200,000 objects, which took about a second.

I couldn't try `stet deploy docker` or out/backup, since this toolchain lacks the extra tools. There's still no spreadsheet here.

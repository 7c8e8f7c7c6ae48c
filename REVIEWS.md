# Reviews

## 9 January 2027, after merging was added (30e906e)

Two small bugs were found. Neither loses saved data or gives a wrong figure.

The built page was tried in Chromium, by mouse, keyboard and emulated touch:

- Three random visits mixed merges, pins, deletions, months, wind, Undo and Redo. The wind's order,
  the covered days, the messages and the saved closet agreed with a separate model at every step.
- Two tabs, a hidden tab, going back to the page, full storage, a damaged closet, and replacing a
  closet and getting it back.
- Backups that were cut short, opened twice, or dated in the years 1 and 9999. Odd nicknames, three
  locales and time zones, a double tap on the merge menu, and a long menu on three phone sizes.
- A merge took 2.3 s with 400 garments and ten years of diary, and 6.7 s with 1,000 and five years.

Other browsers, a screen reader, a killed browser and a tab with an older page weren't tried.

The cases below use the ticket's five garments and ten outfits, with February's days moved to
December 2026.

### Bugs

1. **A garment that was renamed in another tab blows away without a word.**
   - Input: set the wind to 1, which takes Blue jeans. In a second tab, with the first hidden, merge
     Blue jeans into Navy jeans, and give Black dress the nickname "Party dress". Go back.
   - Right: "The wind took Party dress." README.md says that no merge or pin blows a garment away
     without telling her, and that another tab's change is told "about the garments that were in the
     closet both before and after". The dress was.
   - Seen: the dress is gone, the covered days fall from 8 to 7, and there's no message.
   - Likewise, pin Blue jeans there instead, and rename Navy jeans "My jeans". My jeans blow away,
     and the message is only "Blue jeans came back."
2. **Undoing a merge that was redone leaves the wind a gust short.**
   - Input: in a calm, merge Blue jeans into Navy jeans, and press Undo. Turn the wind to 5, the
     strongest. Press Redo, which leaves it at 4, and then Undo.
   - Right: a wind of 5, and 0 of 5 garments left. README.md says that Undo puts back the gust that
     a merge took, unless the wind has been turned or calmed since, and it hasn't been since Redo.
   - Seen: a wind of 4, with White tee back on the line and in the suitcase.

### For the owner to decide

README.md names or allows each of these.

- **Should a merge carry over to a day's editor that's open in another tab?** Tick White tee and
  Blue jeans for today, merge Blue jeans into Navy jeans in another tab, and save the day. It has
  the tee alone. If she had instead swapped a day's Blue jeans for Red skirt, it's saved with both
  Navy jeans and the skirt. The editor's preview shows this, but nothing points it out.
- **An unsaved tick can go in another way too.** Tick White tee for today. In another tab, log today
  with the tee. Tick Red skirt in the first, and press Undo in the second. The tee is unticked.
- **Should the merge question say how soon Undo ends?** A reload or any change in another tab makes
  a merge final, and nothing records which days were whose. The question before replacing a closet
  warns of that, and this one doesn't.
- **Two saves at the same instant lose one,** while both tabs say that their day is logged. It took
  a script to do it, and saves that were 20 ms apart were both kept.

### Smaller things

- Nicknames that differ only in the flag of England or of Scotland are refused as one name.
- The figures write a large count in two ways, as in "1825 of 1,825 days covered".
- With a change in a day's editor, the first three presses of Escape open, close and open "Discard
  your changes?". Further presses leave it open. Its buttons still work.

## 9 January 2027, a second look at the same code (095e1da)

Four new bugs were found. The first loses saved days, but only after a save has failed. The wind's
order and the figures were never wrong. The two bugs above weren't tried again.

The built page was tried in Chromium, where the review above hadn't looked:

- What follows a failed save: storage that's full and then freed, storage that's blocked, a second
  tab, and dismissing the notice. Also a killed browser, and a tab with an older page.
- About 6,500 random presses in two windows at once, with editors, cards and questions left open
  while the other changed or replaced the closet. Nothing crashed, and the line, the suitcase and
  the slider agreed. With everything ticked, so did a separate model of the order and the figures.
- Double clicks in the editors, a held Enter, and one editor inside another. Short windows, forced
  colors, nine locales, and nicknames with control characters or half an emoji.
- Backups with a byte order mark, a repeated id or day, 30 February or extreme ids, and ones that
  were doubled, nested or 60 MB long. Each was opened or refused as it should be.

Other browsers and a screen reader still weren't tried. The cases below use the sample.

### Bugs

1. **After a failed save, Undo erases days that another tab has saved.**
   - Input: with the sample saved, fill the site's storage under another key, and log today. The
     page says that it couldn't save. Free the storage. In a second tab, log 2 and 3 October, which
     are both saved. Go back to the first tab, and press Undo.
   - Right: both days stay. README.md says that Undo lasts until "another tab changes the closet",
     and without the failed save, Undo is disabled here.
   - Seen: the first tab never shows the two days, and Undo is still enabled. Pressing it takes the
     saved diary from 86 days to 84, with no question or message. The second tab loses both days
     and its own Undo, and a reload doesn't bring them back.
   - Until that Undo, every new change in the first tab fails to save, although there's room.
2. **A double click on "Hang it and add another" hangs a second garment that she doesn't own.**
   - Input: press Add a garment, type the nickname "Gym top", and double-click that button. A double
     tap does the same, and so did clicks from 60 to 300 ms apart.
   - Right: one garment, since she described one. A double click on "Save and go back a day" acts
     once.
   - Seen: "Gym top" and "Sky tee" are both saved, each with its message. From "Something new" in a
     day's editor both are ticked too, and the day is then saved with both.
3. **In a short window, the message about what the wind took is off the screen.**
   - Input: in a window of 427 by 217, which is 1280 by 650 zoomed to 300%, press 50%, and pin Green
     floral dress from "Gone with the wind".
   - Right: she can read "The wind took Black trousers." README.md says that no pin blows a garment
     away without telling her.
   - Seen: the message begins 232 pixels down, below the window, and is fixed there. On a phone
     that's held sideways, at 844 by 300, its second sentence is cut off.
4. **In high contrast, the editors show neither colors nor ticks.**
   - Input: with forced colors on, as in Windows' contrast themes, open Add a garment, and then a
     logged day. Chromium's emulation was used.
   - Right: she can see which color is which, and what's picked. SPEC.md has her describe each
     garment by its color.
   - Seen: the 19 colors are 19 empty circles, and picked tiles look just like the rest, so only the
     preview tells. The slider's track and its bars vanish, and the calendar's key has three
     identical boxes.

### For the owner to decide

- **Should each failed save warn her?** With storage blocked, press Start my own, and dismiss "Your
  changes couldn't be saved on this device." It doesn't come back. Garments are then "on the line"
  and days are "logged", and a reload loses them all. Full storage is the same, and lost four days.
- **Is it enough that README.md warns of a killed browser?** One that was killed a second after
  "January 9, 2027 is logged" had lost that day. After eight seconds it kept it.
- **Should the page say that a suitcase isn't always the best of its size?** README.md does. With
  six garments left, the sample covers 13 days, where another six, with the same pin, cover 21. From
  10 to 15 garments the wind's choice is the best there is.

A tab with the page from before occasions did drop them all on saving, as README.md says. The owner
has settled that.

### Smaller things

- On a phone, a second tap on a calendar day can land on "Clear this day", which doesn't ask. Taps
  400 ms apart cleared the day, with a message, and taps 200 ms apart didn't.
- A search for "Grandma’s", with the curly apostrophe that some phones type, doesn't find "Grandma's
  scarf".

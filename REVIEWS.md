# Reviews

## 9 January 2027, after merging was added (30e906e)

Two small bugs were found. Neither loses saved data or gives a wrong figure.

The built page was tried in Chromium, by mouse, keyboard and emulated touch:

- Three random visits mixed merges, pins, deletions, months, wind, Undo and Redo. The wind's order,
  the covered days, the messages and the saved closet agreed with a separate model at every step.
- Two tabs, a hidden tab, going back to the page, full storage, a damaged closet, and replacing a
  closet and getting it back.
- Backups that were cut short, opened twice, or dated in the years 1 and 9999. Odd nicknames, three
  locales and time zones, a double tap on the merge menu, and a long menu on three phone sizes.
- A merge took 2.3 s with 400 garments and ten years of diary, and 6.7 s with 1,000 and five years.

Other browsers, a screen reader, a killed browser and a tab with an older page weren't tried.

The cases below use the ticket's five garments and ten outfits, with February's days moved to
December 2026.

### Bugs

1. **A garment that was renamed in another tab blows away without a word.**
   - Input: set the wind to 1, which takes Blue jeans. In a second tab, with the first hidden, merge
     Blue jeans into Navy jeans, and give Black dress the nickname "Party dress". Go back.
   - Right: "The wind took Party dress." README.md says that no merge or pin blows a garment away
     without telling her, and that another tab's change is told "about the garments that were in the
     closet both before and after". The dress was.
   - Seen: the dress is gone, the covered days fall from 8 to 7, and there's no message.
   - Likewise, pin Blue jeans there instead, and rename Navy jeans "My jeans". My jeans blow away,
     and the message is only "Blue jeans came back."
2. **Undoing a merge that was redone leaves the wind a gust short.**
   - Input: in a calm, merge Blue jeans into Navy jeans, and press Undo. Turn the wind to 5, the
     strongest. Press Redo, which leaves it at 4, and then Undo.
   - Right: a wind of 5, and 0 of 5 garments left. README.md says that Undo puts back the gust that
     a merge took, unless the wind has been turned or calmed since, and it hasn't been since Redo.
   - Seen: a wind of 4, with White tee back on the line and in the suitcase.

### For the owner to decide

README.md names or allows each of these.

- **Should a merge carry over to a day's editor that's open in another tab?** Tick White tee and
  Blue jeans for today, merge Blue jeans into Navy jeans in another tab, and save the day. It has
  the tee alone. If she had instead swapped a day's Blue jeans for Red skirt, it's saved with both
  Navy jeans and the skirt. The editor's preview shows this, but nothing points it out.
- **An unsaved tick can go in another way too.** Tick White tee for today. In another tab, log today
  with the tee. Tick Red skirt in the first, and press Undo in the second. The tee is unticked.
- **Should the merge question say how soon Undo ends?** A reload or any change in another tab makes
  a merge final, and nothing records which days were whose. The question before replacing a closet
  warns of that, and this one doesn't.
- **Two saves at the same instant lose one,** while both tabs say that their day is logged. It took
  a script to do it, and saves that were 20 ms apart were both kept.

### Smaller things

- Nicknames that differ only in the flag of England or of Scotland are refused as one name.
- The figures write a large count in two ways, as in "1825 of 1,825 days covered".
- With a change in a day's editor, the first three presses of Escape open, close and open "Discard
  your changes?". Further presses leave it open. Its buttons still work.

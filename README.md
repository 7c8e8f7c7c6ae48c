# The Clothesline of Outfits

A diary of outfits, hung on tangled clotheslines. Turn up the wind, and garments blow away in turn,
until you can see the small wardrobe that covers most of your days.

It's a web page written in Stet. Stet's pages are experimental, and this one has been tried only in
Chromium. Running it needs Node 22.15 or later.

    stet run --watch    # serves it at http://127.0.0.1:8080
    stet test --scripts
    stet prove
    stet release        # writes the site to site/dist

## Using it

The first visit shows a sample closet. **Start my own** empties it.

- **Add a garment** by its shape, color and pattern. It hangs near the clothes that it's usually
  worn with, and red threads join it to the three most usual.
- **Log today**, or choose any earlier day in the calendar, and tick what you wore. The tiles are
  under headings by kind, and a search box keeps those whose names contain what you type. A hidden
  tile keeps its tick. A day can have an occasion too: Work, Leisure, Going out or Sport.
- **Turn up the wind** with the slider. The bars over it show how many days each strength would
  leave covered, and the buttons beside it find the strongest wind that keeps 90%, 75% or 50%.
- **Packing for,** in the wind's bar, has ticks for the months, the days of the week and the
  occasions. "Only" picks just one of a group, and **Tick everything** goes back to the whole diary.
  The same panel gives one occasion to all the days that count and have none.
- **Choose a garment** to pin, edit or delete it. Pinning one that has blown away brings it back.
  If you added it twice, **Merge into…** gives its days to the other.

The calendar shows the days that you could still dress for, and the survivors fold themselves into
the suitcase, which is on the first screen of a 1280 by 800 window however large the closet. Two
lists name what's packed and what's gone. Each is shown whole, and can be copied.

The closet is saved in the browser alone, and you can download a backup of it. The last 100 changes
can be undone until the page is reloaded, or another tab changes the closet. Saving a day with the
garments and the occasion that it already has isn't a change, and leaves Undo and Redo as they were.

## The rules

### Settled by the owner

- **Delete is for a garment that was added by mistake.** It takes the garment out of the diary too,
  and a day with nothing left becomes unlogged.
- **Merge is for two garments that are really one.** A garment, hanging or blown away, can be merged
  into any other under the same heading of the day's editor. The first goes, and its name is free.
  Every day that had it has the second in its place, whatever is ticked. The second keeps its name,
  its look and its place in the order that garments were added. It's pinned if either was.
- **Merging asks first,** naming both, and saying which stays and how many logged days will change.
  It never unlogs a day or changes an occasion, and leaves every other garment and its days alone.
  One Undo puts everything back.
- **Undo puts back the gusts that a pin, deletion or merge took,** unless she has turned or calmed
  the wind since that change was made or redone. Unpinning never raises the wind.
- **The wind may take several garments at once,** in a closet of more than 40. Each gust keeps its
  own number and cost. In every picture, moving or still, the garments that are gone are exactly
  the first so many of the wind's order, and the figures agree with them.
- **After a change, the same number of gusts blows again from calm, and the page says what that
  did.** No pin, unpin, saved day, deletion or merge blows a garment away without telling her. The
  message names those that the wind newly took, and separately those that came back, with up to five
  names each and then "and N more". A garment that was deleted or merged away is in neither. There's
  no message if the same garments are gone as before, or for turning the wind. Changing only a day's
  occasion is a saved day, and so is labeling many.
- **A logged day has one occasion or none.** It's saved, backed up, undone and shared like the
  outfit, and goes when the day becomes unlogged. An old favorite leaves it alone. Older closets
  and backups open with none.
- **A logged day counts when its month, weekday and occasion are all ticked.** The wind's order, the
  suitcase and the figures are exactly what they'd be if the diary held only those days. Pins hold
  under every choice, and the lines and threads follow the whole diary. If no day counts, the page
  says so in place of the percentage, and disables the goals.
- **Choosing what to pack for never changes the closet or the diary.** It calms the wind at once,
  with no message. It isn't saved or undone, and reloading or replacing the closet resets it.
- **While anything is unticked,** the wind's bar names the choice, and so does the first line of a
  copied list. Both lists and the cards give a garment's wear on the days that count, and separately
  on the others, so that summer can't talk her out of her winter coat. One with no wear on either is
  "Never worn".
- **A run of three or more months can cross the new year,** as in "November to March".
- **A day that doesn't count is neither covered nor lost,** and can still be edited. On opening, and
  when the choice changes, a calendar that shows no day that counts moves to the latest that does.
- **Labeling many days** asks first, saying how many, and is one Undo step. It never changes an
  outfit, a day that doesn't count, or an occasion that was already set.
- **A change that can't be saved stays in its tab,** and in a backup made there. The next save that
  works keeps it. Each failed save warns her, even if she dismissed the last warning.
- **If another tab saves first, its closet wins.** This tab shows it, says that her unsaved changes
  were dropped, ends Undo and Redo, and can save again. Undo and Redo never erase what another tab
  has saved.
- **A double click or tap on "Hang it and add another" hangs one garment,** with one message. A
  later, separate press hangs the next.
- **In high contrast** she can see each color, what's picked or ticked, the slider's track and bars,
  and today's date. The four kinds of day differ, and match the key.
- **Every message can be read whole and dismissed,** even in a window of 427 by 217 or 844 by 300.
  Messages that don't fit can be scrolled.

### Proved of the calculations

These hold for every closet and diary. The files are in site/src/rules.

The proofs cover the answers that are worked out, and don't rule out a crash or a hang. That the
page asks for the right answers, and shows and saves them, is only tested. So are the wording of
names, choices and messages, and the reading and writing of JSON.

| The wind, which goes by the days that count | Where |
|-|-|
| A day counts just when it's logged and its month, weekday and occasion are all ticked. With everything ticked, every logged day counts. | wardrobe.stet, choice.stet |
| Under any choice, the wind does just what it would if the diary held only the days that count. The same garments go in the same order, and the same days are covered. | outcome.stet, wind.stet |
| A day that counts is covered exactly when every garment worn that day remains. | outcome.stet |
| Pinned clothes never blow away, under any choice. In a strong enough wind, everything else does. | outcome.stet, wind.stet |
| Each gust takes one garment, and no other unpinned one would lose fewer of the days that are still covered. | wind.stet |
| In a tie the least worn garment goes, and then the one that was added first. | wind.stet, wardrobe.stet |
| Each step down brings back the garment that went last, and no other. | outcome.stet |
| Turning the wind down never costs a day, and with no wind every day that counts is covered. | outcome.stet |
| Each time a moving wind is drawn, it's nearer to its setting, and never past it. With up to 40 garments it moves one gust at a time. With more, it jumps to its setting once two seconds have passed. | pace.stet |
| After a change, there's a message just when a garment has left the suitcase or come back. It counts just those garments, and none that was deleted or merged away. This leaves out a garment whose name or look has changed too, which can blow away unmentioned (see REVIEWS.md). | turnover.stet |
| The number behind each bar is the days that its wind leaves covered. A gust's cost is the days that it loses, and is never negative. | coverage.stet |
| The wind for 90%, 75% or 50% covers at least that share of the days that count, and no stronger wind does. | coverage.stet |
| A percentage rounds down, but not below 1%. It's 0% only for no days, and 100% only for every day. | coverage.stet |
| The packing list has each garment that remains, once. | packing.stet |

| The closet and the diary | Where |
|-|-|
| No logged day is empty, names a garment twice, or names one that isn't in the closet. | wardrobe.stet |
| Logging a day changes no other day. Deleting a garment leaves the others' names, looks, pins and days alone. | wardrobe.stet |
| Logging a day with the garments that it already has, in any order, leaves the closet just as it was. So does giving it the occasion that it has. | wardrobe.stet |
| Only a logged day has an occasion, and it keeps it through any change of garments, pins or outfits that leaves it logged. Setting an occasion changes no other day, and no outfit. | wardrobe.stet |
| Labeling gives the occasion to every day that counts and has none. It changes no outfit, no day that doesn't count, and no occasion that was set. | wardrobe.stet |
| Merging never logs or unlogs a day, changes an occasion, or touches a third garment, its pin or its days. | wardrobe.stet |
| A merge removes the first garment, and the rest keep their names, looks and order. The second is then worn on just the days that either was, and pinned just if either was. A pair that can't be merged changes nothing. Telling which pairs can be is only tested. | wardrobe.stet |
| A day's editor changes only the garments that she ticked or unticked, and the occasion only if she picked another. The rest is as it's saved now, even by another tab. Her own unsaved ticks aren't proved to last: another tab's change to that garment or that day can drop one. | revision.stet |
| No two garments have one name. Adding or editing a garment is refused just when another has its name, and then changes nothing. Telling which names count as the same is only tested. | wardrobe.stet |
| Opening a saved closet that isn't damaged keeps its garments, their looks and order, its pins, its days and their occasions. A garment is renamed only if it shared its name. There are always ids left for a billion more. | stored.stet, wardrobe.stet |

### Proved of everything she can press

These are in site/src/app.stet, but for the last, which is in state/weather.stet. They rest on
Stet's experimental model of a page.

- Nothing is saved over a damaged closet unless she agrees to replace it.
- Every save is an Undo, a Redo, or goes through the one function that records changes for Undo.
- Every save goes through the one function that warns of a failure. That it does warn is only tested.
- Deleting a garment waits for a yes about that garment.
- Merging waits for a yes about those two garments, that way round.
- Labeling many days waits for a yes about that choice and that occasion.
- Emptying the closet, or opening a backup or the sample, waits for a yes, unless the closet has no
  work in it.
- Changing what she's packing for never touches what's saved. That the ticks do nothing else is only
  tested.

Undo and Redo don't ask. The proofs show that the question comes first, and these are only tested:

- that its words and counts are right, and that the change that follows is the one it described
- telling that a closet is damaged, has work in it, or has changed since she was asked
- that one Undo puts everything back

### Checked as the page runs

Each saved closet and backup is checked as it's read. It counts as damaged if it isn't a closet's
JSON, has an empty day, pins or logs an unknown garment, or has an id that isn't below `next_id`.
Indexes and sums keep Stet's usual guards.

### Only tested

- **What the page shows** is compared with a plain model that shares no logic with the rules
  (model.tests, read_back.tests and sessions.tests). That covers the line, the threads, the
  suitcase, both lists, the cards, the calendar, the figures, the bars and the goals. It's done on
  12 drawn closets at every strength, with a choice and without, and through 12 drawn visits of 36
  steps, which mix pins, edits, deletions, merges, logging, choices, labeling, undo, reloads, a
  second tab and turns of the wind. The model also says what message each step gives. Those closets
  are small, span nine days, and have no patterns or nicknames. Raise `seed_count` for a longer
  search.
- **The gusts that Undo puts back** are compared with that model through 12 more visits, which keep
  going back to the strongest wind. Six others expect each Undo to bring back the wind and the
  suitcase that the page showed before.
- **Failed saves** are compared with a plain account of two tabs, through 8 drawn visits of 33 steps
  in which the storage fills and empties (failed_saves.tests). Every kind of change is tried with
  the storage full.
- **A double click** is compared with a single one on each button at the foot of an editor, a card
  or a question (double_presses.tests).
- **High contrast** is judged from the built site's pixels, in Chromium's emulation of it, light and
  dark (site/test/high_contrast.mjs). A real contrast theme wasn't tried.
- **The longest messages** are scrolled through in windows from 217 to 800 pixels high
  (short_windows.tests).
- **Every set of months** is read back from its name.
- **Each picture of a move** is compared with the wind's order, and its figures with the diary, in
  closets of 33, 40, 41 and 110 garments, and in two summers of one of 150 (large.tests).
- **Examples** cover where garments hang, saving, backups, two tabs, a damaged closet, midnight,
  days after today, the limit on Undo, the search, the lists, where the suitcase and the messages
  are, when the calendar moves, a phone's width, merging by keyboard and by touch, and closets of up
  to 400 garments. The message about a change is in a live region, but no screen reader was tried.

The animations have no tests.

## How long the wind takes

These are seconds from the press until the last gust is drawn, with a year of diary, in a 1280 by
800 window of Chromium on four cores and no GPU. The last garments take another second to fly out
of sight.

| Garments | Calm to 50% | And back | Calm to the strongest | And back |
|-:|-:|-:|-:|-:|
| 40 | 1.7 | 1.7 | 2.2 | 2.2 |
| 100 | 2.1 | 2.2 | 2.1 | 2.1 |
| 150 | 2.1 | 2.2 | 2.2 | 2.1 |
| 400 | 2.5 | 2.3 | 2.2 | 2.5 |

With a month unticked, 400 garments took 2.2 to 2.5 seconds, and up to 3.3 on a busier machine. A
new choice calms the wind in a single picture, which took 0.2 to 0.3 seconds with 100 garments, and
0.7 to 1.5 with 400. A merge took 0.3 and 0.9 seconds, about as long as a deletion.

With 400 garments, two cores took up to 2.7 seconds, and a single core took 5 to 10. To keep up, a
suitcase of more than 100 garments doesn't slide them about while the wind moves.

A busy machine would fail a test of these times, so the gate has none. After changing what's drawn,
run `stet build` and then `SITE=site/tmp/site slow/wind_times.mjs`.

## Where the brief was silent

- The question before a merge says so if the garment that stays gains a pin.
- A day that had both merged garments has the second once, and is among the days that will change.
- Months are named in the order that their runs begin, as in "July and November to March". A run of
  weekdays doesn't cross from Sunday to Monday.
- The wind takes the cheapest garment each time, as the brief asks. That doesn't always find the
  smallest possible wardrobe for a share of days.
- In a tie the least worn garment goes, and then the one that was added first.
- The wind's strength is a number of gusts, and its order always fits the closet as it is now.
- The message about a change stays for ten seconds and 60 ms a character, or until it's dismissed.
  Later changes don't remove it, so two can show at once. In mid-move, it speaks of the gusts that
  have blown so far.
- Another tab's change gives that message too, once this tab is in view, about the garments that
  were in the closet both before and after. This tab's Undo, Redo and replacing of the closet don't.
- The wind isn't saved, and it drops to calm when a garment is added, or it would take the new one
  at once.
- Each tab has its own choice of what to pack for. Undo, Redo and another tab's changes leave it
  alone, even if they bring in a different closet. A press that changes no tick leaves the wind
  alone.
- An empty diary has no day that counts, so it shows no percentage either.
- Opening a backup or the sample moves the calendar as opening the page does.
- A card's usual companions, the old favorites and the question before a deletion go by the whole
  diary, whatever is ticked.
- A day that isn't logged counts for nothing, and days after today can't be logged.
- The editor won't give two garments one name, so the second needs a nickname. Case, extra spaces
  and characters that don't show make no difference to a name.
- A press on "Hang it and add another" is the rest of a double press if nothing has been described
  since the last, and it comes within half a second or the browser counts it as one.
- A saved closet or a backup is mended if it holds what the editors never make. A garment that's in
  a day twice counts once, a second "Red tee" becomes "Red tee 2", an unlogged day's occasion is
  dropped, and ids that are about to run out start again from 1. The mended closet is saved at the
  next change.
- If the saved closet is damaged, the sample is shown in its place, and either download button
  gives what was saved. Any change asks before it replaces that, and a no leaves both as they were.
- The warning about a failed save stays until it's dismissed, or nothing is unsaved any more. Going
  back to the closet that's saved needs no save, so it gives no warning. The message about dropped
  changes stays until it's dismissed.
- Clearing the browser's storage isn't a save, so a tab with unsaved changes keeps its closet.
- If another tab changes the closet while a question is open, or without this tab hearing, the
  change isn't made, and she's asked to look and try again. Adding a garment still goes ahead.
- If another tab deletes a garment, merges it away or changes its description, that garment's editor
  closes, and an unsaved tick on it in a day's editor is dropped.
- A browser has no lock on its storage, so if two tabs save within a few milliseconds, one change
  may be lost. One that's killed can lose its last minute of saves.
- A tab that's still running the page from before occasions drops them all if it saves, and takes a
  closet with sandals, flats or a jacket for a damaged one. Reload any old tabs.
- Every count of a thousand or more has a comma. A gust's number has none.
- Percentages round down, so 100% means every day. A covered day is never shown as 0%, though.

## The code

In site/src, rules/ has the plain functions, state/ has the vars, art/ draws garments, and views/
has the rest of the page. The page's tests are at the top, and the rules' tests are beside them.
site/test has a script for what a page test can't see.

The page uses Stet's look, icons, dialogs, toasts, popovers, menus, tooltips, file button and undo.
It leaves out these parts:

- **extra/data_table:** the calendar and the two lists are pictures in a fixed order, with nothing
  to sort or filter.
- **widgets/combobox:** an outfit is picked by sight from tiles, which the search box only thins out.
  Its MultiSelect would start "Packing for" with 24 chips, and has no way to pick one alone. The
  garment to merge into is picked by sight too, from a menu in which typing finds a name.
- **widgets/list_keys:** it moves along one axis, and the calendar's arrows move by days and weeks.
- **extra/zoomable:** the lines are laid out again to fit the window.

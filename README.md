# The Clothesline of Outfits

A diary of outfits, hung on tangled clotheslines. Turn up the wind, and garments blow away one at a
time, until you can see the small wardrobe that covers most of your days.

It's a web page written in Stet. Stet's pages are experimental, and this one has been tried only in
Chromium. Running it needs Node 22.15 or later.

    stet run --watch    # serves it at http://127.0.0.1:8080
    stet test
    stet prove
    stet release        # writes the site to site/dist

## Using it

The first visit shows a sample closet. **Start my own** empties it.

- **Add a garment** by its shape, color and pattern. It hangs near the clothes that it's usually
  worn with, and red threads join it to the three most usual.
- **Log today**, or choose any earlier day in the calendar, and tick what you wore.
- **Turn up the wind** with the slider. The bars over it show how many days each strength would
  leave covered, and the buttons beside it find the strongest wind that keeps 90%, 75% or 50%.
- **Choose a garment** to pin, edit or delete it. Pinning one that has blown away brings it back.

The calendar shows the days that you could still dress for, and the survivors fold themselves into
the suitcase. The closet is saved in the browser alone, and you can download a backup of it. Changes
can be undone until the page is reloaded, or another tab changes the closet.

## The rules

These are proved for every closet and diary, in site/src/rules.

| Rule | Where |
|-|-|
| A day is covered exactly when it was logged and every garment worn that day remains. | outcome.stet |
| Pinned clothes never blow away. In a strong enough wind, everything else does. | outcome.stet, wind.stet |
| Each gust takes one garment, and no other unpinned one would lose fewer of the days that are still covered. | wind.stet |
| Each step down brings back the garment that went last, and no other. | outcome.stet |
| Turning the wind down never costs a day, and with no wind every logged day is covered. | outcome.stet |
| No logged day is empty, or names a garment that isn't in the closet. Logging a day changes no other day, and deleting a garment leaves the others' descriptions, pins and days alone. | wardrobe.stet |

The rest is only tested: that the page passes the right values to those rules and draws their
answers, the counts and percentages, the goal buttons, ties, where garments hang, the threads, the
suitcase, saving, backups and undo. The animations have no tests.

## Where the brief was silent

- The wind takes the cheapest garment each time, as the brief asks. That doesn't always find the
  smallest possible wardrobe for a share of days.
- In a tie the least worn garment goes, and then the one that was added first.
- The wind's strength is a number of gusts. After a change to a pin or the diary, that many blow
  again from calm, so the order always fits the closet as it is now.
- The wind isn't saved, and it drops to calm when a garment is added, or it would take the new one
  at once.
- A day that isn't logged counts for nothing, and days after today can't be logged.
- Deleting a garment takes it out of the diary too. A day with nothing left becomes unlogged.
- The editor won't give two garments one name, so the second needs a nickname.
- Percentages round down, so 100% means every day. A covered day is never shown as 0%, though.

## The code

In site/src, rules/ has the plain functions, state/ has the vars, art/ draws garments, and views/
has the rest of the page. The page's tests are at the top, and the rules' tests are beside them.

The page uses Stet's look, icons, dialogs, toasts, popovers, tooltips, file button and undo. It
leaves out these parts:

- **extra/data_table:** the calendar and the two lists are pictures in a fixed order, with nothing
  to sort or filter.
- **widgets/combobox:** an outfit is picked by sight from tiles, and not by typing names.
- **widgets/list_keys:** it moves along one axis, and the calendar's arrows move by days and weeks.
- **extra/zoomable:** the lines are laid out again to fit the window.

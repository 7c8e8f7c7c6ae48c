# The Clothesline of Outfits

This page helps you find the few clothes that you really wear. You describe your garments and log
what you wore each day, and it hangs them on clotheslines. As you turn up the wind, they blow away
in turn, and those that are left fold into a suitcase that still covers most of your days.

## Running it

The page is written in Stet, whose pages are experimental, and needs Node 22.15 or later. It has no
server, and your closet never leaves the browser.

    stet run --watch       # serves it at http://127.0.0.1:8080
    stet prove
    stet test --scripts    # needs Chromium, and takes about 12 minutes
    stet release           # writes the site to site/dist

## Finding a suitcase

A first visit shows a sample closet, with 33 garments and 84 logged days.

1. Press **75%** in the wind's bar. Twenty garments blow away, and the bar says "13 of 33 garments
   left" and "79% 67 of 84 days covered".
2. Scroll down. The calendar shows the days that you could still dress for. "In the suitcase" names
   the 13, from White tee to Grandma's scarf, and **Copy the list** copies them.
3. Under "Gone with the wind", choose Half-price coat and press **Pin to the line**. The page says
   "The wind took Sky shirt. Half-price coat came back.", and 59 days are now covered.
4. Press **Undo**, at the top, and it's 67 again.

To use your own clothes, press **Start my own**. Then use **Add a garment** for each one, and **Log
today** or the calendar for each day. To pack for a season or for work, open **Packing for**, and
untick what doesn't apply or press **only** beside what does. **Tick everything** takes that back.

## The rules

### Garments

- A garment has a shape, a color, a pattern and perhaps a nickname. Choosing it opens a card, from
  which you can pin, edit or merge it.
- It hangs near the clothes that it's usually worn with, and red threads join it to the three most
  usual.
- No two garments can have one name, so the second needs a nickname. Case, extra spaces and
  characters that don't show make no difference to a name.
- A double press on "Hang it and add another" hangs one garment. A press counts as the second half
  of one if you've described nothing new, and it comes within half a second or the browser says so.
- Delete, in a garment's editor, is for one that was added by mistake. It asks first, and takes the
  garment out of the diary too. A day with nothing left becomes unlogged.
- Merge is for two garments that are really one, and that are under the same heading in a day's
  editor. The first goes, and every day that had it has the second in its place, once. The second
  keeps its name, its look and its place in the order of adding, and is pinned if either was.
- Merging asks first. It says which garment stays, how many days will change, and whether that
  garment gains a pin.

### The diary

- You can log today or any earlier day, by ticking garments or picking an old favorite. The search
  box keeps the tiles whose names contain what you type, and a hidden tile keeps its tick.
- A logged day has one occasion or none: Work, Leisure, Going out or Sport. An old favorite sets
  only the outfit. The occasion goes when the day becomes unlogged. Closets and backups from before
  there were occasions open with none.
- Labeling, under "Packing for", gives one occasion to all the days that count and have none. It
  asks first, saying how many there are.

### What you're packing for

- A logged day counts when its month, its weekday and its occasion are all ticked. Any other day is
  neither covered nor lost.
- The wind, the suitcase and the figures go by the days that count. The lines, the threads, a card's
  companions, the old favorites, deleting and merging all go by the whole diary.
- If no day counts, the page says so in place of the percentage, and disables the goals.
- Each tab has its own choice, which isn't saved or undone. Reloading ticks everything again, and so
  does replacing the closet in that tab.
- While anything is unticked, the wind's bar and the first line of a copied list name the choice.
  Three or more months in a row are named as a run, in the order that the runs begin, as in "July
  and November to March". A run of weekdays doesn't cross from Sunday to Monday.
- Under a choice, the lists and the cards give a garment's wear on the days that count and on the
  others, so that summer can't talk you out of a winter coat. With neither, it's "Never worn".
- If the calendar shows no day that counts, it moves to the latest that does when you open the page,
  replace the closet or change the choice.

### The wind

- A day is covered only while every garment worn that day remains.
- Each gust takes the unpinned garment that loses the fewest covered days. In a tie the least worn
  goes, and then the one that was added first. Pinning a garment that has gone brings it back.
- Turning the wind down brings garments back in exactly the reverse order.
- The bars over the slider show what each strength would leave covered. The goals set the strongest
  wind that covers 90%, 75% or 50% of the days.
- Garments leave and return one at a time. In a closet of more than 40, several may go at once, but
  each gust keeps its own number and cost, and the figures agree with every picture.
- The wind isn't saved. It calms when you add a garment, replace the closet, or change what you're
  packing for. After any other change, the same number of gusts blows again from calm.
- A pin, a deletion or a merge can leave fewer garments than gusts, and the wind then drops to fit.
  Unpinning doesn't raise it again.
- When a pin, an unpin, a saved day, labeling, a deletion or a merge changes what's gone, a message
  names what the wind took and what came back. It gives up to five names of each, and none that was
  deleted or merged away. In mid-move, it speaks of the gusts that have blown so far.
- That message stays for ten seconds and 60 ms a character, or until it's dismissed, so two can show
  at once. Undo and Redo don't give one.

### Undo

- Each change is one step, and the last 100 can be undone until the page is reloaded. Saving a day
  or a garment as it already was isn't a step.
- Undo puts back the gusts that a pin, a deletion or a merge took, unless the wind has been turned
  or calmed since that change was made or redone.

### Saving, backups and other tabs

- Every change is saved in the browser, and you can download the closet as a backup.
- Emptying the closet, or opening a backup or the sample, asks first if there's work to lose.
- A change that can't be saved stays in its tab, and in a backup made there, and the next save that
  works keeps it. Each failed save warns you, until you dismiss that or nothing is unsaved.
- When another tab saves, its closet wins. This tab shows it, ends Undo and Redo, and says what the
  wind did once it's in view. Any unsaved changes are dropped, with a message that stays until it's
  dismissed. Clearing the browser's storage doesn't drop them.
- If another tab saves during a question, or without this one hearing, your change is refused and
  you're asked to look again. Adding a garment still goes ahead.
- A day's editor saves only the ticks and the occasion that you changed, and so keeps another tab's.
  A garment's editor closes if another tab deletes, merges away or edits that garment.
- A saved closet or a backup is mended if it holds what the editors never make, and is saved that
  way at the next change. A garment that's in a day twice counts once, a second "Red tee" becomes
  "Red tee 2", an unlogged day's occasion is dropped, and ids that are running out start again.
- It's damaged if it isn't a closet's JSON, has an empty day, pins or logs an unknown garment, or
  has an id that isn't below `next_id`. Such a backup is refused. Such a saved closet is kept, with
  the sample shown in its place, and either download button gives it as it is. Any change asks
  before it replaces that.

### What you see

- Percentages round down, so 100% means every day, but a covered day is never shown as 0%.
- A count of a thousand or more has a comma. A gust's number has none.
- The suitcase is on the first screen of a 1280 by 800 window, and both lists are shown whole,
  however large the closet.
- Every message can be read whole and dismissed, by scrolling if need be, even in a window of 427 by
  217 or 844 by 300.
- In high contrast you can see each color, what's picked or ticked, the slider's track and bars, and
  today's date. The four kinds of day differ, and match the key.

## What's proved

The claims in site/src/rules hold for every closet and diary. They cover the answers that are worked
out, and don't rule out a crash or a hang.

- **The wind takes the right garments.** Each gust takes the cheapest, with ties settled as above.
  Pinned clothes never go, and in a strong enough wind all the rest do. Each step down brings back
  just the last to go, and never costs a day (wind.stet, outcome.stet).
- **The right days count,** and under any choice the wind does just what it would if the diary held
  only those (choice.stet, wardrobe.stet, outcome.stet).
- **The figures are right.** That covers which days are covered, the days behind each bar, each
  gust's cost, the wind for each goal and the rounding (outcome.stet, coverage.stet). The suitcase's
  list has each remaining garment once (wardrobe.stet).
- **A moving wind gets nearer to its setting in each picture,** and never passes it. It goes one
  gust at a time with up to 40 garments, and with more it arrives in the first picture after two
  seconds (pace.stet).
- **The wind's message counts just the garments that left the suitcase or came back,** of those
  whose name and look haven't changed (turnover.stet). Its wording is only tested.
- **The closet stays in order.** No logged day is empty, repeats a garment or has an unknown one,
  only a logged day has an occasion, and no two garments share a name (wardrobe.stet). Telling which
  names are the same is only tested.
- **Each change does its job, and leaves the other garments, pins and days alone.** That covers
  adding, editing, pinning, logging, setting an occasion, labeling, deleting and merging
  (wardrobe.stet), and the outfit that a day's editor works out (revision.stet). Telling which pairs
  can be merged is only tested.
- **Mending loses nothing but an unlogged day's occasion.** It keeps the garments, their looks and
  order, the pins and the days, and renames a garment only if it shared its name (stored.stet).

The claims in site/src/app.stet, and one in state/weather.stet, hold for everything that you can
press. They rest on Stet's experimental model of a page.

- **Nothing is saved over a damaged closet without a yes.** Telling that it's damaged is only
  tested.
- **Deleting, merging and labeling each wait for a yes about those garments or days,** and so does
  replacing a closet that has work in it. That a question describes the change rightly is only
  tested, and so is telling that a closet has work in it or has changed since the question.
- **Every save is an Undo, a Redo, or goes through the function that records a step,** and each goes
  through the function that warns of a failure. Another tab's closet comes in only through the one
  that ends Undo. That those three functions do those jobs is only tested.
- **Changing what you're packing for never touches what's saved.** That the ticks do nothing else is
  only tested.

## What's only tested

Everything else is only tested, including that the page asks for the right answers and shows them,
and the reading and writing of JSON. The animations have no tests.

- The whole page is compared with a plain model that shares no logic with the rules (model.tests and
  read_back.tests). sessions.tests does that for 12 drawn closets at every strength, and through
  drawn visits that mix changes, Undo, choices, reloads and a second tab. Those closets are small,
  span nine days, and have no patterns or nicknames. Raise `seed_count` for a longer search.
- Two tabs whose storage fills and empties are compared with a plain account (failed_saves.tests).
- Each picture of a move is compared with the wind's order in closets of up to 150 garments, and
  some examples have 400 (large.tests).
- High contrast is judged from the built site's pixels (site/test/high_contrast.mjs).
- The other rules have examples, in a file for each subject.

## Known limits

- The page has been tried only in Chromium, with touch and high contrast emulated, and never with a
  screen reader.
- Taking the cheapest garment each time doesn't always leave the best suitcase of its size, and the
  page doesn't say so. The sample's last six cover 13 days, where another six would cover 21.
- If another tab renames or edits a garment, and also changes what the wind takes, before this tab
  is next in view, that garment can blow away unmentioned.
- An unsaved tick in a day's editor can be lost without a word if another tab changes that garment
  or that day. If the garment is merged away, its tick doesn't pass to the one that stays.
- The question before a merge doesn't say that a reload or another tab's change makes it final.
- If two tabs save within a few milliseconds, one change may be lost, though both seem to be saved.
- A browser that's killed can lose its last minute of saves.
- A tab that's still running the page from before occasions drops them all if it saves, and takes a
  closet with sandals, flats or a jacket for a damaged one. Reload any old tabs.
- On a phone, a second tap on a calendar day can land on "Clear this day", which doesn't ask.
- From the third press on, Escape doesn't close "Discard your changes?". Its buttons still work.
- A search with a curly apostrophe, which some phones type, doesn't find "Grandma's scarf".
- Nicknames that differ only in the flag of England or of Scotland count as one name.
- Large closets are slower. On four cores with no GPU, a long move of the wind takes about two
  seconds with 40 garments, and up to three with 400, or five to ten on a single core. A merge took
  2.3 seconds with 400 garments and ten years of diary, and 6.7 with 1,000 and five years.

## The code

In site/src, rules/ has the plain functions, state/ has the vars, art/ draws garments, and views/
has the rest of the page. Start with state/changes.stet, where every change is made, and whose table
says what each does to the wind and the news.

The page's tests are at the top of site/src, and share what's in helpers/. The rules' tests are
beside the rules. Keep the model, the other plain accounts and the spec functions apart from the
code that they check, however alike they look, or one slip would change both.

A busy machine would fail a test of the wind's speed, so that one is run by hand. After changing
what's drawn, run `stet build` and then `SITE=site/tmp/site slow/wind_times.mjs`.

The page uses Stet's look, icons, dialogs, toasts, popovers, menus, tooltips, file button and undo.
It leaves out these parts:

- It doesn't use extra/data_table, since the calendar and the lists are pictures in a fixed order.
- It doesn't use widgets/combobox, since garments are picked by sight. Its MultiSelect would start
  "Packing for" with 24 chips, and has no way to pick one alone.
- It doesn't use widgets/list_keys, since the calendar's arrows move by both days and weeks.
- It doesn't use extra/zoomable, since the lines are laid out again to fit the window.

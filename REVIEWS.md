# Reviews

## 9 January 2027, after "Move an activity to another heading" (072ecaf)

One small bug, and no wrong figure. Everything below was seen in Chromium, or in tests that weren't
committed.

### The bug

**Escape doesn't drop a new heading's name.**

- Input: on the sample, click the New heading field, type `Dog`, press Escape, and then press Enter.
- Right answer: Escape empties the field, and nothing is added. README.md says "Escape drops what's
  being typed", and it does for an activity's name, its time and a new activity.
- What it did: the field still had `Dog` after Escape, and Enter added the heading Dog.

### For the owner to decide

These are deliberate, or could be, but could hurt a user. The worst come first.

1. **After a move, a chart compares different activities with its ideal.** Put the sample away, add
   the heading Night, move Nights to it, and open Past weeks. The usual week has Sleep 4h 30m, but
   the chart just under that shows 46h 30m against an ideal of 3h. Night is 42h, with a chart of 0h
   against 52h 30m. README.md explains this, and the page doesn't.
2. **"Make the ideal week match this one" copies This week, even while a past week is on show.** Put
   the sample away, set Nights to 10h, pick that past week (Sleep 46h 30m), and choose it. The ideal
   Sleep becomes 14h 30m, with no notice. The old ideal comes back only by Undo.
3. **Starting over can be lost for good, and cuts the tie to past weeks.** "Empty the room" doesn't
   ask first, and its notice says that Undo brings the week back, which a reload ends. And if the
   sample is put away and then brought back, no notice is given and This week looks the same. But
   that past week goes from 36h to 156h from the ideal, and the usual week is all bare floor.
4. **Undo goes back only 200 steps,** though README.md says that it lasts until a reload. Remove
   Nights, press Naps' + and − 100 times each, and no amount of Undo brings Nights back.
5. **Phones narrower than the ticket's cut the sample's names short.** Kids' names all fit a touch
   screen 375 wide. At 360, "Bath and stories" doesn't. At 320 none does, as in "Home…" for
   Homework. The name's field is 6 pixels narrower than it was before the Move arrow.
6. **A new user's first blanket can't be dropped in the middle.** With only Sleep, at 56h, a drop on
   the room's center lands 121 units away. This is the limit that README.md gives.

### What was tried, and held

- Moves by mouse, touch and keyboard: with a name or a time half typed, with a double click or a held
  Enter, on a phone held sideways, and while another tab removed a heading that the menu offered.
- 833 moves in 150 drawn weeks of very uneven times, some in the middle of a slide or a switch. The
  room settled whenever it was left to.
- The usual week and every distance, against a separate model in exact fractions. That used 1 to 5
  past weeks with activities moved, added and removed, and 104 weeks of 144 activities.
- Odd times, names with markup, emoji and Hebrew, and dates from the year 1 to 20270.
- A half-typed time when switching weeks or headings, a double click on Remove, and a drag that ends
  outside the canvas.
- Full storage, where the page says that it couldn't save.

## 9 January 2027, a second look (af81955)

One bug that loses a past week, and one small one. Both were seen in the built page, in Chromium.

### The bugs

**1. A double click on "Put this week away" also files the week under a date that nobody chose, over
the week that's there.**

- Input: on Saturday 9 January 2027, put the sample away, so that the Week of 4 Jan has Sleep
  46h 30m. Set Nights to 10h, change the date to 28 December 2026, and double-click "Put this week
  away".
- Right answer: the Week of 28 Dec has Sleep 14h 30m, and the Week of 4 Jan still has 46h 30m. Only
  28 December was asked for, and doing that twice should come to the same thing.
- What it did: both weeks have Sleep 14h 30m. A second notice says that the Week of 4 Jan was
  replaced, and one Undo brings it back, but after a reload Undo is gone. With nothing filed under
  4 Jan, the double click adds a copy there, so the usual week counts those hours twice.
- A double tap on a phone does the same, and so does Enter in the date followed by a click on the
  button. A held Enter doesn't.

**2. While a tooltip shows, Escape doesn't drop what's being typed, and it's then saved.**

- Input: open Sleep, and type `4` over Nights' 42h. Move the mouse onto that row's arrow until "Move
  to another heading" shows. Press Escape, and click Work.
- Right answer: Sleep is still 46h 30m, as it is when no tooltip shows. README.md says "Escape drops
  what's being typed".
- What it did: the field kept `4` after Escape, and the click saved it, so Sleep is 8h 30m.

### For the owner to decide

The worst come first.

1. **A chosen date goes back to today's after a look at another week.** Change the date to
   28 December, open Past weeks to see whether that week is there, come back, and put the week away.
   It replaces the Week of 4 Jan, with the usual notice. The field does show today's date by then.
   README.md says that the date goes back once it's been used, but also that drafts aren't saved.
2. **A glance at another browser tab finishes a half-typed time.** Type the `4` of 45 for Nights,
   look at another tab, come back, and type `5` and Enter. The field had become `4h`, so Nights is
   4h 5m, with no notice. Escape on coming back leaves the 4h saved.
3. **Past weeks that can't be read are mentioned only on their own tab, and only until the next
   filing.** Cut the end off the saved past weeks, reload, and put a week away from This week. Past
   weeks then has just that one, and nothing ever said that the rest were lost. Their text is kept
   in the browser's storage, but the page offers no way to it. It took damage by hand to see this.
4. **On a phone, the notice that says "Undo brings it back" covers Undo.** Remove a blanket on a
   screen 390 wide, and Undo is under the notice for about four seconds, unless that's closed.

### What was tried, and held

- Double clicks and taps on Sew on, Add a blanket, Remove blanket and "start with an empty room".
- Ctrl+Z in a field and in the middle of a drag, and Escape in each menu and in a heading's name.
- Closing a tab with a time half typed, and another tab's change while a field has the focus or
  while the page waits behind the Back button.
- Today's date in Thai, Persian, Arabic and Japanese settings, and in an unknown time zone.
- Storage that's blocked, and storage with room for an edit but not for a filing. The page says that
  it couldn't save.
- 800 drawn weeks with the homes piled on the corners and walls, and times down to one minute, through
  switches, a drop and a past week with blankets since replaced. The room settled all 4,000 times.
- 104 weeks of 144 activities with the longest names. No filing, Undo, switch or drop held the page
  up for over a third of a second.
- Save a picture, and screens of 901 by 700, 932 by 430 and 844 by 340.
- Each Move button six times for each sample blanket, in both weeks. None went the wrong way. The
  steps are uneven, as the owner has already let them be: Move up takes Me 19 units in five presses,
  and 612 in the sixth.

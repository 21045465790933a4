# Reviews

## 9 January 2027, after "Move an activity to another heading" (072ecaf)

One small bug, and no wrong figure. Everything below was seen in Chromium, or in tests that weren't
committed.

### The bug

**Escape doesn't drop a new heading's name.**

- Input: on the sample, click the New heading field, type `Dog`, press Escape, and then press Enter.
- Right answer: Escape empties the field, and nothing is added. README.md says "Escape drops what's
  being typed", and it does for an activity's name, its time and a new activity.
- What it did: the field still had `Dog` after Escape, and Enter added the heading Dog.

### For the owner to decide

These are deliberate, or could be, but could hurt a user. The worst come first.

1. **After a move, a chart compares different activities with its ideal.** Put the sample away, add
   the heading Night, move Nights to it, and open Past weeks. The usual week has Sleep 4h 30m, but
   the chart just under that shows 46h 30m against an ideal of 3h. Night is 42h, with a chart of 0h
   against 52h 30m. README.md explains this, and the page doesn't.
2. **"Make the ideal week match this one" copies This week, even while a past week is on show.** Put
   the sample away, set Nights to 10h, pick that past week (Sleep 46h 30m), and choose it. The ideal
   Sleep becomes 14h 30m, with no notice. The old ideal comes back only by Undo.
3. **Starting over can be lost for good, and cuts the tie to past weeks.** "Empty the room" doesn't
   ask first, and its notice says that Undo brings the week back, which a reload ends. And if the
   sample is put away and then brought back, no notice is given and This week looks the same. But
   that past week goes from 36h to 156h from the ideal, and the usual week is all bare floor.
4. **Undo goes back only 200 steps,** though README.md says that it lasts until a reload. Remove
   Nights, press Naps' + and − 100 times each, and no amount of Undo brings Nights back.
5. **Phones narrower than the ticket's cut the sample's names short.** Kids' names all fit a touch
   screen 375 wide. At 360, "Bath and stories" doesn't. At 320 none does, as in "Home…" for
   Homework. The name's field is 6 pixels narrower than it was before the Move arrow.
6. **A new user's first blanket can't be dropped in the middle.** With only Sleep, at 56h, a drop on
   the room's center lands 121 units away. This is the limit that README.md gives.

### What was tried, and held

- Moves by mouse, touch and keyboard: with a name or a time half typed, with a double click or a held
  Enter, on a phone held sideways, and while another tab removed a heading that the menu offered.
- 833 moves in 150 drawn weeks of very uneven times, some in the middle of a slide or a switch. The
  room settled whenever it was left to.
- The usual week and every distance, against a separate model in exact fractions. That used 1 to 5
  past weeks with activities moved, added and removed, and 104 weeks of 144 activities.
- Odd times, names with markup, emoji and Hebrew, and dates from the year 1 to 20270.
- A half-typed time when switching weeks or headings, a double click on Remove, and a drag that ends
  outside the canvas.
- Full storage, where the page says that it couldn't save.

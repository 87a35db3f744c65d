# Reviews

Bugs 1 to 3 have since been fixed. Questions 1, 2 and 6 are settled by asking her first, and question 3 by keeping the refusal. All else that's asked here stays as it is.

## 2027-01-08, at 64d463c

One bug was found, and it's a small one. Each case below begins with the sample as it's laid out on Mon Mar 1, 2027, at 9 am.

### What was tried

All of it was on the built page, in Chromium.

- **The proved rules,** in 60 random sessions of 45 actions: days off, new weeks, drags, lights, remedies, fits, arrivals, edits, undo, reloads and a moving clock. The saved plan, the clashes' times, the lights and the ready times were compared with a model written for this review, and never differed. The model took from the page which days keep their old hours.
- **Input:** dates typed by key and half typed, double clicks, Ctrl+Z in a form, odd titles, five languages and time zones, New Year with a form open, and a week with no working day.
- **Saved work:** two tabs, full storage, a plan from before days off, and copies that were cut short or broke a rule.
- **Size:** 240 paintings, 210 clashes, and days off until 2190. Nothing took over 0.6 s.

### Bugs

**1. Saving the Hours form with nothing changed can push steps, and close the rest of today.**

- Input: at noon on Mon Mar 1, untick Monday in Hours, and Save. Today keeps 9 am to 5 pm, since the harbor scene's cleaning has begun. Double-click that cleaning, and press "Remove step". Then open Hours, touch nothing, and Save.
- Right answer: nothing moves. She changed nothing, and README.md says, "If today keeps its old hours for work that has begun, it keeps them all day."
- What it did: today is drawn as a day that she doesn't work, and the strip says, "Your hours are changed, and 3 steps moved to fit them." The portrait's filling (1 pm) and the still life's cleaning (3 pm) go to Tue Mar 2 at 9 am, and the portrait's sanding to Wed Mar 3. The list grows from 9 clashes to 13. Undo puts it back.
- Removing the whole painting has the same result, and so does a last Save that only ticks Saturday. One that only adds Apr 2 as a day off moves nothing.

### For the owner to decide

These look deliberate, or no rule covers them, but each could hurt her.

1. **Should a form warn before it moves work that has begun?** On Tue Mar 2 at noon, the harbor scene's varnish is wet. Drag its framing ahead of its varnishing, and press "Fit it in". The framing is recorded as done at 9 am, the varnishing is booked again for 3 pm, and the warning about sanding at 1 pm goes. Likewise, at 4:30 pm on Mar 1, giving the still life's cleaning (3 pm to 5 pm) another half hour moves all of it to Tuesday.
2. **Should a late arrival be able to mark work as done?** On Fri Mar 5 at 3 pm, have the fox arrive that day, at the form's default of noon, and press "Fit it in". Its examining and cleaning go to noon and 1 pm, so they count as done, and the ready time leaves no room for them.
3. **Should she be able to go home sick?** This is README.md's open question. At noon on Mar 1, Mar 1 to Mar 5 is refused, since a cleaning began at 10 am. She has to begin tomorrow, and move the afternoon's steps by hand.
4. **Should a collection on a day off get a warning?** In an empty studio with Mar 15 to Mar 26 off, a new painting's form suggests Mar 22. Save accepts it, and all is calm.
5. **Should opening a copy say that it replaces her days off?** The ticket says that one stays off until she removes it, "whatever else she changes". Take Mar 11 off, and open an earlier copy. The day is a working one again, and the strip says only that the copy is open and can be undone. "Bring back the sample" resets her week just as quietly.
6. **Should "Empty the studio" ask first?** One click saves the empty plan, and after a reload nothing brings hers back.
7. **Should a corrected title reach the sentences?** Add "Untitled", due Mar 2, with "What you call it" blank, and then retitle it. Its clash still begins "Untitled won’t be ready", until she changes that field too.
8. **Should a long holiday be easier to get across?** With Mar 18 to Mar 28 off, the right arrow stops the fox's retouching on Mar 17 and says nothing, since Mar 29 is past the four weeks shown. With Mar 4 to Apr 9 off, the next week's heading has no date at all.

## 2027-01-08, a second look, at 476c1d4

Two small bugs were found, both in showing a clash on the calendar. Neither touches her plan. The code is the same as above, so bug 1 is still open, and the numbers carry on. Each case begins with the same sample.

### What was tried

All of it was on the built page, in Chromium. Touch was emulated, and no real phone or other browser was tried.

- **Touch,** on a phone and a tablet: taps, double taps, a resting finger, swipes, two fingers, and taps on the lit dots at each zoom.
- **Things at once,** in 137 random sessions of 110 events: keys, undo, a moving clock, a turned screen and outside saves, in the middle of drags and forms. Nothing panicked, and each block's day and time matched the saved plan. Where nothing else had saved, undoing everything gave back the sample.
- **Keys:** Ctrl+Z after the focus has gone and on a Russian layout, Escape in a menu with a step in hand, a held-down Enter, reordering, and composed text.
- **Saved work:** blocked storage, Back to a cached page, 1,005 changes and 1,000 undos, and copies that were empty, doubled, nested, 50 MB of noise, from before arrivals, or saved with a byte order mark.
- **Looks and size:** dark mode, high contrast, and six paintings in one room. With 30 paintings and half a year off there were 1,740 clashes, and a remedy took 4 s.

### Bugs

**2. "Show on the calendar" leaves the dates, and on a phone the first painting, under the strip.**

- Input: on a screen of 390 by 800, change the harbor scene's collection to Mar 4, and Save. Scroll down to clash 3, and tap its time, "Thu Mar 4, 3 pm to Fri Mar 5, 10 am".
- Right answer: the harbor scene's lateness is in sight, with its day. That's all that the link is for.
- What it did: the strip covers the top 122 px, with the days, the hours and the harbor scene's row. The clash is at 90 to 118 px, and the only one in sight is clash 2. On the untouched sample, clash 1's link hides the harbor scene's half in the same way.
- In a window of 1366 by 650, the strip covers just the days and hours. With six more paintings there, clash 1's link leaves both of its rows above the top of the window.

**3. On a phone, at the Days zoom, the same link stops short of an afternoon clash.**

- Input: on a screen of 360 by 740, press Days, and then tap clash 3's time, "Fri Mar 5, 2 pm to 5 pm".
- Right answer: the nocturne's lateness is in sight.
- What it did: the calendar shows Friday until 1:30 pm, with no clash on it. A second tap gives the same view. At 390 px wide, a clash at 3 pm is missed too, and so is a step that its form has just saved for 4 pm.

### For the owner to decide

9. **Should a Promise be offered so readily for a painting that's in time?** Take Mar 2 to Mar 12 off. The fox is the only painting that isn't late, yet clash 33, over her hands, offers "Promise the fox for Tue Mar 23, 1 pm". That puts its owner off by a day, and nothing says that it was in time.
10. **Should a remedy say whose step it moves, when the sentence doesn't name that step?** With those days off, "Sanding the still life raises dust while the fox is tacky" offers "Move retouching to Fri Mar 19, 11 am". Both paintings have a retouching that day, and it's the fox's that moves.
11. **Which midnight is "Fri Mar 5, midnight"?** The page means the start of Friday, and many would read it as the end. Give the harbor scene that collection, and it's 10 hours late though it's framed on Friday morning. Yet in "10 pm to midnight" the word means the end of the day.
12. **Should leaving the page warn of a step in her hand?** README.md lists this limit. Pick up the portrait's sanding, and press "Later safe place". The strip says "It’s safe here", and its clash leaves the list. After a reload the move is gone, with no word of it.
13. **Should "It’s safe here" mention that the painting is still late?** README.md lists this too. Pick up the nocturne's retouching, and the strip says only that, though the nocturne is 3 hours late.
14. **Should a wait allow for the clocks going forward?** This is another listed limit. In New York, the still life's 48-hour varnish is called dry on Sun Mar 14 at 11 am, after 47 hours. SPEC.md's "never shortens a wait" is about moves, so it doesn't settle this.
15. **Should the tails be drawn in high contrast?** With forced colors, the drying tails keep only their words, and the lanes' bookings vanish. So she can't see when anything is dry without pointing at its step.

# Reviews

## 2027-01-08, at 64d463c

One bug was found, and it's a small one. Each case below begins with the sample as it's laid out on Mon Mar 1, 2027, at 9 am.

### What was tried

All of it was on the built page, in Chromium.

- **The proved rules,** in 60 random sessions of 45 actions: days off, new weeks, drags, lights, remedies, fits, arrivals, edits, undo, reloads and a moving clock. The saved plan, the clashes' times, the lights and the ready times were compared with a model written for this review, and never differed. The model took from the page which days keep their old hours.
- **Input:** dates typed by key and half typed, double clicks, Ctrl+Z in a form, odd titles, five languages and time zones, New Year with a form open, and a week with no working day.
- **Saved work:** two tabs, full storage, a plan from before days off, and copies that were cut short or broke a rule.
- **Size:** 240 paintings, 210 clashes, and days off until 2190. Nothing took over 0.6 s.

### Bugs

**1. Saving the Hours form with nothing changed can push steps, and close the rest of today.**

- Input: at noon on Mon Mar 1, untick Monday in Hours, and Save. Today keeps 9 am to 5 pm, since the harbor scene's cleaning has begun. Double-click that cleaning, and press "Remove step". Then open Hours, touch nothing, and Save.
- Right answer: nothing moves. She changed nothing, and README.md says, "If today keeps its old hours for work that has begun, it keeps them all day."
- What it did: today is drawn as a day that she doesn't work, and the strip says, "Your hours are changed, and 3 steps moved to fit them." The portrait's filling (1 pm) and the still life's cleaning (3 pm) go to Tue Mar 2 at 9 am, and the portrait's sanding to Wed Mar 3. The list grows from 9 clashes to 13. Undo puts it back.
- Removing the whole painting has the same result, and so does a last Save that only ticks Saturday. One that only adds Apr 2 as a day off moves nothing.

### For the owner to decide

These look deliberate, or no rule covers them, but each could hurt her.

1. **Should a form warn before it moves work that has begun?** On Tue Mar 2 at noon, the harbor scene's varnish is wet. Drag its framing ahead of its varnishing, and press "Fit it in". The framing is recorded as done at 9 am, the varnishing is booked again for 3 pm, and the warning about sanding at 1 pm goes. Likewise, at 4:30 pm on Mar 1, giving the still life's cleaning (3 pm to 5 pm) another half hour moves all of it to Tuesday.
2. **Should a late arrival be able to mark work as done?** On Fri Mar 5 at 3 pm, have the fox arrive that day, at the form's default of noon, and press "Fit it in". Its examining and cleaning go to noon and 1 pm, so they count as done, and the ready time leaves no room for them.
3. **Should she be able to go home sick?** This is README.md's open question. At noon on Mar 1, Mar 1 to Mar 5 is refused, since a cleaning began at 10 am. She has to begin tomorrow, and move the afternoon's steps by hand.
4. **Should a collection on a day off get a warning?** In an empty studio with Mar 15 to Mar 26 off, a new painting's form suggests Mar 22. Save accepts it, and all is calm.
5. **Should opening a copy say that it replaces her days off?** The ticket says that one stays off until she removes it, "whatever else she changes". Take Mar 11 off, and open an earlier copy. The day is a working one again, and the strip says only that the copy is open and can be undone. "Bring back the sample" resets her week just as quietly.
6. **Should "Empty the studio" ask first?** One click saves the empty plan, and after a reload nothing brings hers back.
7. **Should a corrected title reach the sentences?** Add "Untitled", due Mar 2, with "What you call it" blank, and then retitle it. Its clash still begins "Untitled won’t be ready", until she changes that field too.
8. **Should a long holiday be easier to get across?** With Mar 18 to Mar 28 off, the right arrow stops the fox's retouching on Mar 17 and says nothing, since Mar 29 is past the four weeks shown. With Mar 4 to Apr 9 off, the next week's heading has no date at all.

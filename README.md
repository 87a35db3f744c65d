# While the Varnish Dries

A studio calendar for a paintings conservator. Each treatment is a row of bright blocks of handwork, with paler tails of drying. The tails are bookings too, so the page can say things like "Sanding the portrait raises dust while the harbor scene is tacky."

It's written in Stet, whose pages are experimental, and has only been tried in Chromium. There's no server, and the plan is kept in the browser.

    stet run --watch    # serves the page
    stet test           # runs the tests, many of them in Chromium
    stet prove          # proves the claims
    stet release        # writes the site to site/dist

## Using it

A first visit has six invented paintings, and three clashes to sort out.

- **Drag a block,** and every place where it could safely go lights up. Or click it, and then click a lit place. On a touch screen, tap it or rest a finger on it.
- **By keyboard,** Enter picks a step up and puts it down, the arrows move it, Shift and an arrow go to the next safe start, and Escape puts it back. Ctrl+Z or ⌘Z undoes any change.
- **Each clash** has a sentence, and usually a button that settles it by a change of room or time.
- **Point at the calendar** to see what's in the two rooms at that moment.
- **Double-click a step,** or click a painting's name, to change it. The + beside a name adds a step, Hours sets the working week, and the ⋯ menu downloads a copy or empties the studio.

## Its rules

### Proved

These hold for every plan.

- Handwork is always within her working hours.
- No step begins until every earlier step of its painting is dry. Drying counts nights and weekends.
- A move changes nothing but the starts of that step and its painting's later steps. So it never shortens a wait, and never moves another painting.
- A later step is only ever pushed forward, and no smaller push would have done.
- A move that's refused changes nothing. That a move is refused only at the end of the calendar is only tested.
- If no clash is found, she's never needed at two paintings at once, no two share the flat table, nothing tacky shares a room with dusty or damp work, and everything is dry by its collection. Two steps are only found to clash if one of those harms really happens.
- The starts that are found safe are exactly those that the step can move to with neither it, nor any step that it pushes, in a clash or late for the collection.

### Only tested

- One undo puts a whole push back.
- All that's drawn and said: where the blocks, tails and lights are, the sentences, the lanes and the rooms.
- Turning a drag, a tap or a key into a move, and giving it up when it's interrupted.
- The remedies, the forms, finding a time for a new step, saving, and sharing a plan between tabs.

### Where the brief was silent

- Time goes in half hours on the wall clock. A wait that spans a change to or from summer time is really an hour shorter or longer.
- A step's handwork is one sitting, so it has to fit into one working day. Longer work takes several steps.
- A painting dries where it was worked on, and takes up no place between steps. Dust and damp last only as long as the handwork.
- A step may be put down in a clash. It can't be put into the wait before it, and moving it earlier pulls nothing along.
- The calendar shows four weeks at a time, and lights the safe places in those. The past is never lit, and a clash that's over isn't listed, but a step may be put there to record what happened.
- She has one working week, so new hours push any handwork that no longer fits, even in the past.
- A reload ends the undo history. So does a change in another tab, which also closes an open form.

## The code

In site/src, rules/ has the plain functions and their claims, state/ has what the page remembers, and views/ and forms/ draw it. Begin with rules/push.stet and rules/hazards.stet.

It uses Stet's look, icons, dialogs, menus, tooltips, shortcuts and extra/undo. extra/sortable reorders a painting's steps, and its `dragging` follows the pointer on the calendar, where a block has a time and not a place in a list. These parts were left:

- extra/zoomable scales a whole picture, where this calendar stretches only time.
- extra/data_table and extra/panes, since there's no table, and nothing to resize.
- Toasts, since the strip above the calendar gives a verdict during a move, and its outcome belongs in the same place.

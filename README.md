# While the Varnish Dries

A studio calendar for a paintings conservator. Each treatment is a row of bright blocks of handwork, with paler tails of drying. The tails are bookings too, so the page can say things like "Sanding the portrait raises dust while the harbor scene is tacky."

It's written in Stet, whose pages are experimental, and has only been tried in Chromium. There's no server, and the plan is kept in the browser.

    stet run --watch    # serves the page
    stet test           # runs the tests, many of them in Chromium
    stet test --scripts # also tries real scrollbars, and a clock that jumps
    stet prove          # proves the claims
    stet release        # writes the site to site/dist

## Using it

A first visit has six invented paintings, and three clashes to sort out.

- **Drag a block,** and every place where it could safely go lights up. Or click it, and then click a lit place. On a touch screen, tap it or rest a finger on it.
- **By keyboard,** Enter picks a step up and puts it down, the arrows move it, Shift and an arrow go to the next safe start, and Escape puts it back. Ctrl+Z or ⌘Z undoes any change.
- **A step in her hand** is put down where it is if she picks up another, opens a form or chooses "Download a copy". Undo puts it back.
- **Each clash** has a sentence, and a button that settles it by a change of room or time, or else by a fit. There's none if both its steps have begun, or no fit or promise can be found.
- **A clash's time shows it on the calendar,** clear of the strip, in the row of the painting that its sentence names first. The other painting's row, and then the days and hours, are in sight too if the window is tall enough.
- **After a clash's link, a Show or a step's Save,** that start and its row are in sight, at any zoom and width. A day that's too wide for the screen is scrolled along to it.
- **Point at the calendar** to see what's in the two rooms at that moment.
- **Double-click a step,** or click a painting's name, to change it. The + beside a name adds a step, Hours sets the working week and her days off, and the ⋯ menu downloads a copy or empties the studio.
- **"Empty the studio" and "Bring back the sample" ask first.** They say how many paintings will go, that Undo lasts only until she leaves the page, and that the sample resets her week. Cancel has the focus, and neither it nor Escape changes anything. The question goes if another tab changes the plan.
- **A painting's form lists its steps,** with the starts that Save would give them. Show saves the form and goes to that step, however far off it is. If Save would refuse the form, it stays open.
- **If the saved plan can't be read,** the page shows the sample, and offers to download the plan exactly as it was stored. So does the ⋯ menu, for as long as the browser keeps it. If that has happened more than once, the menu has an item for each.

## Work that has begun

- **A form asks before it moves it.** If Save, Show or "Fit it in" would change the start of a step that has begun, the form names each such step, with its start and the one that it would get.
- **Nothing changes until "Move it anyway",** which does what her last button would have done. Changing a field or the order withdraws the question. If time has passed, so that the moves are no longer those named, she's asked again.
- **She isn't asked** about a drag, or about a step whose own start she has changed in its form. She is asked about any later begun step that this start would push.

## Fits, promises and arrivals

- **A fit** lays out one painting around the others. Steps that have begun stay. Each other step, in order, gets the first possible start still to come that clashes with no other painting, whatever the collection. If a step fits nowhere, the form says why, and no fit is offered.
- **A painting is ready** when its last step is dry. Its promise is the first working half hour still to come that begins with it ready.
- **Both painting forms** say when a fit would have it ready, unless no step is left to place. If that's late, they say by how much, and Use puts the promise into the Collection fields. "Fit it in" does what Save does, and then fits.
- **New work** is always fitted, even if that's late. A step added by + moves nothing else.
- **A clash with no other button** offers a fit for each painting whose step in it hasn't begun, and a lateness offers one even if it has. It reads Refit if it's in time. Otherwise it reads Promise, and moves the collection too. A lateness then says if a fit around only the others' begun steps would be in time.
- **After a fit,** the strip says when the painting will be ready, and how many steps moved. One undo puts everything back.
- **An arrival** is optional, and no step starts before it. A later one pushes the steps just as far as needed, even begun ones if she agrees. An earlier or cleared one moves nothing.

## Days off

- **The Hours form lists them** in date order, below the week. Add takes a first day and an optional last day, and includes both. Stretches that overlap or touch become one. Nothing changes until Save, which also takes dates that she didn't add. Both refuse a last day that's before the first, or that has no first.
- **A day off is like a Sunday that she doesn't work.** Its handwork is pushed just as far as needed, with that painting's later steps. Collections and arrivals stay. A new week and new days off in one Save are one change, with one push and one undo.
- **A day on which handwork has begun can't be taken off,** today or in the past. Save refuses it, and names the step. She can begin her days off tomorrow, or first move a step that didn't really happen.
- **Removing one** gives that day its usual hours, and pulls nothing back.
- **A day off stays off until she removes it,** even once it's past. It outlasts a new week, "Empty the studio" and "Bring back the sample", which is laid out on the days that are left, or refused if too few are. An opened copy is a whole plan, and has its own days off. One from before there were any has none.

## Its rules

### Proved

These hold for every plan. Work has "begun" once the calendar says so, whether or not she really did it, and the passing half hour counts as begun.

The proofs are about the rules. That the page gives them the right time, the right weeks and what she entered is only tested, and so is which date and weekday a half hour falls on. Each group below ends with where its own proofs stop.

**Moves and other changes** (rules/push.stet, plan.stet)

- Handwork is always within the working hours of its day.
- No step begins until its painting has arrived, and every earlier step of it is dry. Drying counts nights and weekends.
- A move changes nothing but the starts of that step and its painting's later steps. So it never shortens a wait, and never moves another painting.
- A later step is only ever pushed forward, and no smaller push would have done.
- New hours, or a new or changed step or painting, give her just what she asked for, with those smallest pushes. Removing a step or a painting moves nothing.
- Reordering keeps every step and its wait. The steps trade starts, even if they've begun, and are then pushed as needed.
- New hours never move work that has begun. A day on which such work wouldn't fit keeps its old hours, and every day after today has the new ones, unless it's a day off.
- Saving Hours with nothing changed changes nothing. Today keeps the hours that it has through any Save that neither changes its weekday nor takes it off or gives it back, even once the begun work that it kept them for is gone.
- A refused change leaves the plan as it was. There are just two reasons for one: it takes off a day on which handwork has begun, or no pushes could fit its steps on the calendar.
- Steps fail to fit only if a sitting is longer than any working day, or a start, an arrival or a day off is near the calendar's end in 2199. Near means within 374 days for each of the painting's steps.

**Begun work in a form** (rules/begun.stet)

- Given a painting's steps before and after a change, the list to ask about has each begun step whose start differs, with both starts, and no other step.
- That the forms give it the right steps, leave out just a start that she entered, and save nothing until she agrees, is only tested.

**Days off** (rules/days_off.stet, hours.stet, plan.stet)

- No handwork is ever on a day off, and none of its half hours is a working one. So no move, light, remedy, fit or promise lands on it.
- Adding or removing a stretch changes just its own days. The stretches are always in date order, and none overlaps or touches another.
- New hours have just the days off that they're given, whatever the week. No move, remedy, fit, or change to a step or a painting alters them, and nor does laying out the sample.
- Taking days off shortens no wait, pulls nothing back, and moves no collection or arrival. No smaller push would have done for any step.
- If she changes her days off and not her week, only paintings with handwork on a day off move. So removing one moves nothing. This assumes that her computer's date hasn't been set back.
- That her days off outlast "Empty the studio", "Bring back the sample" and a reload, and go into a downloaded copy, is only tested. Opening a copy replaces them with its own.

**Undo** (rules/history.stet, state/studio.stet, app.stet)

- One undo puts the whole push back. After any change, it gives back exactly the plan from before, and one redo gives back the change.
- Every plan that's saved goes through the undo history. Moving a step in her hand saves nothing, and putting it down is at most one change. These rest on Stet's experimental model of a page.
- The menu's one way to start over is taken only once she has said yes to a question, or has picked a copy to open. That no item replaces her plan some other way, and what the question says, are only tested.
- Undoing several changes in a row, or a move that's still in her hand, is only tested. So is that the plan which the page keeps for Undo is the one that she had.

**Clashes** (rules/hazards.stet, clashes.stet)

- The harms are that she's needed at two paintings at once, two share the flat table, something tacky shares a room with dusty or damp work, or a painting isn't dry by its collection.
- The list that she sees has every harm that isn't over yet, soonest first, whatever else is or was wrong. So when it's empty, none is still to come.
- Each clash on it is real, names the right hazard, and covers exactly the half hours of that harm. A late painting's runs from the collection until its last step is dry.
- That no clash is listed twice, and that the page says "All is calm" only of an empty list, are only tested.

**Safe places, and remedies by a change of room or time** (rules/safety.stet, stops.stet, remedies.stet)

- No light or remedy points to a half hour that has begun.
- A start is safe if the step can move there, and neither it nor any step that it pushes would be in a clash or late. A step that it doesn't push may still be.
- The lit places hold every safe start still to come in the weeks shown, and no other.
- A remedy is never refused. It takes one of the clash's steps out of every clash, makes no new clash, and changes neither the time nor the room of any work that has begun, even by a push.
- A new time is offered whenever a step of the clash that hasn't begun has a safe start still to come, however far off.
- The search for a step's safe start finds the nearest. That the button offers that one, that a change of room is offered when it would help, and that the strip never calls a begun half hour safe, are only tested.

**Fits and promises** (rules/fitting.stet, booking.stet, refits.stet)

- A fit moves no other painting and no begun work, and changes nothing of a step but its start. Each step that it places is still to come, and clashes with no other painting.
- "Fit it in" first does what Save does. A new order or arrival there can move begun work, and the fit doesn't place a step that this leaves in the past.
- No other clash-free starts would have any of those steps dry sooner, and a fit is refused just when there are none.
- The ready time that's worked out for a form is the one that fitting those steps gives, for a new painting or an old one.
- A promise is the first working half hour still to come that begins with the painting ready.
- A step added by + gets the first possible start still to come that clashes with no other painting. Nothing else moves.
- A Refit or a Promise is never refused, and leaves its painting in time. It's a Refit just when some clash-free starts would meet the collection that it has.
- Whether a late painting could be in time if other work made way is worked out exactly. Only work that hasn't begun would make way.
- Which clashes offer a fit and of which paintings, that pressing one takes that clash off the list and adds none, and that a form fits the same steps and arrival that it showed a time for, are only tested.

**Scrolling to a row** (rules/sight.stet)

- Given where the rows, the days and the strip are, the distance to scroll never leaves the first row under the strip, and no other distance would show more of them, taken in order. It's nothing if they're all in sight.
- Measuring them, choosing the rows, and scrolling sideways to a start are only tested.

### Checked as it runs

- A saved plan or an opened copy is refused if it has handwork out of hours or on a day off, a wait cut short, a step before its painting's arrival, or stretches of days off that are out of order or touch.
- A new order of steps has to name each step once.

### Only tested

- All that's drawn and said: where the blocks, tails and lights are, the sentences, the lanes and the rooms.
- A step that's dry before the first day shown has no caption. A collection or an arrival outside the days shown has no flag, only shading.
- A date outside the present year always gives its year. Every row has its title and its whole due date, even on a phone.
- Turning a drag, a tap or a key into a move, and giving it up when it's interrupted. The calendar keeps its place while clashes come and go, so a dragged step lands where she holds it. Turning a week shows the same weekday, even past days off.
- The page notices a new half hour as it begins, and reads the clock again when she comes back to it.
- Turning a form's fields into a change, and counting the steps that a fit or new hours moved.
- Saving, and sharing a plan between tabs. A tab that has missed another's save refuses her change, says so, and shows the newer plan.
- Downloading an unreadable plan, which changes nothing.

### Where the brief was silent

- A step's handwork is one sitting, so it has to fit into one working day. Longer work takes several steps.
- A painting dries where it was worked on, and takes up no place between steps. Dust and damp last only as long as the handwork.
- A step may be put down in a clash. It can't be put into the wait before it, and moving it earlier pulls nothing along.
- The calendar shows four weeks at a time, and lights the safe places in those. If a clashing step has none there, the page names the nearest elsewhere. The past is never lit, and a clash that's over isn't listed, but a step may be put there to record what happened.
- She has one working week, and a day off is a whole day. If today keeps its old hours for work that has begun, it keeps them until she changes its weekday or takes it off. New times for a weekday that stays unticked don't count as changing that weekday.
- The passing half hour counts as begun from its first minute, for new work and new hours too. The line on the calendar marks its start.
- A day that she doesn't work is headed by its weekday alone, with no date or year. The strip forgets its last sentence at New Year.
- A fit that changes nothing still gives its ready time in the strip. After "Fit it in", the steps that moved are counted from the calendar that she saw, so they include any that a new arrival or order moved.
- An arrival is at noon unless she says otherwise, and may be out of hours or after the collection. Work that it pushes to a time that's still in the past counts as begun.
- A form gives its ready time even while the title or the collection is blank, but not while the arrival is off the calendar.
- Undo goes back a thousand changes. A reload ends its history. So does a change in another tab.

## Limits

- There's no time zone. A wait is counted on the studio's wall clock, so one that spans a clock change is an hour out, which is within the estimate of a drying time.
- A reload, or a change in another tab, may drop an open form or a move in her hand. A browser that's killed can lose the last minute's changes.
- A move is refused if it would push a finished sitting that no working day now fits.

## The code

In site/src, rules/ has the plain functions and their claims, state/ has what the page remembers, and views/ and forms/ draw it. Begin with rules/push.stet, rules/hazards.stet and rules/fitting.stet.

It uses Stet's look, icons, dialogs, menus, tooltips, shortcuts and extra/undo. extra/sortable reorders a painting's steps, and its `dragging` follows the pointer on the calendar, where a block has a time and not a place in a list. These parts were left:

- extra/zoomable scales a whole picture, where this calendar stretches only time.
- extra/data_table and extra/panes, since there's no table, and nothing to resize.
- Toasts, since the strip above the calendar gives a verdict during a move, and its outcome belongs in the same place.

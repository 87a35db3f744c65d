# While the Varnish Dries

This is a studio calendar for a paintings conservator, who spends much of her week waiting for things to dry. Each painting has a row of steps. A step is a bright block of handwork, followed by a paler tail of drying. The tails are bookings too, so the page can tell her when work on one painting endangers another, and help her to sort out that clash.

## Running it

The page is written in Stet. It has no server, and keeps the plan in the browser.

    stet run --watch    # serves the page, and prints its address
    stet test           # runs the tests, many of them in Chromium
    stet test --scripts # also tries real scrollbars, and a clock that jumps
    stet prove          # proves the claims
    stet release        # writes the site to site/dist

## An example: sort out a clash, and undo it

1. Open the page. A first visit has six invented paintings, laid out from today. If you've been here before, choose "Bring back the sample" from the ⋯ menu, and agree.
2. Look below the calendar, where there are "3 things to sort out". The first is "Sanding the portrait raises dust while the harbor scene is tacky."
3. Press "Do the sanding in the front room". The strip above the calendar says, "Sanding the portrait is now in the front room." There are now "2 things to sort out".
4. Press Undo. The sanding returns to the back room, and its clash returns to the list.

## What's proved

These rules hold for every plan. Work has *begun* once the calendar says so, whether or not she really did it, and the passing half hour counts as begun from its first minute. All later time is *still to come*.

### Steps and moves

- A step's handwork is one sitting, within the working hours of one day, so longer work takes several steps. A day off has no working hours, so no move, light, remedy, fit or promise lands on one.
- No step begins until its painting has arrived, and every earlier step of it is dry. Drying counts nights and weekends.
- A move changes only the starts of that step and its painting's later steps. So it never shortens a wait, and never moves another painting.
- A move, new hours, or a new or changed step, painting or arrival gives her just what she asked for. Steps are then only pushed forward, and no smaller push would have done. So moving a step earlier pulls nothing along, and an earlier or cleared arrival moves nothing. Nor does removing a step or a painting.
- Reordering keeps every step and its wait. The steps trade starts, even if they've begun, and are then pushed as needed.
- Given a painting's steps before and after a change, the list for a form to ask about has just the begun steps whose starts differ, with both starts. It leaves out a step whose own start she has changed in its form.
- A refused change leaves the plan as it was. A change is refused only if it takes off a day on which handwork has begun, today or in the past, or if no pushes could fit its steps on the calendar.
- Steps fail to fit only if a sitting is longer than any working day, or a start, an arrival or a day off is near the calendar's end in 2199. Near means within 374 days for each of the painting's steps.

### Her hours and days off

- She has one working week, and a day off is a whole day. New hours move no begun work, collection or arrival, and shorten no wait.
- A day whose begun work wouldn't fit the new hours keeps its old ones. Every day after today gets the new ones, unless it's a day off.
- Saving Hours with nothing changed changes nothing. Today keeps the hours that it has until she changes its weekday, takes it off or gives it back, even if the begun work that it kept them for is gone. New times for a weekday that stays unticked don't count as a change to it.
- Adding or removing a stretch of days off changes just its own days. The stretches stay in date order, and any that overlap or touch become one.
- New hours have just the days off that they're given, whatever the week. No move, remedy, fit, or change to a step or a painting alters them, and nor does laying out the sample.
- If she changes her days off and not her week, only paintings with handwork on a day off move. So removing one moves nothing. This assumes that her computer's date hasn't been set back.

### Clashes

- The harms are that she's needed at two paintings at once, two paintings share the flat table, something tacky shares a room with dusty or damp work on another, or a painting isn't dry by its collection. A painting dries where it was worked on, and takes up no place between steps. Dust and damp last only as long as the handwork.
- Her list has just the harms that aren't over yet, soonest first, whatever else is or was wrong. So when it's empty, no harm lies ahead.
- Each clash is real, names the right hazard, and covers exactly the half hours of that harm. A lateness runs from the collection until the painting's last step is dry, and any other clash is between two different paintings.

### Safe places and remedies

- A start is *safe* if the step can move there, and neither it nor any step that it pushes would be in a clash or late. A step that it doesn't push may still be.
- The lit places are just the safe starts still to come in the weeks shown. The search for a safe start at any distance finds the nearest.
- A *remedy* is a change of room, or a move to a time that's still to come. It's never refused, takes one of the clash's steps out of every clash, and makes no new clash. It changes no begun work, even by a push.
- A new time is offered whenever a step of the clash that hasn't begun has a safe start still to come, however far off.

### Fits and promises

- A *fit* lays out one painting around the others. Each step that hasn't begun, in order, gets the first possible start still to come that clashes with no other painting, whatever the collection. Nothing else changes.
- No other clash-free starts would have any of those steps dry sooner, and a fit is refused just when there are none.
- A new painting is fitted even if that leaves it late. A step that's added by + is placed in the same way, and nothing else moves.
- "Fit it in" first does what Save does, and then fits. A new order or arrival can move begun work, and the fit doesn't place a step that this leaves in the past.
- A painting is *ready* when its last step is dry. The ready time that's worked out for a form is the one that fitting those steps gives. Its *promise* is the first working half hour still to come that begins with it ready.
- A clash's offer of a fit is never refused, and leaves its painting in time. It's a Refit just when some clash-free starts would meet the collection. Otherwise it's a Promise, which moves the collection too.
- Whether a late painting could be in time if other work made way is worked out exactly. Only work that hasn't begun would make way.

### Undo

- After any change, one undo gives back exactly the plan from before, so it puts a whole push back. One redo gives back the change.
- Every plan that's saved goes through the undo history. Moving a step in her hand saves nothing, and putting it down is at most one change.
- The menu's one way to start over is taken only once she has said yes to a question, or has picked a copy to open. This rule and the one above rest on Stet's experimental model of a page.

### Scrolling to a clash

- Given where its rows, the days and the strip are, the distance to scroll never leaves the first row under the strip. No other distance would show more of them, taken in order. It's nothing if they're all in sight.

## What's checked as it runs

- A saved plan or an opened copy is refused if it has handwork out of hours or on a day off, a wait cut short, a step before its painting's arrival, or stretches of days off that are out of order or touch.
- A new order of steps has to name each step once.

## What's only tested

The proofs stop at the rules. That the page gives them the right time, weeks, steps, measurements and entries is only tested, and so is which date and weekday a half hour falls on. So is all that the page draws, says and counts, and everything below.

### Moving a step

- She drags a block, or clicks it and then clicks a lit place. On a touch screen, she taps it or rests a finger on it. An interrupted drag is given up.
- Enter picks a step up and puts it down, the arrows move it, Shift and an arrow go to the next safe start, and Escape puts it back.
- A step may be put down in a clash, or in the past to record what happened. She's never asked about a drag, and the strip never calls a begun half hour safe. If a clashing step has no safe place in the weeks shown, the strip names the nearest elsewhere.
- A step in her hand is put down where it is if she picks up another, opens a form or chooses "Download a copy".
- Ctrl+Z or ⌘Z undoes any change, even a move that's still in her hand, and brings back the plan that she had. Undo goes back a thousand changes. A reload ends its history, and so does a change in another tab.

### The list of clashes

- Each clash is listed once, with a sentence. The page says "All is calm" only of an empty list.
- A clash offers the nearest safe start, and a change of room when that would help. If it has neither, it offers a fit for each painting whose step in it hasn't begun, and a lateness offers one even if it has. A lateness that offers a Promise also says if other work could make way.
- Pressing a fit takes that clash off the list, and adds none. A clash has no button only if both its steps have begun, or no fit or promise can be found.

### The forms

- She double-clicks a step, or clicks a painting's name, to change it. The + beside a name adds a step.
- A painting's form lists its steps, with the starts that Save would give them. Show saves the form and goes to that step, however far off it is. If Save would refuse the form, it stays open.
- An arrival is optional, and is at noon unless she says otherwise. It may be out of hours, or after the collection.
- Both painting forms give the ready time of the steps and arrival that they would fit, even while the title or the collection is blank. They give none if no step is left to place, or the arrival is off the calendar. If a step fits nowhere, they say why, and offer no fit. If the time is late, they say by how much, and Use puts the promise into the Collection fields.
- After a fit, even one that changes nothing, the strip says when the painting will be ready and how many steps moved. It counts from the calendar that she saw, so it includes any that a new arrival or order moved.
- Save, Show and "Fit it in" ask before they move begun work, even if it's pushed by a start that she entered. Nothing changes until she presses "Move it anyway", which does what her last button would have done. Changing a field or the order withdraws the question. If time has passed, so that the moves are no longer those named, she's asked again.
- Hours sets her week, and lists her days off below it. Add takes a first day and an optional last day, and includes both. Nothing changes until Save, which also takes dates that she didn't add. Both refuse a last day that's before the first, or that has no first.
- A new week and new days off in one Save are one change, with one push and one undo. A day stays off until she removes it, even once it's past, and then has its usual hours.
- If handwork has begun on a day that she takes off, Save names the step. She can begin her days off tomorrow, or first move a step that didn't really happen.

### The calendar

- It shows four weeks at a time, and turning a week shows the same weekday, even past days off. It keeps its place while clashes come and go, so a dragged step lands where she holds it. Pointing at it shows what's in the two rooms at that moment.
- A clash's time is a link. After a link, a Show or a step's Save, that start and its row are in sight and clear of the strip, at any zoom and width, even in a day that's too wide for the screen. A link shows the row of the painting that its sentence names first. The other row, and then the days and hours, are in sight too if the window is tall enough.
- A step that's dry before the first day shown has no caption. A collection or an arrival outside the days shown has no flag, only shading. Every row has its title and its whole due date, even on a phone.
- A day that she doesn't work, such as a day off, is headed by its weekday alone. Any other date outside the present year gives its year, and the strip forgets its last sentence at New Year.
- A line marks the start of the passing half hour. The page notices each half hour as it begins, and reads the clock again when she comes back to it.

### Saving, and the ⋯ menu

- Her plan outlasts a reload, and is shared between tabs. A tab that has missed another's save refuses her change, says so, and shows the newer plan.
- A downloaded copy is a whole plan, so opening one replaces her days off with its own. One from before there were days off has none.
- "Empty the studio" and "Bring back the sample" ask first, and no item but these and "Open a copy…" replaces her plan. The question says how many paintings will go, that Undo lasts only until she leaves the page, and that the sample resets her week. Cancel has the focus, and neither it nor Escape changes anything. The question goes if another tab changes the plan.
- Her days off outlast both of those. The sample is laid out on the days that are left, or is refused if too few are.
- If the saved plan can't be read, the page shows the sample, and offers to download the plan exactly as it was stored, which changes nothing. The menu has an item for each such plan, for as long as the browser keeps it.

## Limits

- Stet's pages are experimental, and this one has only been tried in Chromium.
- There's no time zone. A wait is counted on the studio's wall clock, so one that spans a clock change is an hour out, which is within the estimate of a drying time.
- A reload, or a change in another tab, may drop an open form or a move in her hand. A browser that's killed can lose the last minute's changes.
- A move is refused if it would push a finished sitting that no working day now fits.
- A collection on a day off gets no warning.
- An arrival can push steps into hours that have passed, and they then count as begun.
- A new title doesn't change what she calls a painting, so the sentences keep the old name until she changes or clears that field too.
- A Promise may be offered for a painting that's in time, to settle a clash with another.
- A date's "midnight" is the start of that day.
- Forced colors, as in a high contrast mode, hide the tails and the lanes' bookings.

## The code

In site/src, rules/ has the plain functions and their claims, state/ has what the page remembers, and views/ and forms/ draw it. Begin with rules/push.stet, rules/hazards.stet and rules/fitting.stet. A claim, a spec function or a test's slow model may spell a rule out again. It's there to check the code, so never merge the two.

| The proofs about | are in |
|-|-|
| steps and moves | rules/push.stet, plan.stet, paintings.stet and begun.stet |
| her hours and days off | rules/hours.stet, days_off.stet and new_hours.stet |
| clashes | rules/hazards.stet and clashes.stet |
| safe places and remedies | rules/safety.stet, stops.stet and remedies.stet |
| fits and promises | rules/fitting.stet, booking.stet and refits.stet |
| undo | rules/history.stet, state/studio.stet, state/hand.stet and app.stet |
| scrolling to a clash | rules/sight.stet |

The page uses Stet's look, icons, dialogs, menus, tooltips, shortcuts and extra/undo. extra/sortable reorders a painting's steps, and its `dragging` follows the pointer on the calendar, where a block has a time and not a place in a list. These parts were left:

- extra/zoomable scales a whole picture, where this calendar stretches only time.
- extra/data_table and extra/panes aren't needed, since there's no table, and nothing to resize.
- Toasts would split the news, since the strip gives a verdict during a move, and its outcome belongs in the same place.

import locale
import time { Date }
import ../rules/days_off { Stretch }
import ../rules/hours { Hours, Shift }
import ../rules/new_hours { AlreadyBegun }
import ../rules/push { NoRoom }
import ../rules/slots { TimeOfDay }
import ../state/clock
import ../state/editing
import ../state/studio
import ../wording
import ./fields { DateField, TimeSelect }
import ./frame { Frame }

// Unlike a Shift, this may end before it begins, as it can while she's halfway through changing it.
data Entry { is_worked: Bool, opens: TimeOfDay, closes: TimeOfDay }

fn Entry.of(shift: Shift) -> Entry {
  Entry { is_worked: shift.is_worked, opens: shift.opens, closes: shift.closes }
}

fn Entry.shift(self) -> Shift {
  Shift { is_worked: @is_worked, opens: @opens, closes: @closes }
}

pub view EditHours() {
  var days = studio.plan.hours.shifts.map(Entry.of)
  var days_off = studio.plan.hours.days_off
  var first: Date? = none
  var last: Date? = none
  var problem: Text? = none

  // The dates that she has filled in. If they make no stretch, the form says why.
  fn entered() -> Stretch? {
    from = @first else {
      @problem = "Days off need a first day."
      return none
    }

    to = @last else from
    if to < from {
      @problem = "The last day off can’t be before the first."
      return none
    }

    Stretch { first: from.day_number(), last: to.day_number() }
  }

  fn add() {
    if not frame.check_fields() { return }
    added = entered() else return
    @days_off.add(added)
    @first = none
    @last = none
    @problem = none
    row = @days_off.stretches.find_where(it => it.has(added.first)) else panic("it was just added")
    Window.scroll_into_view("stretch-{row}")
  }

  // The button goes once it's pressed, so the focus has to be put somewhere.
  fn remove(index: Size) {
    @days_off.remove(index)
    @problem = none
    Window.focus("days-off")
  }

  fn save() {
    if @days.find_where(day => day.opens >= day.closes) is some(weekday) {
      @problem = "{locale.weekday_name(weekday + 1)} has to end after it begins."
      return
    }

    var asked_off = copy @days_off
    if @first is not none or @last is not none { asked_off.add(entered() else return) }
    hours = Hours { shifts: @days.map(day => day.shift()) }
    var changed = copy studio.plan
    new_hours.set_week_and_days_off(
      edit changed,
      hours.shifts,
      asked_off,
      clock.now,
    ) catch refusal {
      @problem = match refusal {
        NoRoom(no_room) => wording.no_room(no_room, hours)
        AlreadyBegun(begun) => wording.already_begun(changed, begun.ref, clock.today)
      }

      return
    }

    editing.save(changed, wording.hours_changed(studio.plan, changed))
  }

  <Frame title="Your working hours" problem={@problem} on.save={save()}>
    <div class="shifts">
      for weekday in 0..7 {
        <DayFields name={locale.weekday_name(weekday + 1)} day={edit @days[weekday]}/>
      }
    </div>
    <small>
      "Handwork that no longer fits is pushed to the next time that it does. If it has already begun, its day keeps the old hours."
    </small>
    <fieldset id="days-off" tabindex="-1">
      <legend>"Days off"</legend>
      <div class="dates">
        <DateField label="First day" date={edit @first}/>
        <DateField label="Last day" date={edit @last}/>
        <button type="button" on.click={add()}>"Add"</button>
      </div>
      <small>"For a single day, leave the last day blank."</small>
      <ul>
        for index, stretch in @days_off.stretches key stretch.first {
          <StretchRow index={index} stretch={stretch} on.remove={remove(index)}/>
        }
      </ul>
    </fieldset>
  </Frame>
}

view StretchRow(index: Size, stretch: Stretch, on.remove) {
  dates = wording.dates(stretch, clock.today)

  <li id="stretch-{index}">
    <span>{dates}</span>
    <button type="button" class="small" aria-label="Remove {dates}" on.click={on.remove()}>
      "Remove"
    </button>
  </li>
}

view DayFields(name: Str, edit day: Entry) {
  <div class.day-off={not @day.is_worked}>
    <label><input type="checkbox" checked={edit @day.is_worked}/>{name}</label>
    <TimeSelect label="{name} begins" time={edit @day.opens}/>
    "to"
    <TimeSelect label="{name} ends" time={edit @day.closes} first={1} last={slots.per_day}/>
  </div>
}

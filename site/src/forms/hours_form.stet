import locale
import ../rules/hours { Hours, Shift }
import ../rules/plan { AlreadyBegun }
import ../rules/push { NoRoom }
import ../rules/slots { TimeOfDay }
import ../state/clock
import ../state/editing
import ../state/studio
import ../wording
import ./fields { TimeSelect }
import ./frame { Frame }

// Unlike a Shift, this may end before it begins, as it can while she's halfway through changing it.
data Entry { is_worked: Bool, opens: TimeOfDay, closes: TimeOfDay }

fn Entry.of(shift: Shift) -> Entry {
  Entry { is_worked: shift.is_worked, opens: shift.opens, closes: shift.closes }
}

fn Entry.shift(self) -> Shift {
  Shift { is_worked: @is_worked, opens: @opens, closes: @closes }
}

pub view EditHours() {
  var days = studio.plan.hours.shifts.map(Entry.of)
  var problem: Text? = none

  fn save() {
    if @days.find_where(day => day.opens >= day.closes) is some(weekday) {
      @problem = "{locale.weekday_name(weekday + 1)} has to end after it begins."
      return
    }

    hours = Hours { shifts: @days.map(day => day.shift()) }
    var changed = copy studio.plan
    changed.set_week(hours.shifts, studio.plan.hours.days_off, clock.now) catch refusal {
      @problem = match refusal {
        NoRoom(no_room) => wording.no_room(no_room, hours)
        AlreadyBegun(begun) => wording.already_begun(changed, begun.ref, clock.today)
      }

      return
    }

    editing.save(changed, wording.hours_changed(studio.plan, changed))
  }

  <Frame title="Your working hours" problem={@problem} on.save={save()}>
    <div class="shifts">
      for weekday in 0..7 {
        <DayFields name={locale.weekday_name(weekday + 1)} day={edit @days[weekday]}/>
      }
    </div>
    <small>
      "Handwork that no longer fits is pushed to the next time that it does. If it has already begun, its day keeps the old hours."
    </small>
  </Frame>
}

view DayFields(name: Str, edit day: Entry) {
  <div class.day-off={not @day.is_worked}>
    <label><input type="checkbox" checked={edit @day.is_worked}/>{name}</label>
    <TimeSelect label="{name} begins" time={edit @day.opens}/>
    "to"
    <TimeSelect label="{name} ends" time={edit @day.closes} first={1} last={slots.per_day}/>
  </div>
}

import time { Date }
import ../rules/slots { Slot, TimeOfDay }
import ../wording

pub view TimeSelect(
  label: Str,
  edit time: TimeOfDay,
  first: Int = 0,
  last: Int = slots.per_day - 1,
) {
  <select aria-label={label} value={edit @time}>
    for slot in first..=last { <option value="{slot}">{wording.time(slot)}</option> }
  </select>
}

pub view DateField(label: Str, edit date: Date?, is_required: Bool = false) {
  <label>
    {label} <input
      type="date"
      required={is_required}
      min="2000-01-01"
      max="2199-12-31"
      value={edit @date}
    />
  </label>
}

// A date and a time, of which the date may be blank or half typed.
pub data When { date: Date? = none, time: TimeOfDay = 12 * slots.per_hour }

pub fn When.of(slot: Slot) -> When {
  When { date: slots.date_of(slots.day_of(slot)), time: slots.time_of(slot) }
}

pub fn When.slot(self) -> Slot? { slots.at(try @date, @time) }

// What a required date and time hold once their form has been sent.
pub fn When.sent_slot(self) -> Slot {
  @slot() else panic("the field is required, and only takes dates that are on the calendar")
}

pub view MomentFields(
  label: Str,
  edit when: When,
  time_label: Str = "At",
  is_required: Bool = true,
) {
  <div class="two">
    <DateField label={label} date={edit @when.date} is_required={is_required}/>
    <label>"At" <TimeSelect label={time_label} time={edit @when.time}/></label>
  </div>
}

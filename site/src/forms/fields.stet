import time { Date }
import ../rules/slots { Slot, TimeOfDay }
import ../wording

pub view TimeSelect(
  label: Str,
  edit time: TimeOfDay,
  first: Int = 0,
  last: Int = slots.per_day - 1,
) {
  <select aria-label={label} value={edit @time}>
    for slot in first..=last { <option value="{slot}">{wording.time(slot)}</option> }
  </select>
}

pub view DateField(label: Str, edit date: Date?, is_required: Bool = false) {
  <label>
    {label} <input
      type="date"
      required={is_required}
      min="2000-01-01"
      max="2199-12-31"
      value={edit @date}
    />
  </label>
}

pub view MomentFields(
  label: Str,
  edit date: Date?,
  edit time: TimeOfDay,
  time_label: Str = "At",
  is_required: Bool = true,
) {
  <div class="two">
    <DateField label={label} date={edit @date} is_required={is_required}/>
    <label>"At" <TimeSelect label={time_label} time={edit @time}/></label>
  </div>
}

// What `MomentFields` holds once its form has been sent.
pub fn entered_slot(date: Date?, time: TimeOfDay) -> Slot {
  day = date else panic("the date is required")
  slots.at(day, time) else panic("the field only takes dates that are on the calendar")
}

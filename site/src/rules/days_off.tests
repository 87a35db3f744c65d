fn stretches_after(added: [(Day, Day)]) -> List<(Day, Day)> {
  var days_off = DaysOff()
  for (first, last) in added { days_off.add(Stretch { first, last }) }
  days_off.stretches.map(stretch => (stretch.first, stretch.last))
}

test "stretches are in date order, and become one unless a day parts them" {
  expect stretches_after([(22, 26), (11, 11), (15, 20)]) == [(11, 11), (15, 20), (22, 26)]
  expect stretches_after([(22, 26), (15, 20), (21, 21)]) == [(15, 26)]
  expect stretches_after([(15, 26), (17, 19), (15, 26)]) == [(15, 26)]
  expect stretches_after([(3, 4), (7, 7), (9, 12), (20, 20), (4, 10)]) == [(3, 12), (20, 20)]
}

type DayInMonth = Int where 0 <= it <= 30
type Extra = Int where 0 <= it <= 5
type Change = add(first: DayInMonth, extra: Extra) | remove(day: DayInMonth)

test "adding and removing agree with marking days on a wall calendar" (changes: List<Change>) {
  var days_off = DaysOff(), marked = List.filled(40, false)
  for change in changes {
    match change {
      :add(first, extra) => {
        days_off.add(Stretch { first, last: first + extra })
        for day in first..=first + extra { marked[day] = true }
      }
      :remove(day) => {
        days_off.remove(days_off.stretches.find_where(stretch => stretch.has(day)) else continue)
        var first: Int = day
        while first > 0 and marked[first - 1] { first -= 1 }
        while marked[first] {
          marked[first] = false
          first += 1
        }
      }
    }

    expect List.filled_by(40, day => days_off.has(day)) == marked
    expect json.try_decode<DaysOff>(json.encode(days_off)) == days_off
  }
}

test "saved stretches are refused if they're backward, out of order or touching" {
  expect json.try_decode<DaysOff>(`{"stretches":[{"first":1,"last":2},{"first":4,"last":4}]}`)
    is not none
  stretches: Text = each(
    `{"first":2,"last":1}`,
    `{"first":4,"last":4},{"first":1,"last":2}`,
    `{"first":1,"last":2},{"first":3,"last":4}`,
  )
  expect json.try_decode<DaysOff>("\{\"stretches\":[{stretches}]}") is none
}

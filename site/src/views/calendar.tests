import test_tabs { css, open_blank_tab, open_tab, wait }
import ../helpers { clock_at, drawn_at, open_with, retype_start }
import ../rules/fixtures { at, harbor, monday, plan_of, tuesday }
import ../rules/hours { Hours }
import ../rules/paintings { Painting }
import ../rules/plan { Plan }
import ../rules/sample
import ../rules/steps { Step }

with test_tabs

test "a first visit lists six paintings and their collections" {
  tab = open_tab("/")
  expect tab.texts(css(".name cite"))[..2] == ["Harbor at Low Tide", "Mrs. Aldous in Red"]
  expect tab.texts(css(".name small")) == [
    "Due Fri Mar 5, 3 pm",
    "Due Mon Mar 15, noon",
    "Due Wed Mar 17, noon",
    "Due Fri Mar 19, noon",
    "Due Fri Mar 5, 2 pm",
    "Due Mon Mar 22, noon",
  ]
  expect drawn_at(tab, "#track-0 .collected").0 == 4 * 224 + 18 + 6 * 24
}

test "a step is a block of handwork, and then a tail that runs through the nights" {
  tab = open_tab("/")
  expect drawn_at(tab, ".block:has(#step-0-1)") == (224 + 18, 48)
  expect drawn_at(tab, "#track-0 .tacky") == (224 + 18 + 48, 2 * 224)
  expect tab.texts(css("#track-0 .tail")) == ["drying", "tacky in the back room"]
  expect tab.attribute("Varnishing the harbor scene", "data-tip")
    == "Tue Mar 2, 9 am to 11 am · Easel, back room · Dry by Thu Mar 4, 11 am"
}

test "the calendar goes by her own clock, and keeps up with it" {
  tab = open_blank_tab()
  tab.set_time_zone("Pacific/Honolulu")
  tab.visit("/")
  expect tab.texts(css(".today")) == ["Sun"] and drawn_at(tab, ".past") == (0, 46)
  wait(61m)
  expect tab.texts(css(".today")) == ["Mon Mar 1"] and drawn_at(tab, ".past") == (0, 48)
}

test "her working hours are drawn wide and numbered, on weekdays only" {
  tab = open_tab("/")
  expect drawn_at(tab, ".shift:first-child") == (18, 8 * 24) and tab.count(css(".shift")) == 20
  expect tab.texts(css(".hour"))[..9].join(" ") == "9 10 11 12 1 2 3 4 9"
}

test "a collection or a step that's typed in the wrong year says so" {
  tab = open_tab("/")
  tab.click("Edit Moon over the Weir")
  tab.type("Collection", "2028-03-05")
  tab.click("Save")
  due = tab.texts(css(".name small"))
  expect due[4] == "Due Sun Mar 5, 2028, 2 pm" and due[0] == "Due Fri Mar 5, 3 pm"
  expect not tab.overflows_horizontally(css(".name small"))
  retype_start(tab, "Retouching the fox", "2072-03-17")
  expect tab.texts(css(".clashes small")).last() == "Mon Mar 22, noon to Fri Mar 18, 2072, 1 pm"
}

test "no year is cut off, however short her days are, or the calendar's" {
  set_time_limit(120s)
  closes = each(19, 24, 34)
  var hours = Hours.nine_to_five()
  for edit shift in hours.shifts { shift.closes = closes }
  var plan = Plan(hours)
  plan.add_painting(harbor([], collection: at(monday + 450, 10, minute: 30)))
  tab = open_with(plan)
  expect tab.texts(css(".name small")) == ["Due Wed May 24, 2028, 10:30 am"]
  expect not tab.overflows_horizontally(css(".name small"))
  expect tab.bounding_box(css(".name .plain")).height <= tab.bounding_box(css(".name")).height

  for _ in 0..10 { tab.click("A week earlier") }
  for zoom in ["Days", "Week", "Fortnight"] {
    tab.click(zoom)
    days = tab.bounding_boxes(css(".day", showing: ", 2026"))
    years = tab.bounding_boxes(css(".day *", text: "2026"))
    expect days.size == 9 and years.size == 9
    for i, year in years {
      expect days[i].x <= year.x and year.x + year.width <= days[i].x + days[i].width

      // The hours are numbered from 29 pixels down.
      expect days[i].y <= year.y and year.y + year.height <= days[i].y + 29.0
    }
  }
}

test "on a phone, a row has its title and due date, and its steps can be tapped" {
  tab = open_tab("/")
  tab.resize(390, 844)
  for step in ["Cleaning the harbor scene", "Framing the harbor scene"] {
    expect tab.texts(css(".name.paint-harbor :is(cite, small)"))
      == ["Harbor at Low Tide", "Due Fri Mar 5, 3 pm"]
    expect tab.bounding_box(step).overlaps(tab.bounding_box(css("#scroller")))
    for target in [step, "Put back"] { tab.tap(target) }
    tab.scroll_by(css("#scroller"), 4.0 * 224.0, 0.0)
  }
}

test "at any width, every row has a title and a whole due date, clear of its steps" {
  set_time_limit(120s)
  (width, width_of_days) =
    each((320, 214.0), (390, 284.0), (699, 588.0), (700, 427.0), (1280, 989.0))
  var paintings = copy sample.studio(monday).paintings
  paintings[1].title = "Mrs. Aldous in Red, ".repeat(4)
  paintings[1].collection = at(monday + 450, 10, minute: 30)
  tab = open_with(plan_of(paintings))
  tab.resize(width, 844)
  board = tab.bounding_box(css(".board"))
  expect tab.bounding_box(css("#scroller")).width.floor() == width_of_days

  for distance in [0.0, 900.0, 9000.0] {
    tab.scroll_by(css("#scroller"), distance, 0.0)
    (titles, dates) =
      (tab.bounding_boxes(css(".name cite")), tab.bounding_boxes(css(".name small")))
    (rows, tracks) = (tab.bounding_boxes(css(".name")), tab.bounding_boxes(css(".track")))
    days = tab.bounding_box(css("#scroller"))
    expect not tab.overflows_horizontally(css("html, .name small"))
    for i, row in rows {
      expect row.y + row.height == tracks[i].y + tracks[i].height
      expect titles[i].width >= 60.0 and not titles[i].overlaps(dates[i])
      for label in [titles[i], dates[i]] {
        expect board.x <= label.x and label.x + label.width <= board.x + board.width
        expect row.y <= label.y and label.y + label.height <= row.y + row.height
        expect not (label.overlaps(days) and label.overlaps(tracks[i]))
      }
    }
  }
}

test "last week's steps and collections leave no caption or flag at the left edge"
    with Clock = clock_at(tuesday + 7, 9h) {
  var paintings = copy sample.studio(monday).paintings
  paintings[1].steps[1].place = :front_easel
  tab = open_with(plan_of(paintings))
  for row in ["#track-0", "#track-4"] {
    expect drawn_at(tab, "{row} .collected") == (0, 20 * 224 + 8 * 48)
    expect tab.count(css("{row} :is(.caption, .flagged, svg)")) == 0
    expect not tab.has_text(css(row), "Collection")
  }

  expect [3, 5, 1].map(row => copy tab.texts(css("#track-{row} .caption"))[0])
    == ["Lining", "Filling", "Retouching"]
  tab.click("A week earlier")
  expect tab.texts(css("#track-0 :is(.caption, .flagged:has(svg))"))
    == ["Collection", "Varnishing", "Framing"]
}

test "a caption and a flag need only the first half hour that's shown" {
  (last_half_hour, count) = each((at(monday, 0) - 1, 0), (at(monday, 0), 1))
  start = at(monday - 3, 9)
  gluing = Step { name: "Gluing", start, work: 1, wait: last_half_hour - start }
  tab = open_with(plan_of([harbor([gluing], collection: last_half_hour)]))
  expect tab.count(css(".caption")) == count and tab.count(css(".collected svg")) == count
}

test "a row is shaded until its arrival, which has a flag only in the days that are shown" {
  whole_row = 20 * 224 + 8 * 48
  (arrival, shaded_width, flags) = each(
    (at(monday, 0) - 1, 0, 0),
    (at(monday, 0), 0, 1),
    (at(tuesday, 12), 224 + 18 + 3 * 24, 1),
    (at(monday + 28, 0) - 1, whole_row - 1, 1),
    (at(monday + 28, 0), whole_row, 0),
  )
  tab = open_with(plan_of([Painting { ..harbor([]), arrival }]))
  expect tab.count(css(".arrival svg")) == flags
  if shaded_width == 0 {
    expect tab.count(css(".awaited")) == 0
  } else {
    expect drawn_at(tab, ".awaited") == (0, shaded_width)
  }
}

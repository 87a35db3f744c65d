import time { Date }
import unicode
import extra/sortable { Sortable }
import ../rules/booking
import ../rules/paintings { Painting, Picture }
import ../rules/slots { TimeOfDay }
import ../rules/steps { Step }
import ../rules/treatments { Course }
import ../state/clock
import ../state/editing
import ../state/studio
import ../views/parts { Thumbnail }
import ../wording
import ./fields { MomentFields }
import ./frame { Frame }

// What the fields hold, which may not be a whole painting yet.
data Entries {
  title: Text = "",
  nickname: Text = "",
  picture: Picture,
  date: Date?,
  time: TimeOfDay,
}

fn Entries.of(painting: Painting) -> Entries {
  Entries {
    title: painting.title,
    nickname: painting.nickname,
    picture: painting.picture,
    date: slots.date_of(slots.day_of(painting.collection)),
    time: slots.time_of(painting.collection),
  }
}

fn Entries.painting(self, steps: [Step]) -> Painting {
  (title, nickname) = (unicode.trim(@title), unicode.trim(@nickname))
  Painting {
    title,
    nickname: if nickname.is_empty() { title } else { nickname },
    picture: @picture,
    collection: fields.entered_slot(@date, @time),
    steps,
  }
}

pub view EditPainting(index: Size) {
  live painting = studio.plan.paintings[index]
  var entries = Entries.of(@painting)
  var order: List<Size> = List.filled_by(@painting.steps.size, position => position)
  var problem: Text? = none

  fn save() {
    edited = @entries.painting(@painting.steps_in(@order))
    var changed = copy studio.plan
    changed.set_painting(index, edited) catch refusal {
      @problem = wording.no_room(refusal, changed.hours)
      return
    }

    editing.save(changed, "“{edited.title}” is up to date.")
  }

  fn remove() {
    var changed = copy studio.plan
    changed.remove_painting(index)
    editing.save(changed, "“{@painting.title}” has left the studio. Undo brings it back.")
  }

  <Frame
    title={@painting.title}
    problem={@problem}
    remove_label="Remove painting"
    on.save={save()}
    on.remove={remove()}
  >
    <PaintingFields entries={edit @entries}/>
    if @order.size > 1 {
      <fieldset>
        <legend>"The order of its steps"</legend>
        <Sortable
          items={@order}
          id={position => position}
          name={position => @painting.steps[position].name}
          label="Steps"
          flow={:across}
          class="step-order"
          on.move={value.apply(edit @order, position => position)}
        >
          view row(position) { {@painting.steps[position].name} }
        </Sortable>
      </fieldset>
    }
  </Frame>
}

pub view NewPainting() {
  var entries = Entries {
    picture: paintings.least_used_picture(studio.plan.paintings),
    date: slots.date_of(clock.today + 21),
    time: 12 * slots.per_hour,
  }

  var course = Course.freshen
  var problem: Text? = none

  fn save() {
    painting = @entries.painting([])
    var changed = copy studio.plan
    booking.take_in(edit changed, painting, @course, clock.now) catch refusal {
      @problem = wording.no_room(refusal, changed.hours)
      return
    }

    editing.save(changed, "“{painting.title}” has come into the studio.")
  }

  <Frame title="A new painting" problem={@problem} on.save={save()}>
    <PaintingFields entries={edit @entries}/>
    <label>
      "Treatment"
      <select value={edit @course}>
        for choice in Course.all { <option value={choice.name}>{choice.label}</option> }
      </select>
    </label>
    <small>"Each step goes in the first safe place, if there is one."</small>
  </Frame>
}

view PaintingFields(edit entries: Entries) {
  <div class="two">
    <label>
      "Title" <input required pattern={`.*\S.*`} maxlength="80" value={edit @entries.title}/>
    </label>
    <label>
      "What you call it"
      <input maxlength="40" placeholder="the little seascape" value={edit @entries.nickname}/>
    </label>
  </div>
  <fieldset>
    <legend>"Picture and color"</legend>
    <div class="pictures">
      for picture in Picture.all {
        <button
          type="button"
          class="plain paint-{picture.name}"
          aria-label={picture.label}
          aria-pressed={@entries.picture == picture}
          on.click={@entries.picture = picture}
        >
          <Thumbnail picture={picture}/>
        </button>
      }
    </div>
  </fieldset>
  <MomentFields label="Collection" date={edit @entries.date} time={edit @entries.time}/>
}

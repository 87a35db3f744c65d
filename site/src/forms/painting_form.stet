import unicode
import extra/sortable { Sortable }
import ../rules/begun
import ../rules/booking
import ../rules/fitting
import ../rules/paintings { Painting, Picture }
import ../rules/plan { Plan, StepRef }
import ../rules/push
import ../rules/slots { Slot }
import ../rules/steps { Step }
import ../rules/treatments { Course }
import ../state/clock
import ../state/editing
import ../state/go_to
import ../state/studio
import ../views/parts { Thumbnail }
import ../wording
import ./fields { MomentFields, When }
import ./frame { Frame }
import ./question { asking }

// What the fields hold, which may not be a whole painting yet.
data Entries {
  title: Text = "",
  nickname: Text = "",
  picture: Picture,
  arrival: When = When {},
  collection: When,
}

fn Entries.of(painting: Painting) -> Entries {
  Entries {
    title: painting.title,
    nickname: painting.nickname,
    picture: painting.picture,
    arrival: painting.arrival.map(When.of) else When {},
    collection: When.of(painting.collection),
  }
}

fn Entries.painting(self, steps: [Step]) -> Painting {
  (title, nickname) = (unicode.trim(@title), unicode.trim(@nickname))
  Painting {
    title,
    nickname: if nickname.is_empty() { title } else { nickname },
    picture: @picture,
    arrival: @arrival.slot(),
    collection: @collection.sent_slot(),
    steps,
  }
}

// The buttons that send the form: Save, "Fit it in", and each step's Show.
type Button = save | fit | show(StepRef)

// The plan that this button would save. It fails if a step has no room.
fn Button.changed_plan(self, index: Size, edited: Painting) -> Plan {
  var changed = copy studio.plan
  match self {
    :save | :show(_) => changed.set_painting(index, edited)
    :fit => booking.fit_in(edit changed, index, edited, clock.now)
  }

  changed
}

// Saves that plan, and tells or shows her what came of it.
fn Button.finish(self, changed: Plan, index: Size, were: [Step]) {
  painting = changed.paintings[index]
  match self {
    :save | :show(_) => editing.save(changed, "“{painting.title}” is up to date.")
    :fit => editing.save_and_report(changed, wording.fit_made(were, painting, clock.today))
  }

  if self is :show(ref) { go_to.shown_step(changed, ref) }
}

pub view EditPainting(index: Size) {
  live painting = studio.plan.paintings[index]
  var entries = Entries.of(@painting)
  var order: List<Size> = List.filled_by(@painting.steps.size, position => position)
  var problem: Text? = none
  var pressed = Button.save
  live asked = asking((@entries, @order))

  // The steps in her new order, with the starts that they have now.
  live were = @order.map(position => copy @painting.steps[position])

  // The steps as Save would leave them, which is where they are if it would refuse.
  live listed = push.settle(
    @painting.steps_in(@order),
    @entries.arrival.slot(),
    studio.plan.hours,
  ) catch _ {
    @were
  }

  fn new_position(position: Size) -> Size {
    @order.find(position) else panic("the order has every step")
  }

  fn press(button: Button) {
    if not frame.check_fields() { return }
    @pressed = button
    send(has_agreed: false)
  }

  fn send(has_agreed: Bool) {
    edited = @entries.painting(@painting.steps_in(@order))
    changed = @pressed.changed_plan(index, edited) catch refusal {
      @problem = wording.no_room(refusal, studio.plan.hours)
      return
    }

    @problem = none
    if @asked.allows(@were, changed.paintings[index].steps, has_agreed) {
      @pressed.finish(changed, index, @were)
    }
  }

  fn remove() {
    var changed = copy studio.plan
    changed.remove_painting(index)
    editing.save(changed, "“{@painting.title}” has left the studio. Undo brings it back.")
  }

  <Frame
    title={@painting.title}
    problem={@problem}
    asks_about={@asked.moves}
    remove_label="Remove painting"
    on.save={press(:save)}
    on.agree={send(has_agreed: true)}
    on.remove={remove()}
  >
    <PaintingFields entries={edit @entries}/>
    <Forecast index={index} steps={@painting.steps_in(@order)} entries={edit @entries}>
      <button type="button" class="small fit" on.click={press(:fit)}>"Fit it in"</button>
    </Forecast>
    if not @order.is_empty() {
      <fieldset>
        <legend>"Its steps, in order"</legend>
        <Sortable
          items={@order}
          id={position => position}
          name={position => @painting.steps[position].name}
          label="Steps"
          flow={:across}
          class="step-order"
          on.move={value.apply(edit @order, position => position)}
        >
          view row(position) {
            ref = StepRef { painting: index, step: new_position(position) }
            <StepRow step={@listed[ref.step]} on.show={press(:show(ref))}/>
          }
        </Sortable>
      </fieldset>
    }
  </Frame>
}

view StepRow(step: Step, on.show) {
  start = wording.moment(step.start, clock.today)

  <div class="step-row">
    <span>"{step.name} " <small>{start}</small></span>
    // If this sent the form, Enter in a field would press it in place of Save.
    <button type="button" class="small" aria-label="Show {step.name}, {start}" on.click={on.show()}>
      "Show"
    </button>
  </div>
}

pub view NewPainting() {
  var entries = Entries {
    picture: paintings.least_used_picture(studio.plan.paintings),
    collection: When { date: slots.date_of(clock.today + 21) },
  }

  live index: Size = studio.plan.paintings.size
  var course = Course.freshen
  var problem: Text? = none

  fn save() {
    painting = @entries.painting([])
    var changed = copy studio.plan
    booking.take_in(edit changed, painting, @course, clock.now) catch refusal {
      @problem = wording.no_room(refusal, changed.hours)
      return
    }

    editing.save(changed, wording.taken_in(changed.paintings[@index], clock.today))
  }

  <Frame title="A new painting" problem={@problem} on.save={save()}>
    <PaintingFields entries={edit @entries}/>
    <label>
      "Treatment"
      <select value={edit @course}>
        for choice in Course.all { <option value={choice.name}>{choice.label}</option> }
      </select>
    </label>
    <small>"Each step gets the first time that clashes with no other painting."</small>
    <Forecast
      index={@index}
      steps={@course.steps(begun.first_to_come(clock.now))}
      entries={edit @entries}
    />
  </Frame>
}

// When a fit would have the painting ready, as the fields now stand. `children` offer that fit.
view Forecast(index: Size, steps: List<Step>, edit entries: Entries, children: view()) {
  live arrival = @entries.arrival.slot()
  live forecast = booking.forecast(studio.plan, index, steps, @arrival, clock.now)

  <div id="forecast" role="status" tabindex="-1">
    // An arrival that's off the calendar mustn't be taken for no arrival.
    if @arrival is not none or @entries.arrival.date is none {
      match @forecast {
        :ready_by(ready) => {
          <Readiness ready={ready} collection={edit @entries.collection}/>
          children()
        }
        :no_room(refusal) => <p>
          "It can’t be fitted in. {wording.no_room(refusal, studio.plan.hours)}"
        </p>
        :nothing_to_place => {}
      }
    }
  </div>
}

view Readiness(ready: Int, edit collection: When) {
  // The button goes once it's pressed, so the focus has to be put somewhere.
  fn use(promise: Slot) {
    @collection = When.of(promise)
    Window.focus("forecast")
  }

  <p>"Around your other work, it can be ready by {wording.moment(ready, clock.today)}."</p>
  if @collection.slot() is some(due) and ready > due {
    <p class="danger">"That’s {wording.length(ready - due)} late."</p>
    if fitting.promise(ready, studio.plan.hours, clock.now) is some(promise) {
      <button type="button" class="small" on.click={use(promise)}>
        "Use {wording.moment(promise, clock.today)}"
      </button>
    }
  }
}

view PaintingFields(edit entries: Entries) {
  <div class="two">
    <label>
      "Title" <input required pattern={`.*\S.*`} maxlength="80" value={edit @entries.title}/>
    </label>
    <label>
      "What you call it"
      <input maxlength="40" placeholder="the little seascape" value={edit @entries.nickname}/>
    </label>
  </div>
  <fieldset>
    <legend>"Picture and color"</legend>
    <div class="pictures">
      for picture in Picture.all {
        <button
          type="button"
          class="plain paint-{picture.name}"
          aria-label={picture.label}
          aria-pressed={@entries.picture == picture}
          on.click={@entries.picture = picture}
        >
          <Thumbnail picture={picture}/>
        </button>
      }
    </div>
  </fieldset>
  <MomentFields
    label="Arrives"
    time_label="Arrives at"
    is_required={false}
    when={edit @entries.arrival}
  />
  <MomentFields label="Collection" when={edit @entries.collection}/>
}

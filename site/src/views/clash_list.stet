import icons { Icon }
import ../rules/clashes { Clash }
import ../rules/refits { Refit }
import ../rules/remedies { Remedy }
import ../state/clock
import ../state/go_to
import ../state/hand
import ../state/peek
import ../state/shown
import ../state/studio
import ../wording
import ./parts { Thumbnail }

// A painting may be in many clashes, so its refit is worked out once, and never during a drag.
live refit_of: List<Refit?> =
  List.filled_by(studio.plan.paintings.size, index => refits.suggest(studio.plan, index, clock.now))

pub view ClashList() {
  count = shown.open_clashes.size

  <section class="clashes" tabindex="-1">
    if shown.plan.paintings.is_empty() {
      <h2>"A quiet studio"</h2>
      <p class="calm"><Icon name={icons.frame}/>"The easels are empty. Add a painting to begin."</p>
    } else if count == 0 {
      <h2>"All is calm"</h2>
      <p class="calm">
        <Icon name={icons.coffee}/>
        "Nothing is in anything’s way, and every painting will be ready in time. Put the kettle on."
      </p>
    } else {
      <h2>"{count.with_noun("thing", "things")} to sort out"</h2>
      <ol>
        for i, clash in shown.open_clashes key i { <ClashNote number={i + 1} clash={clash}/> }
      </ol>
    }
  </section>
}

view ClashNote(number: Int, clash: Clash) {
  <li on.pointerenter={peek.look_at(clash.span.from)}>
    <span class="pin">"{number}"</span>
    <span class="pair">
      for ref in clash.steps() key ref.painting {
        <Thumbnail picture={shown.plan.paintings[ref.painting].picture}/>
      }
    </span>
    <div class="words">
      <p>{wording.sentence(shown.plan, clash)}</p>
      <small>
        <button class="link" data-tip="Show on the calendar" on.click={go_to.linked_clash(clash)}>
          {wording.period(clash.span, clock.today)}
        </button>
      </small>
    </div>
    if hand.held is none { <Remedies clash={clash}/> }
  </li>
}

view Remedies(clash: Clash) {
  live offered = remedies.suggest(shown.plan, clash, clock.now)

  <div class="remedies">
    for i, remedy in @offered key i {
      // The second half of a double click would land on the next clash's remedy.
      <button class="small" on.click={if event.click_count < 2 { accept(remedy) }}>
        {wording.offer(shown.plan, clash, remedy, clock.today)}
      </button>
    }
    if @offered.is_empty() { <Refits clash={clash}/> }
  </div>
}

view Refits(clash: Clash) {
  for index in refits.candidates(studio.plan, clash, clock.now) {
    refit = @refit_of[index] else continue
    <button class="small" on.click={if event.click_count < 2 { accept_refit(refit) }}>
      {wording.refit_offer(studio.plan, refit, clock.today)}
    </button>
    if clash.trouble is :late
        and refit.promise is not none
        and refits.could_be_in_time(studio.plan, index, clock.now) {
      <span class="hint">"It could be in time if other work made way."</span>
    }
  }
}

fn accept(remedy: Remedy) {
  changed = remedy.applied_to(studio.plan)
  studio.apply(changed, match remedy {
    :move(ref, _) => wording.move_made(studio.plan, changed, ref, clock.today)
    :relocate(ref, place) => "{wording.job(changed, ref)} is now in the {place.room.label}."
  })
}

fn accept_refit(refit: Refit) {
  changed = refit.applied_to(studio.plan, clock.now)
  were = studio.plan.paintings[refit.painting].steps
  var news = wording.fit_made(were, changed.paintings[refit.painting], clock.today)
  if refit.promise is some(due) {
    news.add(" It’s now due {wording.moment(due, clock.today)}.")
  }

  studio.apply(changed, news)
}

import icons { Icon }
import ../rules/clashes { Clash }
import ../state/shown
import ../wording
import ./parts { Thumbnail }

pub view ClashList() {
  count = shown.open_clashes.size

  <section class="clashes" tabindex="-1">
    if count == 0 {
      <h2>"All is calm"</h2>
      <p class="calm">
        <Icon name={icons.coffee}/>
        "Nothing is in anything’s way, and every painting will be ready in time. Put the kettle on."
      </p>
    } else {
      <h2>"{count.with_noun("thing", "things")} to sort out"</h2>
      <ol>
        for i, clash in shown.open_clashes key i { <ClashNote number={i + 1} clash={clash}/> }
      </ol>
    }
  </section>
}

view ClashNote(number: Int, clash: Clash) {
  <li>
    <span class="pin">"{number}"</span>
    <span class="pair">
      for ref in clash.steps() key ref.painting {
        <Thumbnail picture={shown.plan.paintings[ref.painting].picture}/>
      }
    </span>
    <div class="words">
      <p>{wording.sentence(shown.plan, clash)}</p>
      <small>{wording.period(clash.span)}</small>
    </div>
  </li>
}

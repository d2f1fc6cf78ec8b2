// The page's header, which looks like a clapperboard.
import icons { Icon }
import ../desk
import ../rules/sample
import ./details_form
import ./name { Name }
import ./toolbar { Toolbar }
import ./words

pub view Slate() {
  <header class="slate dark screen-only">
    <div class="sticks"></div>
    <div class="top">
      <hgroup>
        <h1>"Lunch for the Whole Crew"</h1>
        <p>"Enter the headcount, order by the tray, and see that every diet gets a plate."</p>
      </hgroup>
      <Toolbar/>
    </div>
    <dl>
      <div class="production">
        <dt>
          if desk.current.production == sample.production {
            "A sample production, to try"
          } else {
            "Production"
          }
        </dt>
        <dd>
          if desk.current.production.is_empty() {
            "Untitled"
          } else {
            <Name text={desk.current.production}/>
          }
          <button
            class="ghost icon small"
            aria-label="Edit the production"
            on.click={details_form.open()}
          >
            <Icon name={icons.pencil}/>
          </button>
        </dd>
      </div>
      <div><dt>"Heads"</dt><dd>{desk.current.headcount().with_commas()}</dd></div>
      <div><dt>"Portions"</dt><dd>{desk.current.portions().with_commas()}</dd></div>
      <div><dt>"Total"</dt><dd>{words.dollars(desk.charges.total)}</dd></div>
    </dl>
  </header>
}

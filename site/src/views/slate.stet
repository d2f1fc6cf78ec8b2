// The page's header, which looks like a clapperboard.
import ../desk
import ../rules/bill { bill_for }
import ./words

pub view Slate() {
  <header class="slate">
    <div class="sticks"></div>
    <div class="top">
      <hgroup>
        <h1>"Lunch for the Whole Crew"</h1>
        <p>"Enter the headcount, order by the tray, and see that every diet gets a plate."</p>
      </hgroup>
    </div>
    <dl>
      <div class="production">
        <dt>"Production"</dt>
        <dd>
          if desk.current.production.is_empty() { "Untitled" } else { {desk.current.production} }
        </dd>
      </div>
      <div><dt>"Heads"</dt><dd>{desk.current.headcount().with_commas()}</dd></div>
      <div><dt>"Portions"</dt><dd>{desk.current.portions().with_commas()}</dd></div>
      <div><dt>"Total"</dt><dd>{words.dollars(bill_for(desk.current).total)}</dd></div>
    </dl>
  </header>
}

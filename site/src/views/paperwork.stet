// The sheets that are printed. They're all that a printout has.
import icons { Icon }
import locale
import ../desk
import ./bill_sheet { BillItems }
import ./details_form
import ./hold_sheet { HoldList }
import ./name { Name }

pub view Paperwork() {
  <section class="column" id="paperwork" aria-labelledby="paperwork-title">
    <header class="screen-only">
      <h2 id="paperwork-title">"Paperwork"</h2>
      <div class="row">
        <button on.click={details_form.open()}>"Edit details"</button>
        <button aria-label="Print the paperwork" on.click={Window.print()}>
          <Icon name={icons.printer}/>"Print"
        </button>
      </div>
    </header>
    <div class="papers">
      <Paper title="Catering bill" id="bill"><BillItems/></Paper>
      <Paper title="Hold-back sheet" id="hold-back"><HoldList/></Paper>
    </div>
  </section>
}

view Paper(title: Str, children: view(), ...article) {
  <article class="paper" aria-label={title} ...>
    <header>
      <div>
        <h3>{title}</h3>
        <p class="muted"><Name text={desk.current.caterer}/></p>
      </div>
      <div class="client">
        <p><strong><Name text={desk.current.production}/></strong></p>
        if desk.current.day is some(day) { <p class="muted">{locale.date(day, style: :full)}</p> }
      </div>
    </header>
    children()
  </article>
}

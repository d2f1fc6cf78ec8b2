// Works out the trays, and shows the answer to accept or cancel.
import fields
import worker
import ../desk
import ../rules/bill { bill_for }
import ../rules/cheapest { Answer, Obstacles, Proposal, Short }
import ../rules/lists { positions }
import ../rules/order { Dish, Outdated }
import ./dish_table { DishTable }
import ./forms { FormDialog }
import ./name { Name }
import ./some_of { SomeOf }
import ./words { dollars }

pub var is_open = false

pub fn open() { @is_open = true }

pub view WorkOutDialog() {
  if @is_open {
    <FormDialog title="Working out the trays" on.close={@is_open = false}>
      <Working on.close={@is_open = false}/>
    </FormDialog>
  }
}

view Working(on.close) {
  var answer: Answer? = none
  var times_asked = 0

  task work {
    restart on desk.current

    @answer = none
    @times_asked += 1
    asked = desk.current
    found = await worker.run(() => cheapest.work_out(asked))

    // If the worker couldn't be loaded, as when the device is offline, the page does the work.
    @answer = found else cheapest.work_out(asked)
  }

  fn accept(proposal: Proposal) {
    // A refusal brings the newer order to the desk, which starts the work again.
    desk.apply_proposal(proposal) catch Outdated(_) { return }
    on.close()
  }

  <div class="stack">
    if @times_asked > 1 {
      <p class="alert warning" role="alert">
        "The order has changed meanwhile, so nothing was applied. Here's a fresh answer."
      </p>
    }
    <div class="stack answer" role="status">
      match @answer {
        none => <p class="muted">"Working it out…"</p>
        some(:change(proposal, is_cheapest)) => <Changes
          proposal={proposal}
          is_cheapest={is_cheapest}
        />
        some(:keep(true)) => <p>
          "Your trays are already the cheapest that feed everyone within your limits."
        </p>
        some(:keep(false)) => <p>"Your trays feed everyone within your limits. {stopped_early}"</p>
        some(:cannot_feed(obstacles)) => <WhyNot obstacles={obstacles}/>
      }
    </div>
    <footer class="row">
      <button autofocus on.click={on.close()}>
        if @answer is none | some(:change(_, _)) { "Cancel" } else { "Close" }
      </button>
      if @answer is some(:change(proposal, _)) {
        // The second half of a double click mustn't accept an answer that has only just come.
        <button class="primary" on.click={if event.click_count < 2 { accept(proposal) }}>
          "Accept"
        </button>
      }
    </footer>
  </div>
}

const stopped_early = "The search stopped early, so a cheaper order may exist."

data Row { id: Int, name: Text, now: Int, proposed: Int }
Row is fields.Fields

fn rows_of(proposal: Proposal) -> List<Row> {
  positions(proposal.before.dishes.size).map(at => {
    dish = proposal.before.dishes[at]
    Row { id: dish.id, name: dish.name, now: dish.trays, proposed: proposal.after.dishes[at].trays }
  })
}

view Changes(proposal: Proposal, is_cheapest: Bool) {
  (now, total) = (bill_for(proposal.before).total, bill_for(proposal.after).total)
  difference = if total == now {
    "the same as now"
  } else if total < now {
    "{dollars(now - total)} less"
  } else {
    "{dollars(total - now)} more"
  }

  <p>
    if is_cheapest {
      "These are the cheapest trays that feed everyone within your limits."
    } else {
      "These trays feed everyone within your limits. {stopped_early}"
    }
  </p>
  <DishTable
    label="Trays, now and as proposed"
    rows={rows_of(proposal)}
    id_of={row => row.id}
    headings={[("now", "Now"), ("proposed", "Proposed")]}
  >
    view name(row) { <Name text={row.name}/> }
    view figure(row, field, plain) {
      if field == "proposed" and row.proposed != row.now {
        <strong>{plain}</strong>
      } else {
        "{plain}"
      }
    }
  </DishTable>
  <p>
    "The total with tax and delivery would be "
    <strong>{dollars(total)}</strong>
    ", which is {difference}."
  </p>
}

view WhyNot(obstacles: Obstacles) {
  <p><strong>"No trays within your limits can feed everyone."</strong></p>
  if not obstacles.unsuited.is_empty() {
    <p>"Nothing on the menu suits " <Who short={obstacles.unsuited}/> "."</p>
  }
  if not obstacles.limited.is_empty() {
    <p>
      "With every dish at its most, " <Who short={obstacles.limited}/> " would be short. "
      "What's in the way is the most on " <Mosts dishes={obstacles.dishes}/> "."
    </p>
  }
}

// The most who are short come first.
view Who(short: [Short]) {
  joints = words.joints(short.size)

  for i, it in short.sorted_by(it => -it.count) key i {
    {joints[i]} <SomeOf party={it.party} count={it.count}/>
  }
}

view Mosts(dishes: [Dish]) {
  joints = words.joints(dishes.size)

  for i, dish in dishes key i {
    {joints[i]} <Name text={dish.name}/> " ({words.trays(dish.most())})"
  }
}

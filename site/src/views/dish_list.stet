// The dishes on order, and where their portions go.
import icons { Icon }
import ../desk
import ../rules/order { Dish, Trays, max_trays }
import ./dish_form
import ./name { Name }
import ./trays { TrayPicture }
import ./verdict { VerdictPill }
import ./words

pub view DishList() {
  <section class="column" aria-labelledby="dishes-title" tabindex="-1">
    <header>
      <h2 id="dishes-title">"What's on order"</h2>
      <button on.click={dish_form.open_new()}><Icon name={icons.plus}/>"Add dish"</button>
    </header>
    if desk.current.dishes.is_empty() {
      <p class="empty">"No trays yet. Add a dish, with its price and the diets that it suits."</p>
    }
    for at, dish in desk.current.dishes { <DishCard dish={dish} at={at}/> }
    <VerdictPill/>
  </section>
}

view DishCard(dish: Dish, at: Int) {
  <article class="tile dish" aria-label={dish.name}>
    <header>
      <div class="title">
        <h3><Name text={dish.name}/></h3>
        <small class="muted">"{words.dollars(dish.price)} a tray of {dish.per_tray}"</small>
      </div>
      <TrayStepper dish={dish}/>
      <button
        class="ghost icon small"
        aria-label="Edit {dish.name}"
        on.click={dish_form.open(dish)}
      >
        <Icon name={icons.pencil}/>
      </button>
    </header>
    <ul class="bare marks" aria-label="Suits">
      for mark in dish.marks { <li class="badge success">{mark.label}</li> }
      if dish.marks.is_empty() { <li class="badge">"No special diets"</li> }
    </ul>
    <LimitsNote dish={dish}/>
    if dish.trays == 0 {
      <small class="muted">"On the menu, but not ordered."</small>
    } else {
      <TrayPicture plan={desk.plan} dish={at} per_tray={dish.per_tray} held={desk.held}/>
    }
  </article>
}

view LimitsNote(dish: Dish) {
  limits = match (dish.limits.least, dish.limits.most) {
    (some(least), some(most)) => "At least {least} and at most {words.trays(most)}"
    (some(least), none) => "At least {words.trays(least)}"
    (none, some(most)) => "At most {words.trays(most)}"
    (none, none) => return
  }

  <small class="limits">
    {limits}
    if dish.trays < dish.least() { <strong class="warning">" · Below its least"</strong> }
    if dish.trays > dish.most() { <strong class="warning">" · Above its most"</strong> }
  </small>
}

view TrayStepper(dish: Dish) {
  fn step(by: Int) {
    if Trays.of(dish.trays + by) is some(trays) { desk.set_trays(dish.id, trays) }
  }

  <div class="stepper">
    <button
      class="icon small"
      aria-label="One tray fewer of {dish.name}"
      disabled={dish.trays == 0}
      on.click={step(-1)}
    >
      <Icon name={icons.minus}/>
    </button>
    <input
      inputmode="numeric"
      aria-label="Trays of {dish.name}"
      value={dish.trays}
      on.change={desk.set_trays(dish.id, value)}
    />
    <button
      class="icon small"
      aria-label="One tray more of {dish.name}"
      disabled={dish.trays == max_trays}
      on.click={step(1)}
    >
      <Icon name={icons.plus}/>
    </button>
  </div>
}

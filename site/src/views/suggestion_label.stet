// What a suggestion's button says. This is only wording, but it may draw on nothing other than the
// Suggestion, since that's all that is checked again when the button is pressed.
import icons { Icon }
import ../rules/diets
import ../rules/suggestions { Suggestion }
import ./name { Name }
import ./words

pub view SuggestionLabel(suggestion: Suggestion) {
  match suggestion {
    :add_trays(name, count, feeds, cost) => {
      who = if feeds is some(people) { "{people} more" } else { "everyone" }
      <Icon name={icons.plus}/>
      <strong>"Add {words.trays(count)} of " <Name text={name}/></strong>
      <small>"Feeds {who}, for {words.dollars(cost)}"</small>
    }
    :drop_tray(name, saving) => {
      <Icon name={icons.minus}/>
      <strong>"Drop 1 tray of " <Name text={name}/></strong>
      <small>"Saves {words.dollars(saving)}, and still feeds everyone"</small>
    }
    :add_dish(dish) => {
      <Icon name={icons.chef_hat}/>
      <strong>
        if dish.marks.is_empty() {
          "Add a main dish"
        } else {
          "Add a dish that's {diets.describe(dish.marks)}"
        }
      </strong>
      <small>"{words.trays(dish.trays)} of {words.portions(dish.per_tray)} would do"</small>
    }
  }
}

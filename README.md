# Lunch for the Whole Crew

A costed catering order for a film set. It checks whether the trays can feed every combination of diets, even when others reach the vegetarian tray first. It runs in the browser with no server, and keeps the order there.

It's written in Stet, whose pages are experimental. This one has only been tried in Chromium.

    stet run --watch                 # serves the page, and needs Node 22.15 or later
    stet prove --thorough            # proves the claims
    stet test --thorough --scripts   # runs the tests
    stet release                     # writes the site to site/dist

## Using it

The first visit shows a sample that's one vegan lunch short. **New order** clears it.

1. **Add groups,** such as twelve vegetarians, two of whom also avoid gluten. Mark any that eat last, and choose what's boxed for them if you like.
2. **Add dishes,** each with a name of its own, its price, its portions per tray and the diets that it suits. "At least" and "At most" limit the trays that the page may choose.
3. **Read the verdict.** It names anyone who's short, says why, and offers trays to fix it. Once everyone eats, it points out a tray that you could do without.
4. **Work out the trays.** The page proposes the cheapest whole trays that feed everyone, within every dish's limits. Ties go to the fewest trays, and then to the most of the dish that's higher on the list. Accepting changes only the trays, in one step, and only if the order hasn't changed meanwhile.
5. **See what happens if others get there first.** For each diet at risk, the page draws the worst that a free-for-all could do, beside the plan.
6. **Print** the production's bill and the servers' hold-back sheet, each on its own page. The sheet lists the boxes dish by dish, and its table gives each dish's diets, so that servers can label the trays.

A suggestion does just what it said when you pressed it, or nothing. A number that you were typing counts first, and so does another tab's change. The suggestion is then taken just if the page would still offer it, word for word.

Changes can be undone until the page is reloaded, or another tab changes the order.

## Choosing what's boxed

A group that eats last has a field "Box for them", which is "Anything" or one dish on the menu, even one with no trays.

- **Everyone in the group whom the dish suits gets it,** as far as its portions go. The rest get another dish that suits them. If it won't stretch, groups higher on the list get it first, and within a group, the lines higher on its card.
- **A choice never costs anyone a lunch.** Others are moved to another dish to make way for it, but portions that they can't do without stay theirs. So if the vegans need all the curry, choosing curry boxes none. Who's short, and by how many, is the same whatever is chosen.
- **A choice buys nothing.** It changes no trays and nothing on the bill. Suggestions and working out the trays ignore it, so use "At least" to keep a dish on order.
- **A choice only ever means the dish that was picked.** It outlasts a reload, a new name for the dish, and "Same crew and menu, no trays". It goes back to "Anything" if the dish is removed, or the group is saved as no longer eating last. Older saved orders open with "Anything".

## Limits

- **With up to 200 people and eight dishes, in trays of six or more,** working out the trays gives the cheapest within two seconds.
- **On other orders it may stop early,** and then says that a cheaper order may exist. What it proposes still feeds everyone within the limits, and never costs more than trays of yours that already do. It answers within five seconds, up to 20,000 people in 2,000 groups, and 30 dishes, with any number of "of whom" lines.
- **Those times were measured in Chromium.** The hardest small order that could be devised took 1.1 seconds, and ordinary ones take a few milliseconds. 20,000 people and 30 dishes, in 2,000 groups, took under a second with two "of whom" lines each, and under three with a line for each person. The search counts steps and not seconds, so a slower device gives the same answer later. The five seconds needn't hold beyond 2,000 groups.
- **A large order is slow to draw,** when it opens and after each change. 2,000 groups with two lines each take 6 to 11 seconds, or up to 14 with a choice for every group. With a line for each person, on some 250 diets, they take 25 to 40.
- **A dish's limits bind the page, and not you.** They're whole trays from 0 to 999, and a least can't be above the most. No suggestion takes a dish above its most or drops one below its least. You can set any trays by hand, and the card says if they're outside the limits.
- **No two dishes in an order may share a name,** whatever their marks or trays. Names that differ only in capitals or in extra spaces, at the ends or between words, are the same name. So are two ways of typing the same accented letter. Any other difference makes another name, even one that's hard to see. Groups may share a name.
- **An order that was saved with such names still opens.** The first dish keeps its name. Each later one, from the top down, gets " #2", " #3" and so on, with the lowest number that gives a name which no other dish has. That may take it past the 60 characters that a name can otherwise have.
- **Only the current order outlasts a reload.** A cleared order and a half-filled form don't.
- **The hold-back needn't be the least that would do.** It's chosen in one pass down the list. On 100 drawn shoot days, with a median of 28 boxes, a second pass would have released none on 85, and never more than four.
- **Each suggestion is about one dish,** so a mix of dishes may be cheaper. Working out the trays finds that mix.

## The rules, and what's proved

These are proved for every order, except where a rule says otherwise. The files are in site/src/rules. A *party* is the people on one line of a group's card, who all have the same needs.

| Who eats | Where |
|-|-|
| No portion is counted for two people, and nobody gets two. | serving.stet |
| Nobody is matched to a dish unless it's marked as suiting all their needs. | serving.stet, diets.stet |
| If the trays can feed everyone, the page finds a way. Otherwise it feeds as many as can be fed. The matching always ends. | matching.stet, order.stet |
| When portions are too few, those with more needs come first, then those who eat last, and then those listed higher. Nobody goes short for the sake of someone who comes after them. | matching.stet, order.stet |
| Each party that's left short is in just one of the verdict's shortages. A shortage lists just the dishes on order that suit its people. Its people outnumber its portions by exactly as many as go hungry. | shortage.stet |
| Splitting a group by its "of whom" lines keeps its headcount, its name and its id, and gives each person just the needs that were entered. | crew.stet |

| Choosing what's boxed | Where |
|-|-|
| Whatever is chosen, the same number are short in each party. With nothing chosen, nobody is moved to another dish. | boxes.stet, order.stet |
| A party gets as much of its chosen dish as it can, without costing anyone a lunch, or costing a party listed higher its own choice. | boxes.stet, order.stet |
| Only a group that eats last can have a choice, and only of a dish on the menu. Saving a group keeps any such choice. Removing a dish ends the choices of it, and no others. | order.stet |
| Saving a group changes no dish or trays, and a choice changes nothing on the bill. | order.stet, bill.stet |

| Suggestions | Where |
|-|-|
| Suggested trays are within the dish's most, and cost and feed just what's said. One tray fewer would feed fewer people. | advice.stet |
| Every dish that could help is ranked, by how many it feeds and then by cost. The best three are always suggested, but the rest may not be. | advice.stet |
| Anyone who's short gets a suggestion that suits them. If every dish that suits them has reached its most, they may instead get one for another dish, which feeds somebody. A dish with no most stops at 999 trays. | advice.stet |
| A new dish is suggested only for a diet that more of the menu can't help, within each dish's most and without someone else going short. A dish with no trays is on the menu. No diet gets two new dishes. | advice.stet |
| A new dish has a portion for all who are short on its diet, up to the 199,800 that a dish can hold, and no tray too many. | advice.stet |
| Dropping the tray that's pointed out still feeds everyone, and keeps the dish's least. It's the dearest that can go, and one is found whenever a tray that isn't free can go. | advice.stet |
| A suggestion to add or drop trays is taken just if the same one is offered for the order as it then stands. It changes only the dish that it names, by the trays that it says, and costs, saves and feeds what it says. | suggestions.stet |

| Working out the trays | Where |
|-|-|
| Proposed trays feed everyone, within every dish's limits. If yours already do, they're replaced only by trays that cost less. | cheapest.stet |
| Trays that are called the cheapest, whether yours or proposed, feed everyone within the limits, and no whole trays do that for less. Cheaper food never makes a dearer bill. | cheapest.stet, covering.stet |
| It says that everyone can't be fed just when no trays within the limits would feed them. | cheapest.stet |
| It then names who'd be short, which is only tested. For each one that it names, either it says truly that nothing on the menu suits them, or it names every dish that does. | cheapest.stet |
| The search of a small order never stops early. Which orders count as small is only tested: up to 200 people and eight dishes, in trays of six or more. | cheapest.stet |
| Accepting a proposal changes only the trays, to just those proposed. It's refused just when the order has changed, and then nothing changes. | cheapest.stet |

| Holding back | Where |
|-|-|
| The portions matched to those who eat last are always held back, and no portion is both held and put out. | hold_back.stet |
| A party with nothing held still finds as many lunches on the buffet as it was matched to, in whatever order people come and whatever they take. That's so even if people who are short join the line. | hold_back.stet, rush.stet |
| A party that doesn't eat last has portions held only if the line could otherwise cost it a lunch, with just those who eat last boxed. Then all its portions are held. Deciding this always ends. | hold_back.stet |
| Every party that could lose a lunch if nothing were held back is found. Its worst case can really happen, and no order of arrival is worse. | rush.stet |
| In both takes of a worst case, nothing is left over that suits the party if any of it goes without. | rush.stet, order.stet |

These rules about the line suppose that each person takes one portion, of a dish that suits them. Those who have a held portion eat that, and those who eat last come after the rest.

| The bill and the order | Where |
|-|-|
| A dish's portions come from a whole number of trays. | order.stet |
| The bill has a line for each dish that's ordered, with its name and tray size, at its price times its trays. The tax and the cost per head are right to the nearest cent, and the total is the food, the tax and the delivery. | bill.stet |
| No two dishes in an order have the same name, however the order was made, changed or read back. | order.stet |
| Saving or removing a group or a dish, or setting a dish's trays, changes no other, except to end a choice of a dish that's removed. | order.stet |
| Saving a form replaces nothing but what the form opened on. Valid entries are refused just when that has been changed since, or another dish has the name, and then nothing changes. A dish can keep its own name. A form's Remove makes no such check. | order.stet |
| Groups and dishes are told apart by hidden ids. No two groups share one, nor do two dishes, and one that you add gets an id that hasn't been used. | order.stet |
| "Sample order" gives its groups and dishes unused ids too, except that one may take the id of one that's there under the same name. So a form that's open in another tab can't come to mean one with another name. | order.stet |
| A saved order that passes the checks below opens with nothing changed but the name of a dish that repeats an earlier one's. | order_saved.stet, names.stet |
| The next day's order has the same crew, choices, menu, limits and charges, with no date and no trays. | order.stet |

The proofs stop at these points:

- They cover the answers that are worked out, and not what's drawn or what a click does.
- They don't say that a suggestion is the cheapest fix, or that the hold-back is the least.
- They don't say that working out the trays ends, or how soon.
- They cover how many go without in the worst case, but not who is pictured eating their food.
- Apart from the matching's, they don't rule out a panic, such as a sum that overflows. They rely on Stet's library working as it says.

## What's checked at run time

An order that's read back from the browser is checked for whole trays, the limits on numbers below, a least that isn't above its most, the rule on ids, and that each choice is a dish on the menu, for a group that eats last. If it fails, the page says so and shows the sample.

## What's only tested

- **All that's on the screen or the paper:** the forms, the wording, the figures, the pictures, and that a proposal's total is what's then billed. Page tests read these back.
- **That the verdict offers every suggestion that's worked out, and a click takes the one that was pressed,** after any number that was being typed, and that a new dish's form opens only if that's still suggested.
- **That 2,000 groups with two lines each open,** and that the page's memory grows only in step with the order. The times above were measured by hand.
- **That each name is laid out apart** from the text around it, on the screen and on paper.
- **Saving, undo and two tabs,** including that an undo never erases another tab's change, and that neither it nor a blank order frees an id to be used again.
- **Which groups and dishes keep their ids through "Sample order":** just the sample's own that are still there under their own names. Ids are kept with the order, so an open form's may mean something else if the browser's storage is erased under it.
- **How ties between the cheapest orders are settled,** how close an answer that stopped early comes, and that when everyone can't be fed, it names all who'd be short and nobody else, and no dish that isn't in the way.
- **Which names count as the same,** since the claims on names compare them as the code does. Also that a refusal names the right dish, and that numbering a repeated name ends, with the lowest number.
- **That a tray which doesn't suit a short diet,** and is shown in place of a new dish, is one that frees a portion for it.
- **That parties are listed in their groups' order,** which settles ties over who goes short, and who gets a chosen dish first.
- **That the form saves the dish that was picked,** whatever another tab does to the menu meanwhile, and that suggestions and working out the trays ignore choices.

The matching is also compared with Hall's theorem, and the worst case and the hold-back with playing out every order of arrival, on small lunches. Working out the trays is compared with trying every order, and choices with trying every dish for each person.

## Where the brief was silent

- No mark implies another. A dish that's only marked vegan isn't given to a vegetarian, and its form warns of that.
- There are eight needs, in the table in diets.stet.
- A group's "of whom" lines are different people. Someone with two extra needs goes on one line, with both ticked.
- Portions are also held for any diet whose dishes others could empty, and not just for the camera crew. While the order is short, that can include people with no restrictions.
- When groups compete for too few portions, those with more needs choose first, then those who eat last, and then those higher on the list. So who is named as short is partly a choice, though how many is not.
- The verdict shows the best three suggestions from the menu, and then the best for anyone short whom none of those suits. If all that suits them is at its most, that's a tray for whoever has those portions. A new dish is suggested only once there's no such tray.
- Where two choices are of different dishes, and only one can be met with everyone fed, the higher group's is.
- A dish that's below its least isn't topped up by a suggestion unless that feeds someone. Working out the trays raises it.
- If another tab changes the order while an answer is showing, the page says so and works it out again at once.
- A name that's written from right to left stands where an English one would, and moves nothing around it. Names are saved as they were typed.
- Money is in dollars, and may be typed with its "$", as the tax may with its "%". Tax is on the food and not the delivery, and a suggestion's cost is before tax.
- A group has up to 999 people, and a dish up to 999 trays of up to 200 portions.
- If another tab changes a group, a dish or the details while its form is open, the form says so and isn't saved. If it has been removed meanwhile, saving adds it again, and Remove changes nothing. "Sample order" removes every group and dish but the sample's own that still have their names. Removing the dish that's saved as a group's choice changes that group. Outside a form, the later number of trays wins.

## The code

- site/src/rules has the rules, with no vars or views. The lemmas are in bottleneck.stet and the files that end in `_proof`.
- Working out the trays is in cheapest.stet, which checks the guesses of guesses.stet and gives the search to covering.stet. The page runs it in a worker.
- Choices are met in boxes.stet, which rearranges a finished matching. The page draws `Order.plan_as_chosen`, while advice and working out the trays use `Order.plan`, which has no choices.
- Who's at risk and what's held are worked out on crowd.stet's one party for each diet, which is proved to give the same answers. Only the worst case that's shown is played out in full.
- suggestions.stet words advice.stet's answers as the verdict shows them, and takes one.
- site/src/desk.stet has the saved order and its history.
- site/src/views has the views, each with its styles beside it. They draw every name that was entered through name.stet.

It uses Stet's look, icons, dialog, menus, tabs, toasts, tooltips, shortcuts, extra/data_table and extra/undo. Needs are ticked in checkboxes and not in combobox's MultiSelect, since with all eight in sight an allergy is harder to overlook. "Box for them" is a plain select and not a combobox, since a menu is short and needs no search. Groups and dishes are cards and not a data table, since each is mostly a picture.

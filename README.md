# Lunch for the Whole Crew

This page helps a film set's caterer to order lunch. You enter the crew as groups with their diets, and the dishes by the tray. The page checks that everyone can eat, even when others reach the vegetarian tray first, and suggests trays for anyone who's short. Then it prints the production's bill, and a sheet that tells the servers which portions to hold back.

It runs in the browser with no server, and keeps the order there. It's written in Stet, whose pages are experimental, and has only been tried in Chromium.

## Try it

You need Stet, and Node 22.15 or later. Run this in the project's folder, and open http://127.0.0.1:8080.

    stet run --watch

Your first visit shows a sample order. If you've changed it, choose **New order** and then **Sample order**.

1. **Read the verdict.** The sample has 66 portions for 58 people, and costs $930.86, but the verdict says "1 person left short". That's a vegan in Hair and makeup, because "7 people rely on the 6 portions of Chickpea curry."
2. **Press "Add 1 tray of Chickpea curry",** which costs $54.00 before tax. The verdict now says "Everyone eats", with 14 portions left over.
3. **Look under "What if others reach their tray first?"** If nothing were held back, there could be "No lunch for 10 of 10" of the vegetarians. With the hold-back sheet, there's "Lunch for 10 of 10".
4. **Press Print.** The first sheet is the bill, with $863.00 of food, $81.99 of tax and $45.00 for delivery, which come to $989.99. The second tells the servers to box 6 portions for the camera crew, who eat last, and 21 for diets that could run out. It lists those dish by dish, with each dish's diets, so that they can label the trays.
5. **To spend less, press "Work out the trays".** It proposes no ribs, 1 tray of shawarma, 3 of lasagna and 2 of curry, for $641.23 in all. You can accept that or cancel it.

For your own shoot, choose **New order** and then **Blank order**. Use **Add group** for the crew, such as twelve vegetarians, two of whom also avoid gluten. Use **Add dish** for each dish's price, portions per tray and diets, and **Edit details** for the tax and the delivery.

## What's proved, and what's only tested

Stet proves these things for every order:

- No portion is counted for two people, and nobody is matched to a dish unless it's marked as suiting all their needs.
- If the trays can feed everyone, the page finds a way.
- Suggested trays cost and feed what they say, and trays that are called the cheapest really are.
- With the portions held back, each group gets as many lunches as it was matched to, whoever comes first, so long as each person takes one portion that suits them.
- Orders are in whole trays, and the bill adds up to the cent.

The proofs cover the answers that are worked out. All that's on the screen or the paper is only tested, and so are clicks, saving, undo and the use of two tabs. The tests read the page back, and follow the example above. On small lunches, they also compare the answers with slow methods, such as trying every order of trays and playing out every order of arrival. Times were only measured by hand.

The proofs rely on Stet's library working as it says. Apart from the matching's, they don't rule out a panic, such as a sum that overflows.

    stet prove --thorough            # proves the claims
    stet test --thorough --scripts   # runs the tests

## The rules

The files that are named here are in site/src/rules. A *party* is the people on one line of a group's card, who all have the same needs. A *choice* is the dish that's to be boxed for a group that eats last. A dish's *least* and *most* are the "At least" and "At most" on its form.

### Who eats

There are eight needs, which diets.stet lists. No mark implies another, so a dish that's only marked vegan isn't given to a vegetarian, and its form warns of that. A group's "of whom" lines are different people, so someone with two extra needs goes on one line, with both ticked.

These are proved, in crew.stet, serving.stet, matching.stet, shortage.stet and order_plans.stet:

- Splitting a group into parties keeps its headcount, name and id, and gives each person just the needs that were entered.
- Each person gets at most one portion, which is nobody else's and is marked for all their needs. As many are fed as can be, and the matching always ends.
- When portions are too few, parties with more needs come first, then those who eat last, and then those listed higher. Nobody goes short for the sake of someone who comes after them.
- Each party that's short is in just one of the verdict's shortages. A shortage lists just the dishes on order that suit its people, who outnumber its portions by exactly as many as go hungry.

It's only tested that parties are listed in the order of their groups, and then of the lines on the card.

### Choosing what's boxed

A group that eats last has a field "Box for them", which is "Anything" or one dish on the menu, even one with no trays.

These are proved, in boxes.stet, bill.stet and the parts of order.stet:

- A party gets as much of its choice as it can without costing anyone a lunch, or costing a party listed higher its own choice. Any others of it who eat get another dish that suits them.
- Whatever is chosen, the same number are short in each party. So if the vegans need all the curry, choosing curry boxes none. Others may be moved to another dish to make way, but with nothing chosen, nobody is.
- Saving a group keeps its choice if it eats last and the dish is on the menu, and otherwise sets it to "Anything". Removing a dish ends the choices of it, and no others.
- A choice changes no trays, and nothing on the bill.

These are only tested:

- A choice only ever means the dish that was picked, through a reload, a new name for the dish, or whatever another tab does to the menu.
- Suggestions and working out the trays ignore choices, so use "At least" to keep a chosen dish on order.

### Suggestions

A dish's least and most bind the page, and not you. You can set any trays by hand, and the card says if they're outside those limits. A dish with no most stops at 999 trays.

These are proved, in advice.stet and suggestions.stet:

- A suggestion to add or drop trays is taken just if the same one is offered for the order as it then stands. It changes only the dish that it names, by the trays that it says, and costs, saves and feeds what it says.
- Trays to add are within the dish's most, and one tray fewer would feed fewer people. So a dish that's below its least is topped up only as far as that feeds someone.
- Every dish that could help is ranked, by how many it feeds and then by cost, and the best three are suggested.
- Anyone who's short gets a suggestion that suits them. If every dish that suits them has reached its most, they may instead get one for another dish, which feeds somebody.
- A new dish is suggested only for a diet that more of the menu can't help, within each dish's most and without someone else going short. A dish with no trays is on the menu. No diet gets two new dishes.
- A new dish has a portion for all who are short on its diet, up to the 199,800 that a dish can hold, and no tray too many.
- Once everyone eats, the tray that's suggested to drop keeps everyone fed, and keeps the dish's least. It's the dearest that can go, and one is found whenever a tray that isn't free can go.

These are only tested:

- The verdict shows every suggestion that's worked out. After the best three comes the best for anyone short whom none of those suits. If all that suits them is at its most, that's a tray which frees a portion for them.
- A click takes the suggestion that was pressed, or nothing. A number that you were typing counts first, and so does another tab's change. A new dish's form opens only if that's still suggested, word for word.

### Working out the trays

These are proved, in cheapest.stet and covering.stet:

- Proposed trays feed everyone, within every dish's limits. If yours already do, they're replaced only by trays that cost less.
- Trays that are called the cheapest, whether yours or proposed, feed everyone within the limits, and no whole trays do that for less. Cheaper food never makes a dearer bill.
- It says that everyone can't be fed just when no trays within the limits would feed them. For each party that it then names, either it says truly that nothing on the menu suits them, or it names every dish that does.
- The search of a small order never stops early.
- Accepting a proposal changes only the trays, to just those proposed. It's refused just when the order has changed, and then nothing changes.

These are only tested:

- The search ends, and an order is small if it has up to 200 people and eight dishes, in trays of six or more. On other orders it may stop early, and then says that a cheaper order may exist. Nothing proves how close its answer comes.
- Ties go to the fewest trays, and then to the most of the dish that's higher on the list.
- When everyone can't be fed, it names all who'd be short and nobody else, and no dish that isn't in the way.
- A proposal's total is what's then billed, and one Undo takes it back. If another tab changes the order while an answer is showing, the page says so and works it out again at once.

### Holding back

These rules suppose that each person takes one portion, of a dish that suits them. Those who have a held portion eat that, and those who eat last come after the rest.

These are proved, in hold_back.stet, rush.stet and order_plans.stet:

- The portions matched to those who eat last are always held back, and no portion is both held and put out.
- Another party has portions held only if the line could cost it a lunch, with just those who eat last boxed. Then all its portions are held. Deciding this always ends.
- A party with nothing held still finds as many lunches on the buffet as it was matched to, in whatever order people come and whatever they take. That's so even if people who are short join the line.
- Every party that could lose a lunch if nothing were held back is found. Its worst case can really happen, and no order of arrival is worse.
- In both takes of a worst case, nothing is left over that suits the party if any of it goes without.

While the order is short, portions can be held even for people with no restrictions. In a worst case, it's only tested who is pictured eating the party's food.

### The bill

Money is in dollars, and may be typed with its "$", as the tax may with its "%". Tax is on the food and not the delivery, and a suggestion's cost is before tax.

It's proved, in bill.stet, that the bill has a line for each dish that's ordered, with its name and tray size, at its price times its trays. The tax and the cost per head are right to the nearest cent, and the total is the food, the tax and the delivery.

### Names

It's proved, in order.stet, order_saved.stet and names.stet, that no two dishes in an order have the same name, however the order was made, changed or read back. Groups may share one.

These are only tested:

- Names are the same if they differ only in capitals, in extra spaces, or in how an accented letter was typed. Any other difference makes another name, even one that's hard to see. A refusal names the dish that has the name.
- If an order was saved with such names, the first dish keeps its own. Each later one, from the top down, gets " #2", " #3" and so on, with the lowest number that gives a name which no other dish has. That may take it past the usual 60 characters.
- A name that's written from right to left stands where an English one would, and moves nothing around it, on the screen and on paper. Names are saved as they were typed.

### Changes, and two tabs

A form finds its group or dish by a hidden id, since another tab may change the order while it's open.

These are proved, in order.stet and its parts:

- No two groups share an id, nor do two dishes, and one that you add gets an id that hasn't been used.
- Saving or removing a group or a dish, or setting a dish's trays, changes no other, except to end a choice of a dish that's removed.
- Saving a form replaces nothing but what the form opened on. Valid entries are refused just when that has been changed since, or another dish has the name, and then nothing changes. A dish can keep its own name. Remove makes no such check.
- If what a form opened on has been removed, saving adds it again, and Remove changes nothing.
- "Same crew and menu, no trays" keeps the crew, choices, menu, limits and charges, with no date and no trays.
- "Sample order" gives each of its groups and dishes an unused id, or else the id of one that's there under the same name. So an open form can't come to mean one with another name. It's only tested that the ones it keeps are just the sample's own that still have their names, and that all others count as removed.

These are only tested:

- A form that's refused says why. Removing the dish that's a group's choice counts as a change to that group. Outside a form, the later number of trays wins.
- Changes can be undone until the page is reloaded, or another tab changes the order, so an undo never erases that tab's change. Neither an undo nor a blank order frees an id to be used again.

### Opening a saved order

Each time that an order is read back, it's checked for whole trays, the limits on numbers below, a least that isn't above its most, and the rules on ids and choices. If it fails, the page says so and shows the sample. It's proved, in order_saved.stet, that one which passes opens with nothing changed but a dish's repeated name. It's only tested that orders from earlier versions of the page open, with "Anything" where they have no choice.

## Limits

- **A group has up to 999 people,** and a dish up to 999 trays of up to 200 portions. A least or a most is from 0 to 999 trays.
- **Only the current order outlasts a reload.** A cleared order and a half-filled form don't.
- **"Blank order" doesn't ask first.** Only an undo brings the last order back.
- **Printing while a form is open prints the form,** and not the sheets.
- **A choice that goes unmet gives no warning.** The card still says "Box for them", even if nobody gets that dish.
- **Each suggestion is about one dish,** so it needn't be the cheapest fix. Working out the trays finds a cheaper mix.
- **The hold-back needn't be the least that would do,** since it's decided in one pass down the list. On 100 drawn shoot days, with a median of 28 boxes, a second pass would have released none on 85, and never more than four.
- **Ids are kept with the order,** so an open form's may come to mean something else if the browser's storage is erased under it.
- **Working out the trays takes up to two seconds for a small order, and up to five for a large one,** of 20,000 people in 2,000 groups, with 30 dishes and any number of lines. In Chromium, ordinary orders took a few milliseconds, and the hardest small one 1.1 seconds. The large one took about a second with two lines for each group, and from three to about five with a line for each person. The search counts steps and not seconds, so a slower device gives the same answer later.
- **A large order is slow to draw,** when it opens and after each change. 2,000 groups with two lines each take 6 to 11 seconds, or up to 14 with a choice for every group. With a line for each person, on some 250 diets, they take 25 to 40. It's tested that the first of those opens, and that the page's memory grows only in step with the order.

## The code

`stet release` writes the site to site/dist. The source is in site/src, where most tests are beside the code that they test.

- **rules/ has the rules,** with no vars or views. Start with order.stet, whose parts are the files order_*.stet. The lemmas are in bottleneck.stet and the files that end in `_proof`.
  - matching.stet decides who eats, and boxes.stet rearranges that to meet the choices. The page draws `Order.plan_as_chosen`, while advice and working out the trays use `Order.plan`, which has no choices.
  - advice.stet finds the suggestions, and suggestions.stet lists them as the verdict shows them, and takes one.
  - cheapest.stet works out the trays, in a worker. It checks the guesses of guesses.stet, and gives the search to covering.stet.
  - rush.stet finds who's at risk, and hold_back.stet what's held. For speed they use crowd.stet's one party for each diet, which is proved to give the same answers.
- **desk.stet has the saved order,** and its history.
- **views/ has the views,** with their styles beside them. They draw every name that was entered through name.stet. Before you change how a suggestion is pressed, read the top of suggestion_buttons.stet.
- **The tests share three files of helpers.** page_helpers.tests has steps on the page, rules/order_helpers.tests builds orders, and rules/serving_helpers.tests builds parties and offers.

Some code is written twice on purpose. A spec function or a slow model stays apart from the code that it checks, as `worst_for` does from `left_for`, so that one slip can't change both.

The page uses Stet's look, icons, dialog, menus, tabs, toasts, tooltips, shortcuts, extra/data_table and extra/undo. Needs are ticked in checkboxes and not in combobox's MultiSelect, since with all eight in sight an allergy is harder to overlook. "Box for them" is a plain select and not a combobox, since a menu is short and needs no search. Groups and dishes are cards and not a data table, since each is mostly a picture.

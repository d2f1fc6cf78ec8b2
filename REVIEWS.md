# Reviews

## 2027-01-08, a second review, of d560f16

Two small bugs: one needs names in Arabic or Hebrew, and the other an order at the limit of 2,000 groups. I found no fault in an ordinary order. The code hasn't changed since the review below, so its two bugs are still open.

### Bugs

**1. With dishes named in Arabic or Hebrew, a group's card puts the counts beside the wrong dishes.**

- *Input:* In the sample, rename the ribs "كباب" (kebab), and the shawarma "شاورما" (shawarma). Look at the first line of Cast and directors' card. It has to be seen on the screen, since the page's text is in the right order.
- *Right answer:* 1 kebab and 12 shawarma, each count before its dish, as on every other line. The legends under the two dishes give those numbers.
- *What it did:* From left to right, it draws the arrow, 1, shawarma, 12, a comma, and kebab. So it reads as 1 shawarma and 12 kebab. With Hebrew names, 2 schnitzel and 7 falafel were swapped in the same way.

**2. At 2,000 groups with "of whom" lines, working out the trays takes over five seconds, or the tab crashes.**

- *Input:* A saved order of 2,000 groups of 10, and 30 dishes. Counting from 0, group i has one line, of 1 person with need i mod 8. Dish j is marked for need j mod 8, and has 56 trays of 12, at $100 + j. Press "Work out the trays".
- *Right answer:* An answer within five seconds, which TICKET.md and README.md both promise up to 2,000 groups. README.md says that 20,000 people and 30 dishes took under 2.5.
- *What it did:* It took 7.3, 7.6 and 5.9 seconds from the click to the answer, on an idle machine. 2,000 groups with no lines took 4 seconds, and drew in 24, which is about what README.md says.
- *It can crash too:* Give each group a second line, of 1 person with need (i + 1) mod 8. The page never draws. The tab crashed both times that I opened it, once timed at nearly two minutes and 5.8 GB, on a machine with 23. The ticket lets drawing be slow, but this order can't be opened at all. With one line each, drawing took 97 seconds.

### For the owner to decide

- **The worst case calls a short party's own lunches "left over".** Enter 4 Grips and 5 vegans, with 4 portions of Stew, and 6 of Curry marked vegan. Take 1 says "No lunch for 3 of 5", above curry that has "2 left over". Those are the 2 that the vegans eat. In Take 2, beside it, the same words and the same empty circles mean food that nobody needs.

### What I tried

All of it was on the built page, in Chromium.

- **415 random steps in two tabs,** through the forms, the trays, suggestions, undo, redo and the next day. After each, the saved order agreed with a separate model, both tabs showed just what a fresh load did, and the pictures agreed with their legends.
- **The worst cases** after each of those steps. The number of parties at risk, and the figures in 237 pairs of takes, agreed with a separate model.
- **A search for the slowest small order,** over about 3,000 orders of 200 people and eight dishes. The worst took 1.2 to 1.7 seconds, so the two seconds held. 30 dishes in 20 to 1,000 groups, with lines and choices, took at most 4.
- **Keys and clicks:** Enter held down on a suggestion, Ctrl+Z in a field and under a form, half trays typed on a card, double clicks on a pencil that lies under a form's boxes or its Remove, and repeated clicks on + and − at six window sizes. On narrow windows the button can move from under the pointer, but no other dish was changed.
- **Entries:** dates in three time zones, half-filled dates, thousands marks in six locales, and names with control characters or half an emoji.
- **Failures:** a saved order that's cut short, storage that's blocked, and working out the trays offline.

## 2027-01-08, of a2866de

Two small bugs, both of which Undo takes back. I found no fault in the matching, the choices, the hold-back, the bill or the cheapest trays.

### Bugs

**1. A suggestion can order something other than what it said when it was pressed.**

- *Input:* In the sample, add two trays of curry. Click the ribs' number of trays and type 1, without Enter or Tab. The verdict still offers "Drop 1 tray of Beef short ribs. Saves $186.00". Click that once.
- *Right answer:* The curry stays at 3 trays, since nothing that I typed or pressed named it. README.md says that a suggestion's button orders what it says. With the ribs at 1 that suggestion no longer holds, so the trays should be 1, 2, 1 and 3, for $845.45.
- *What it did:* It dropped a tray of Chickpea curry, with no notice. The trays are 1, 2, 1 and 2, for $786.32.
- *It adds trays too:* In the sample, type 0 for the lasagna, and click "Add 1 tray of Chickpea curry. Feeds everyone, for $54.00". Two trays are added, for $108.00.

**2. After "Sample order", a form that's open in another tab removes a different group.**

- *Input:* Open the sample in two tabs. In the first, rename Camera crew to "Sound", save, and open its form again. In the second, choose New order, and then "Sample order". In the first, press Remove on the form, which still says "Sound".
- *Right answer:* Sound has gone already, so the sample's five groups stay. Save should add Sound again. README.md says so of a group that has been removed meanwhile, and says that a new order frees no id to be used again.
- *What it did:* It removed the sample's Camera crew, in both tabs. Pressing Save instead is refused, with "another tab has changed this".

### For the owner to decide

README.md allows each of these, or is silent. I saw each one, and it could hurt.

- **Two dishes can have names that look just the same.** In the sample, rename the ribs to "Spinach lasagna" with a zero-width space or a soft hyphen in it, as pasted text can have. It's saved. The sheet's boxes for those who eat last then have "5 Spinach lasagna", which is beef, above "1 Spinach lasagna" for the vegetarian.
- **A cleared order is easily lost for good.** "Blank order" doesn't ask first. After a reload, or any change in another tab, the last order can't be put back.
- **The hold-back can be far more than would do.** Enter 60 vegetarians and then 2 halal, with 60 portions of Dal marked for both, and 2 of Kebab marked halal. The sheet boxes all 60 Dal, where boxing the 2 Kebab would do.
- **A choice can go unmet with no warning.** In the sample, add a tray of curry, choose the ribs for Camera crew, and accept the cheapest trays. Their card still says "Box for them: Beef short ribs", and they get shawarma. The proposal shows 0 ribs, but doesn't mention the choice.
- **A tab that has missed another's change takes an outdated suggestion.** In the sample with a second tray of curry, I saved 10 more Grips without telling the tab, as if it were frozen. "Drop 1 tray of Beef short ribs", which "still feeds everyone", was taken and left 8 short. The verdict then said so.
- **Remove doesn't check for another tab's change, as Save does.** A form that showed 6 Camera crew removed the 9 that another tab had saved. "Put it back" restored the 9.
- **Printing from the browser while a dialog is open** gives the dialog and a blank page, and neither sheet.

### What I tried

All of it was on the built page, in Chromium.

- **1,500 drawn orders,** with choices, limits and ties. I compared the cards, who's short, the hold-back sheet, the suggestions and the total with a separate model, and 242 answers to "Work out the trays" with trying every order. None differed.
- **Working out the trays at size.** 744 orders of 200 people and eight dishes, many with free or equal prices, never stopped early and took at most 0.7 seconds. 471 of up to 20,000 people and 30 dishes, in up to 40 groups, took at most a second. None of 120 ordinary days with 9 to 12 dishes stopped early. I didn't time hundreds of groups again.
- **Entries:** the largest prices, trays and tax, amounts with units and commas, browsers in six languages, odd dates, and names with markup, emoji or Arabic.
- **Doing things twice, and taking them back:** double clicks on the dialogs' buttons at eight window sizes, 230 undos, a picked dish that another tab removes and puts back, and the browser's Back button.
- **Printing** a 30-dish order over five pages, in dark mode.

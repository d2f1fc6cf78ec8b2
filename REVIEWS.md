# Reviews

## 2027-01-08, of a2866de

Two small bugs, both of which Undo takes back. I found no fault in the matching, the choices, the hold-back, the bill or the cheapest trays.

### Bugs

**1. A suggestion can order something other than what it said when it was pressed.**

- *Input:* In the sample, add two trays of curry. Click the ribs' number of trays and type 1, without Enter or Tab. The verdict still offers "Drop 1 tray of Beef short ribs. Saves $186.00". Click that once.
- *Right answer:* The curry stays at 3 trays, since nothing that I typed or pressed named it. README.md says that a suggestion's button orders what it says. With the ribs at 1 that suggestion no longer holds, so the trays should be 1, 2, 1 and 3, for $845.45.
- *What it did:* It dropped a tray of Chickpea curry, with no notice. The trays are 1, 2, 1 and 2, for $786.32.
- *It adds trays too:* In the sample, type 0 for the lasagna, and click "Add 1 tray of Chickpea curry. Feeds everyone, for $54.00". Two trays are added, for $108.00.

**2. After "Sample order", a form that's open in another tab removes a different group.**

- *Input:* Open the sample in two tabs. In the first, rename Camera crew to "Sound", save, and open its form again. In the second, choose New order, and then "Sample order". In the first, press Remove on the form, which still says "Sound".
- *Right answer:* Sound has gone already, so the sample's five groups stay. Save should add Sound again. README.md says so of a group that has been removed meanwhile, and says that a new order frees no id to be used again.
- *What it did:* It removed the sample's Camera crew, in both tabs. Pressing Save instead is refused, with "another tab has changed this".

### For the owner to decide

README.md allows each of these, or is silent. I saw each one, and it could hurt.

- **Two dishes can have names that look just the same.** In the sample, rename the ribs to "Spinach lasagna" with a zero-width space or a soft hyphen in it, as pasted text can have. It's saved. The sheet's boxes for those who eat last then have "5 Spinach lasagna", which is beef, above "1 Spinach lasagna" for the vegetarian.
- **A cleared order is easily lost for good.** "Blank order" doesn't ask first. After a reload, or any change in another tab, the last order can't be put back.
- **The hold-back can be far more than would do.** Enter 60 vegetarians and then 2 halal, with 60 portions of Dal marked for both, and 2 of Kebab marked halal. The sheet boxes all 60 Dal, where boxing the 2 Kebab would do.
- **A choice can go unmet with no warning.** In the sample, add a tray of curry, choose the ribs for Camera crew, and accept the cheapest trays. Their card still says "Box for them: Beef short ribs", and they get shawarma. The proposal shows 0 ribs, but doesn't mention the choice.
- **A tab that has missed another's change takes an outdated suggestion.** In the sample with a second tray of curry, I saved 10 more Grips without telling the tab, as if it were frozen. "Drop 1 tray of Beef short ribs", which "still feeds everyone", was taken and left 8 short. The verdict then said so.
- **Remove doesn't check for another tab's change, as Save does.** A form that showed 6 Camera crew removed the 9 that another tab had saved. "Put it back" restored the 9.
- **Printing from the browser while a dialog is open** gives the dialog and a blank page, and neither sheet.

### What I tried

All of it was on the built page, in Chromium.

- **1,500 drawn orders,** with choices, limits and ties. I compared the cards, who's short, the hold-back sheet, the suggestions and the total with a separate model, and 242 answers to "Work out the trays" with trying every order. None differed.
- **Working out the trays at size.** 744 orders of 200 people and eight dishes, many with free or equal prices, never stopped early and took at most 0.7 seconds. 471 of up to 20,000 people and 30 dishes, in up to 40 groups, took at most a second. None of 120 ordinary days with 9 to 12 dishes stopped early. I didn't time hundreds of groups again.
- **Entries:** the largest prices, trays and tax, amounts with units and commas, browsers in six languages, odd dates, and names with markup, emoji or Arabic.
- **Doing things twice, and taking them back:** double clicks on the dialogs' buttons at eight window sizes, 230 undos, a picked dish that another tab removes and puts back, and the browser's Back button.
- **Printing** a 30-dish order over five pages, in dark mode.

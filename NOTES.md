# Notes

## Open questions
There are none.

## Rules that always hold
1. The app shows nobody, not even an officer or an admin, another's prices before the deadline.
2. Once a bid is in, the job never changes, even if that bid is withdrawn. That covers its lines, their kinds and quantities, and the rest of its description.
3. A total comes from the unit prices, and is exact to the cent. Nobody types one.
4. A bid with a missing price is marked incomplete. It's never ranked, and can't win.
5. Each builder has one bid on a tender. Only they make, change or withdraw it, and only before the deadline.
6. A deadline is never brought forward, and doesn't move once it has come.
7. Only an officer writes, publishes, extends, cancels or awards a tender. No account both runs a tender and bids on it, and changing a range counts as running it.
8. Anyone with a bid on a tender sees it as a builder does, at every stage and whatever their role is now. No builder is sent another's unit prices, or anything that depends on a tender's ranges.
9. An award, a rejection or a cancellation is final.
10. Every correction, later deadline and new stage of a published tender is in its history, and nothing else is. A history is never rewritten.
11. An award announces the winner's name and the total of their bid, and has a reason if a cheaper bid was passed over.
12. Only an approved builder ever seals a bid. Only an officer approves a firm, and that's never taken back.
13. While any tender is taking bids, no approved builder is disabled or changes role.
14. Every range fits its line, and never changes once the deadline has come or the tender has been canceled. Saving on "Change ranges" never changes the job or its history.
15. No quantities in the ranges make a bid cost more above another than its risk, and some reach any risk above $0.00.
16. A last awarded price is what the winner sealed for a matching line of the tender that's named beside it. It changes no other figure.
17. The prices that a builder sees beside the lines are the ones that get sealed, whatever was corrected while the form was open.
18. A printed comparison has every bid that the screen has.

## Other rules
README.md gives the main ones, and the known limits of these.

**Accounts**
- A name is refused if it has a line break, a zero-width space or a mark that turns the text round. A joiner is allowed in a script that uses it.
- An approval covers every tender, including those that are already taking bids. An invited builder needs none. An officer who is made a builder waits, unless they were approved before.
- Every officer sees each account's name and address on the People screen. Waiting firms come first, and one is marked if another account's name reads the same once case and spacing are set aside.
- An officer's list of tenders says how many firms are waiting, and any number can be. A disabled firm isn't waiting, and can't be approved until it's enabled.
- A refusal under rule 13 says why. That rule covers an invited builder who hasn't accepted yet, though their invitation can be deleted.
- Each account can save 1,000 times in a day.

**Tenders**
- Any officer can run any tender that they have no bid on.
- An officer who has bid on a tender sees "You bid" in their list, in place of the number of bids. They can copy its job to a new draft, which gets no ranges. If they lost, they see "–" wherever that tender would give a last awarded price, and no older award in its place.
- A published tender can be corrected until its first bid, so a correction in the history shows that nobody had bid by then.
- A deadline is at most a year away. It's shown in the reader's time zone, and names it.
- A withdrawn bid is never opened, and nor is any bid on a canceled tender.
- Rejecting every bid and canceling each need a reason. Builders see every reason.
- After the opening, everyone who is signed in sees the builders' names, totals and places. Officers also see each bidder's email address, in the ranking and when awarding. If two bidders' names read the same, an address follows every name in the comparison and the download too.

**Bids**
- A price of $0.00 is a price. A blank is a missing one, and a bid needs at least one price.
- A waiting firm can type prices, but can't seal them. The tender and the bid form say so.
- A bid is refused if the job has changed since the builder saw it. The form also gives the time of the latest correction, since unsealed prices may be older.
- A correction stops an open bid form once, however much it changed. A removed line's price is dropped with no question, and a new line starts blank.

**Kinds and ranges**
- A line is measured, counted (whole numbers only) or a lump sum (always 1), and builders see which. It's measured unless an officer says otherwise. Estimates, ranges, tipping points and What if all keep to the kind.
- An officer gives both ends of a range or neither, between 0 and 20,000,000. An edit that leaves a range unfit for its line is refused.
- An assumed range is rounded toward the estimate. A lump sum has no range, not even an assumed one.
- Ranges can still change after the job locks. That isn't a correction, and never gets a bid refused.
- A range follows its line when lines are reordered, and into a copy, which then has ranges of its own.
- If the job is corrected while "Change ranges" is open, the first Save is stopped to say so. A range that was typed for a line that's since been removed, or made a lump sum, is dropped with no question.

**Pasting**
- A pasted line has the work, the quantity and the unit, and then perhaps the kind, the lowest and the highest.
- A pasted column of prices goes down the lines that are shown, and is refused whole if it's too long.
- A price can be typed or pasted as a spreadsheet writes it, as in "$1,014.50". A pasted number with a dollar sign, a point or several commas is read that way in any language.
- In a browser whose language has a decimal comma, "12,5" is 12.5. "12,500" could be two numbers, so it stays in its field and is refused, whether it was typed or pasted.
- A break in a pasted cell of work or unit, with any space around it, becomes one space. A job that was saved with one shows a space in the editor, and gets that in a copy or at its next real edit. Changing only its ranges leaves it as it was saved.

**Figures**
- Prices are in dollars, up to $10,000,000 a unit. Quantities have up to two decimals, and an estimate goes up to 10,000,000. A job has up to 300 lines.
- In a line's amount, half a cent is rounded up.
- Equal totals share a place, and the officer chooses between them. The tipping points and the summary are then measured from one of them, and the summary says which.
- Incomplete bids play no part in flags, tipping points or risks, and it takes two complete bids to have any.
- An officer can flag prices beyond 10% or 50%, in place of 25%.
- Every tipping point is shown, but only one inside its line's range, ends included, is drawn as a warning.
- The chart starts on the line whose warning takes the smallest change, as a share of its estimate. With no warning, it starts on the line whose tipping point does, or else on the first that isn't a lump sum. It draws the first six bids, and any other that takes over.
- The officer's ranking, award dialog and download show each risk. The first two mark the smallest as safest, and ties share the mark.
- The summary gives the cheapest bid's risk, its rival, and up to three lines whose changes add most to it, and a button puts that worst case into What if. If the risk is $0.00, it says that no bid is cheaper anywhere in the ranges. It also says how many ranges are assumed, and names up to three of that bid's flags.
- Where rivals tie, the one who is ranked first is named. Where lines tie, the earlier one is named or charted.
- A risk and a worst case are exact to the cent, so rounding can put a quantity just short of the end of its range, or of the chosen percentage.
- What if isn't held to the ranges. It shows no ranking while a typed quantity can't be read, or doesn't suit its line's kind.
- On paper, Unit prices repeats the lines and their last awarded prices for every four bids, in the screen's order. It takes three at a time if a total reaches $10 million, and two from $10 billion. Each group says which bids it has, and each sheet repeats their names.

**Last awarded prices**
- Unit prices gives each line's last awarded price with its tender's title and the date of the award, in the reader's time zone, or else "–". The download's last two columns have the price and the title, or blanks.
- Lines match if their work and their unit read the same, as firms' names do. A measured line can match a counted one, and a lump sum matches nothing.
- Only awards made before this tender's deadline count, so its own never does. Of those made at the same moment, the tender whose draft was started later counts, and then its earlier matching line.

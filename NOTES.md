# Notes

## Open questions
There are none.

## Rules that always hold
1. Nobody, not even an officer or an admin, sees another's prices before the deadline.
2. Once a bid is in, the lines, their kinds and their quantities never change, and nor does the rest of the job's description.
3. A total comes from the unit prices, and is exact to the cent. Nobody types one.
4. A bid with a missing price is marked incomplete. It's never ranked, and can't win.
5. No bid is made, changed or withdrawn once the deadline has come.
6. A deadline is never brought forward, and doesn't move once it has come.
7. Only its builder makes, changes or withdraws a bid, and each builder has one bid on a tender.
8. Only an officer writes, publishes, extends, cancels or awards a tender.
9. No account both runs a tender and bids on it.
10. An award, a rejection or a cancellation is final, and a tender's history is never rewritten.
11. Every correction, later deadline and new stage of a published tender is in its history, and nothing else is.
12. An award announces the winner's name and the total of their bid, and has a reason if a cheaper bid was passed over.
13. Nobody who has a bid on a tender ever gets another builder's unit prices for it.
14. Only an approved builder ever seals a bid. Only an officer approves a firm, and that's never taken back.
15. While any tender is taking bids, no approved builder is disabled or changes role.
16. Nothing that a builder, or an officer with a bid on the tender, is sent depends on its ranges.
17. Every range fits its line, and never changes once the deadline has come or the tender has been canceled.
18. No quantities in the ranges make a bid cost more above another than its risk, and some reach any risk above $0.00.
19. A last awarded price is what the winner sealed for a matching line of the tender that's named beside it.
20. A last awarded price changes no total, place, flag, tipping point or risk.
21. The prices that a builder sees beside the lines are the ones that get sealed, whatever was corrected while the form was open.
22. A printed comparison has every bid that the screen has.
23. Saving on "Change ranges" never changes the job or its history.

## Other rules
**Accounts**
- Anyone can join as a builder, under their firm's name, which can't have characters that don't show. The firm then waits for approval.
- Any officer can approve a waiting firm. That covers every tender, including those that are already taking bids.
- Waiting firms come first on the People screen, and one is marked if any other account has its name, ignoring case and spacing. An officer's list of tenders says how many are waiting. Builders learn nothing of them.
- A firm that's disabled isn't waiting, and can't be approved until it's enabled.
- An invited builder needs no approval. Nor does an account that was a builder's, even a disabled one, when approval came in.
- An officer who is made a builder waits, unless they were approved before.
- Until every published tender has reached its deadline or been canceled, even an admin is refused if they disable an approved builder or give them another role. The refusal says why, and is the same whether or not that builder has bid. It covers an invited builder who hasn't accepted yet.
- At any time, a waiting firm can be disabled or made an officer, an account can be enabled, an unused invitation can be deleted, and officers and admins can be changed.
- The People screen lists every account's name and address to every officer, even one who has bid, since any of them can approve a firm.
- Only the server's log records who approved a firm, or who kept one out by disabling it or deleting its invitation. Nothing records that one was left waiting.
- An approved builder whose account is stolen mid-tender has to reset their password. If tenders always overlap, no approved builder can be disabled.
- There's no limit on how many firms can be waiting.

**Builders**
- Builders see every published tender, and no drafts.
- A waiting firm can type prices, but can't seal them. The tender and the bid form say so, and the prices are still there once it's approved.
- A builder can change or withdraw their bid until the deadline.
- Each account, even an officer's, can save 1,000 times in a day.
- Until the opening, a builder isn't told whether anyone else has bid. A correction in the history does show that nobody had by then.
- A withdrawn bid is never opened. The job stays locked even if that was the only bid, so to change it, an officer cancels the tender and copies it to a new draft.
- After the opening, everyone who is signed in sees the builders' names, totals and places. Only officers see other builders' unit prices, though on a job with one line the total shows the price.
- A price of $0.00 is a price. A blank is a missing one, and a bid needs at least one price.
- A price can be typed or pasted as a spreadsheet writes it, as in "$1,014.50". README.md says how a comma is read where it's the decimal mark.
- Prices that are typed but not sealed stay on the builder's device until they sign out, and can still be read there once bidding is over.
- A bid is refused if the job has changed since the builder saw it. The form also gives the time of the latest correction, since unsent prices may be older.
- A correction stops an open bid form once, however much it changed. A removed line's price is dropped with no question, and a new line starts blank. If the form was closed when a priced line was removed, the unsent prices are only listed, to copy.
- A pasted column of prices goes down the lines that are shown, and is refused whole if it's too long.

**Officers**
- An admin is an officer who can also give out roles. Every officer can run every tender, unless they have a bid on it from when they were a builder.
- On a tender that they have a bid on, an officer or admin sees only what a builder sees, at every stage. They get no count of bids, no rival's address or unit prices, and no ranges, risks, flags, analysis or download. Their list of tenders says "You bid" in place of the count. They can copy the job to a new draft, which gets no ranges.
- Until the opening, an officer sees how many bids are in, but not whose. After it, they also see each bidder's email address, in the ranking and when awarding. If two bidders' names differ only in case or spacing, it follows every name in the comparison and the download too.
- A published tender can be corrected until its first bid, and its history says so.
- A deadline is at most a year away, and bids open by themselves when it comes. There's no shortest time to bid, so it can be seconds away, and a job can be corrected just before it.
- A deadline is shown in the reader's time zone, and names it.
- A tender that's canceled before its deadline is never opened.
- Passing over the cheapest bid, rejecting every bid and canceling each need a reason, which the builders see.

**Kinds and ranges**
- A line is measured, counted (whole numbers only) or a lump sum (always 1). It's measured unless an officer says otherwise, as is every line from before there were kinds. The kind is part of the job, so builders see it.
- Estimates, ranges, tipping points and What if all keep to the kind. So a counted line tips at a whole number, and a lump sum never does.
- An officer can give a measured or counted line a lowest and a highest likely quantity, both or neither. They include the estimate, and lie between 0 and 20,000,000. An edit that leaves a range unfit for its line is refused.
- A line with none has a range of 25% either side, rounded toward the estimate, which is marked as assumed. A lump sum has no range, not even an assumed one.
- Ranges can change after the job locks, until the deadline or a cancellation. That counts as running the tender, but isn't a correction. It leaves nothing in the history, and never gets a bid refused.
- If the job is corrected while "Change ranges" is open, the first Save is stopped to say so. A range that was typed for a line that's since been removed, or made a lump sum, is dropped with no question.
- A range follows its line when lines are reordered, and into a copy, which then has ranges of its own. Every officer with no bid on the copy can read those, even one who bid on the original.
- Reading a tender's ranges doesn't bar an officer from bidding on it later, once they're an approved builder. Only changing them does, and that doesn't extend to a copy that someone else made.
- A pasted line has the work, the quantity and the unit, and then perhaps the kind, the lowest and the highest.
- A break in a line's work or unit, with any space around it, becomes one space when it's pasted. A job that was saved with one shows a space in the editor, and gets that in a copy or at its next real edit. Changing only its ranges leaves it as it was saved.

**Figures**
- Prices are in dollars, up to $10,000,000 a unit. Quantities have up to two decimals. An estimate goes up to 10,000,000, and the real quantities that are tried go up to 20,000,000. A job has up to 300 lines.
- Each line's amount is rounded to the nearest cent, with a half going up, and the total is the sum of those amounts.
- Equal totals share a place, and the officer chooses between them.
- A price is flagged if it's more than 25% above, or below, most of the other complete bids' prices for its line. An officer can look at 10% or 50% instead.
- A line's tipping point is the nearest quantity, above or below the estimate, at which another bid's total is lower than the cheapest bid's, while the other lines stay as estimated.
- Every tipping point is shown, but only one inside its line's range, ends included, is drawn as a warning.
- The chart starts on the line whose warning takes the smallest change, as a share of its estimate. With no warning, it starts on the line whose tipping point does, or else on the first that isn't a lump sum. A tie goes to the earlier line.
- A ranked bid's risk is the most that it could cost above another ranked bid, with all lines anywhere in their ranges at once. It's never below $0.00.
- With two or more ranked bids, the officer's ranking, award dialog and download show each risk. The first two mark the smallest as safest, and ties share the mark. Risk plays no part in places or in the rules for awards.
- If the cheapest bid's risk is $0.00, the summary says that no bid is cheaper anywhere in the ranges. Otherwise it gives the risk, the rival, and up to three lines whose changes add most to it, and a button puts that worst case into What if. Ties go to the rival who is ranked first, and to the earlier line. It also says how many ranges are assumed.
- A risk and a worst case are exact to the cent, so rounding can put a quantity just short of the end of its range, or of the chosen percentage.
- What if, and its percentage buttons, can go outside the ranges.
- If bids are tied for cheapest, the tipping points and the summary's risk are measured from one of them, and the summary says which.
- While a real quantity that's been typed can't be read, or doesn't suit its line's kind, no what-if ranking is shown.
- Incomplete bids play no part in flags, tipping points or risks.
- On paper, Unit prices repeats the lines and their last awarded prices for every four bids, in the screen's order. It takes three at a time if a total reaches $10 million, and two from $10 billion. Each group says which bids it has, and each sheet repeats their names.

**Last awarded prices**
- Beside each line, the Unit prices tab gives the winner's unit price on the most recently awarded tender that has a matching line, with that tender's title and the date of the award, in the reader's time zone. It doesn't matter which officer ran it.
- Lines match if they have the same work and the same unit, ignoring case and spacing as firms' names do. A measured line can match a counted one. A lump sum, on either tender, matches nothing.
- Only awards made before this tender's deadline count, so its own never does, and nor does one made at that very moment.
- Of awards made at the same moment, the newer tender's counts. That's the one whose draft was started later, as in the list of tenders. Of its matching lines, the earlier counts.
- With no price to give, the cell shows "–". A price of $0.00 is a price.
- An officer who bid on that earlier tender and lost sees "–", and blanks in the download, because of rule 13. No older award is shown in its place, since it would pass for the last one. An officer who won it does see the price, which is their own.
- The download's last two columns have the price and the tender's title, or blanks.
- Builders get none of this, and nor does an officer with a bid on the tender that's being compared.

# Reviews

## 2027-01-09, at a54c31e

I ran the built server with Chromium, and used a scene where weeks had to pass. I tried corrections under open and closed forms, typing and pasting in four languages, odd names, ties, last awarded prices and the download. I also tried a stranger, a builder's calls to officers' exports, three awards at once, a repeat after a crash, and a restart across a deadline. With 30 bids on 300 lines, every total and tipping point, and the three risks that I checked, agreed with a separate calculation. At the largest prices and quantities, no screen took over 5 seconds. I found no wrong figure, and no way past the seal.

### Bugs, worst first
Bugs 1, 2, 4 and 5 use a published job that has no bids yet, with the lines Digging, Rock, Pipe and Manholes.

1. **After a correction removes a line, a pasted column of prices lands on the wrong lines.**
   - Input: a builder types 10, 20, 30 and 40, and leaves the form open. An officer removes Rock, and the form shows three lines. The builder pastes the column 11, 31, 41 into Price 1.
   - Right: Digging $11, Pipe $31 and Manholes $41, as the form promises.
   - Seen: Digging $11, Pipe $41 and Manholes $40, with no message. Sealing says "“31” was removed while you were editing". After "Use theirs", the bid is sealed as 11, 41, 40. It also happens if Rock was the only line that had been priced, or if a new line takes its place.

2. **After the same correction, a builder who chooses "Keep mine" can't seal until they throw all their prices away.**
   - Input: type the four prices and remove Rock, as above. Press "Seal my bid", which says "“20” was removed while you were editing, and you've changed it". Press "Keep mine", and seal again.
   - Right: the three prices on the screen are sealed, since they're a complete bid that's in time.
   - Seen: the form shows "Your total $13,240.00", but every press gets "These prices aren't for this job's lines. Reload the page, and try again." Reloading, retyping the prices and opening a new tab all get the same. Discard ends it, and blanks every price. Near a deadline, that could cost the builder the tender.

3. **Unsealed prices are erased though the builder never signed out.**
   - Input: a waiting firm, which signed in 29 days ago, types its prices and closes the tab. Two days later it's approved, opens the form in the same browser, and is asked to sign in.
   - Right: the prices are there. The form says "they stay on this device unless you sign out", and NOTES.md says that they're "still there once it's approved".
   - Seen: every price is blank, with only "Your last change may not have been saved before you left". They do come back if the firm returns after two hours. Changing the password on another device erases them too.

4. **Saving ranges can undo another officer's correction of the job.**
   - Input: an officer types 5 to 40 for Rock on "Change ranges", and another removes Rock. The first presses Save, is told "Lines: “m³” was removed while you were editing", presses "Keep mine", and saves.
   - Right: only ranges change. NOTES.md says that changing them "isn't a correction" and "leaves nothing in the history".
   - Seen: the screen lists three lines throughout, yet Rock is back in the published job, with a second "The job was corrected" in the history. The next bid would lock it in. If a bid has already come, the save is refused as locked, along with the ranges that were typed for other lines.

5. **Removing one line empties a closed bid form, and quotes its prices against the wrong line numbers.**
   - Input: a builder types the four prices and closes the tab. An officer removes Rock, and the builder opens the form again.
   - Right: Digging, Pipe and Manholes still have 10, 30 and 40, as they do if the tab stays open, or if lines are added or reordered. At the least, each quoted price says which work it was for.
   - Seen: every field is blank, above "These couldn't be put back: Price 1 10, Price 2 20, Price 3 30, Price 4 40". Line 2 is now Pipe, so a builder who copies them back gives it Rock's price. Nothing says which line went. On a job of 300 lines, the other 299 prices all have to be entered again.

6. **An invisible character lets a firm take another's name without being marked.**
   - Input: "شرکت آب" is an approved firm. Another joins under that name with U+200C after its second letter. Devanagari names take U+200C or U+200D in the same way.
   - Right: it's refused, or marked "Another account has this name". NOTES.md says that a name can't have characters that don't show, and that a namesake is marked.
   - Seen: it joins, and the People screen draws the two names alike, with no mark. Latin names with such characters are refused.

### For the owner to decide
I tried each of these. README.md or NOTES.md names all but the last, and each could hurt someone.
- **An officer can read a tender's secret ranges, and then bid on it.** I had one read that Rock may reach 400 m³. An admin made them a builder mid-tender, and their bid with a high price for Rock was accepted. They had been approved before, so no officer was asked.
- **An officer who bid on a tender can read its ranges in a colleague's copy,** though the tender itself refuses them.
- **An officer can shape a tender for one builder.** I published one that closed in three seconds, changed its quantity from 7 to 700, and had one firm bid. An officer can also disable a waiting firm, or delete an invited one, mid-tender, and no screen records who did.
- **A stolen or dishonest approved account can't be disabled** while any tender is taking bids, even by an admin.
- **"Аsh" with a Cyrillic А isn't marked** as having the name of "Ash".
- **On a job with one line, rivals can work out a unit price** from the total, despite rule 13.
- **An officer who lost the earlier tender sees "–" as its last awarded price,** just as if the town had never bought that work, while a colleague sees the price.
- **A pasted quantity with a decimal comma and three decimals is read as 1,000 times as much.** In a German browser, the row "Fels, 12,500, m³" was saved as 12500 m³, with no warning.

## 2027-01-09, at 2d6c9c8

I ran the built server with Chromium, and kept away from the cases above. In the forms I tried double clicks, dragging, awkward spreadsheet cells, 300 lines across a reload, one bid in two tabs and on two devices, and two officers editing at once. I also tried jumping between tenders in the browser's history, a phone's width, printing, deadlines at a change of the clocks, invitations, and a restart with a builder's address as ADMIN_EMAIL. With 25 bids a cent apart on 300 lines, no tab took 2 seconds, and last awarded prices took 30 ms after 150 awards. A builder's open page got no reply when a rival sealed. I found no wrong total or place, and no new way past the seal.

### Bugs, worst first
1. **A pasted description with a line break has its words run together, and can be saved that way.**
   - Input: in "Paste from a spreadsheet", paste a row whose first cell has "Pipe, class 3" on one line and "150 mm" on the next. A spreadsheet copies that as `"Pipe, class 3\n150 mm"\t3\tm`. Add " PVC" to the end of Work 1, and save.
   - Right: "Pipe, class 3 150 mm PVC". A description that's saved untouched does show its break as a space.
   - Seen: the field shows "Pipe, class 3150 mm", and the job is saved with "Pipe, class 3150 mm PVC", with no message. Builders would price another size of pipe, and the first bid would lock it in.

2. **Printing the Unit prices tab leaves out bids, and doesn't say so.**
   - Input: open a tender with four lines and eight complete bids, of which six have a flag. Print the Unit prices tab with the browser's defaults, on Letter paper.
   - Right: all eight bids are on the paper, or it says that some aren't. The screen has a scroll bar, but a printed comparison passes for a whole one.
   - Seen: one page, with the seventh bid cut through its figures, and no trace of the eighth. The heading still counts six flags, and five are shown.

3. **If a line becomes a lump sum while its range is being typed, no range on that form can be saved.**
   - Input: on "Change ranges" for a job with no bids, an officer types 900 to 1500 for Digging, and 5 to 40 for Rock. Another officer makes Rock a lump sum. The first presses Save, is told to check and try again, and does.
   - Right: Digging's range is saved, or the officer can clear Rock's. Everything on the screen is valid.
   - Seen: Rock shows "–" and has no fields, yet each press gets "Lines lowest: A lump sum has no range." A reload changes nothing. Discard ends it, and blanks every range that was typed.

4. **Turkish words that differ only in case don't match.**
   - Input: "Işık İnşaat" is an approved firm, and another joins as "IŞIK İNŞAAT". Also, award a job with the lines "Kazı" and "Digging", and then open one with "KAZI" and "DIGGING", in the same unit.
   - Right: the second firm is marked, and both lines have a last awarded price. NOTES.md says that both ignore case.
   - Seen: the firm isn't marked, and only "DIGGING" has a price. "STRASSENBAU" is marked as having the name of "Straßenbau".

5. **An inch mark in one pasted row splits another row in two.**
   - Input: paste the rows `6" pipe\t100\tm` and `"Supply and lay\n150 mm pipe"\t3\tm` together.
   - Right: two lines. The second row makes one line when it's pasted with rows that have no inch mark.
   - Seen: three lines, of which the last two are `"Supply and lay` with no quantity, and `150 mm pipe"` at 3 m. Saving is refused until the officer mends them.

### For the owner to decide
I tried each of these. README.md or NOTES.md names the first five.
- **The officer who wrote a job's ranges can bid on a colleague's copy of it.** One gave Rock a range of up to 400 m³. The admin canceled the tender, published a copy, and made that officer an approved builder. Their bid was accepted, with the same ranges in force.
- **A builder can lock a job and leave no bid.** One sealed a single price and withdrew it. The officer's correction was then refused, so the tender would have to be canceled and copied.
- **Whoever reads the server's mail can read a sealed bid.** I took a reset link from it, and read and replaced the builder's prices before the deadline. The log also gives the account's id at each seal and withdrawal.
- **No mail tells a bidder that a tender was extended or canceled.**
- **Unsent prices can still be read on the builder's device after the deadline,** which matters if it's shared.
- **"Make admin" takes one click, even for a firm that's still waiting.** It's in the same row as "Approve", which does ask first. The stranger whom I promoted then disabled the only other admin.
- **"Cancel" on the bid form erases every unsent price without asking.** A waiting firm can't press the button beside it, and the next screen still says that its prices "stay on this device unless you sign out".
- **If the server is down at a deadline, the bids open as it starts.** An extension is then refused, so a builder who couldn't reach it has lost the tender.
- **The time left comes from the device's clock.** With that an hour slow, the bid form said "in 1 hour" when 20 minutes were left.
- **A pasted column of prices with decimal commas is refused,** cell by cell, in a German browser that accepts "12,5" when it's typed. A cell of "1,250" in such a column is sealed as $1,250, though it's refused when typed.
- **"O’Brien & Co" isn't marked as having the name of "O'Brien & Co".** They differ only in the apostrophe.

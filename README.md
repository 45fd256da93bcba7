# Tender Opening

A town officer lists the lines of a building job, and builders seal a unit price for each. At the deadline the bids open by themselves. The app ranks the totals, flags prices that are far from the other bids, and shows for each line the price that the town last awarded, and the quantity at which another builder would become cheapest. Each line is measured, counted or a lump sum, and officers can give it a likely range that builders never see. From those it works out each bid's risk, which is the most that it could cost above another. The officer can then try other quantities, download the figures, and award the job. NOTES.md has the rules.

    ADMIN_EMAIL=you@example.com ADMIN_PASSWORD=a-long-password stet run --watch

Open http://127.0.0.1:8081 and sign in as that admin, who is an officer too. The server also starts with no settings, but then has nobody who can write a tender. Builders create their own accounts, with a code that `stet run` prints in place of mailing it. They can't seal a bid until an officer approves their firm on the People screen. Admins make officers there, and can demote or disable each other. `stet prove` and `stet test` check it, and need Node 22.15 or later and Chromium, and Python 3 with `--scripts`.

## What's proved
The server's proofs trust Stet's store to keep rows, and its sign-in to say who is calling. A proof says nothing of a call that panics. No proof covers the forms, so it's only tested that the prices, lines and ranges that get saved are the ones that were typed or pasted.

**Saved data,** for every change that the server can make (src/state.stet and src/rules.stet). Each of these is also checked as a change is saved. Data from an earlier release is only checked for its bids and ranges fitting their jobs.
- Bids aren't opened before the deadline. A deadline is never brought forward, or moved once it has come.
- A bid locks the job, with its kinds and quantities, for good, and has a price or a blank for each line.
- Every range includes its line's estimate and keeps to its kind, and a lump sum has none.
- No range changes once the deadline has come or the tender has been canceled. Only an officer with no bid on the tender changes one, and that counts as running it.
- Only its builder makes, changes or withdraws a bid, and only before the deadline.
- Only an approved builder seals a bid. Only an officer approves a firm, apart from one change that approves the builders in older data. That this change picks the right accounts is only tested.
- An approval is only removed along with its account's name, as when an unused invitation is deleted.
- Only an officer runs a tender, and no account both runs one and bids on it. One person can have two accounts.
- A tender only moves forward, its end is final, and its history only grows.
- Each correction of a published job, each new deadline and each new stage is written in the history. Every event there happened, at the time and under the officer's name that it gives. That a reason is the one that was typed is only tested.
- An award goes to a complete bid, and announces that builder's name and the total of their saved prices. It has a reason if any saved bid is cheaper.

**Accounts,** for every call that disables one or gives it a role (src/people.stet and src/main.stet). While any tender is taking bids, no approved builder is disabled or given another role. An invitation that a builder hasn't used can still be deleted. That the refusal is the same whether or not they've bid is only tested.

**Changing ranges,** for the call that "Change ranges" makes (src/drafting.stet). Whatever it's sent, no tender's job or history changes. That the form makes this call, and that each typed range goes to its own line, are only tested.

**The seal,** for the list of tenders, a tender's notice, a builder's own bid, the results, the unit prices, the last awarded prices, and sealing, withdrawing and awarding (src/secrecy.stet). No other export can look inside a bid.
- Until a tender is opened, no reply or refusal depends on another builder's prices, or on whose bids are in. Only an officer with no bid on it can learn how many there are.
- After that, all that a builder learns of another's bid is who made it, and its total or that it's incomplete.
- An officer or admin who has a bid on the tender learns no more than a builder. They're refused its unit prices, and never get a rival's as another tender's last awarded price.
- None of these replies depends on whether another firm has been approved.
- Sealing saves the prices that its reply lists, each against its own line, and leaves no copy in the app's tables. Withdrawing removes that bid, and changes nothing else there.
- This stops short of how long a reply takes, and of the lock that the first bid sets. That a builder can't see the lock or call for the unit prices, and that no other export tells whose bids are in, are only tested.

**The ranges' secrecy,** for all of those, and for reading, saving and copying a job with its ranges (src/secrecy.stet). No other export can look inside them.
- No reply or refusal to a builder, or to an officer with a bid on the tender, depends on its ranges. Nor does a copy that such an officer makes.
- That an open page is sent nothing when a range changes is only tested.

**What's sent:**
- A builder can open every published tender, and is never sent a draft in the list or as a notice. That the list leaves none out, and that a notice gives the saved job, deadline and history, are only tested.
- The results list every saved bid once, cheapest first, with the total of its saved prices. Its place is one more than the number of cheaper bids. An incomplete bid comes last, with no total and no place. Only officers with no bid on that tender get the addresses there.
- The unit prices that an officer gets are every saved bid's, as they were sealed.
- A last awarded price is what the winner sealed for a matching line, and comes with that tender's title and the time of its award. Of the other tenders' awards before this one's deadline, it's from the latest that has a match. Ties go to the newer tender, and then to its earlier line. It's given whenever there's such a line, except to an officer who bid against that winner. Only officers with no bid on this tender can call for them.
- Saving a job, or just its ranges, stores the ranges that its reply lists, each against its own line. An officer is sent those ranges for the figures, or for a line that has none, 25% either side, marked as assumed. That the forms and a copy start from the saved ranges is only tested.

**The figures,** for every input, with real quantities of up to 20,000,000. That lets every line double. Nothing is said of a larger quantity, or of one that a line's kind doesn't allow. The page's code that feeds these and draws their answers is only tested.
- A line's amount is right to the nearest cent, and a total is the sum of the amounts.
- A ranking has every complete bid and no other, cheapest first, with the right totals and places.
- A price is flagged exactly when it's beyond the tolerance from most of the other ranked bids' prices for its line. It's shown beside a middle one of those, and is beyond the tolerance from that too.
- A counted line only tips at a whole number, and a lump sum has no tipping point. At a tipping point, the builder who is named is cheapest and beats the first-ranked bid. No bid beats that one at any nearer quantity on that side, or at any quantity there if no point is given.
- A warning is a tipping point inside its line's range. The chart starts on the line whose warning takes the smallest change, as a share of its estimate, or the earlier line in a tie. With no warning, it starts on the line that tips with the smallest change, if any line tips.
- A bid's worst case keeps every line to its kind, and within its range or the chosen percentage. No other such quantities leave the bid worse off against any rival. If rivals tie, it names the one who is ranked first.
- With two or more ranked bids, each has a risk of $0.00 or more. No quantities in the ranges make it cost more above another than that, and some reach any risk above $0.00. Just those with the smallest risk are safest.
- The lines that are picked for the summary are those that add most to the worst case, up to three, with the right amounts. A tie goes to the earlier line.

## What's only tested
- **That valid requests are accepted.** A server that refused everything would keep most of the rules above. src/model.tests plays generated tenders against a plain model, and compares what's accepted, the history, the ranges and the results. src/accounts_model.tests does the same for approving, disabling and roles.
- **Which quantities each kind allows,** since the code and the claims share that one definition.
- **Which lines match,** for the same reason. src/awards.tests compares the search for a last awarded price with a plain one.
- **Everything on the screens,** including the chart, the summary's wording, every percentage, pasting and the download, and that a last awarded price changes no other figure there.
- **That an open form follows a correction.** src/open_forms.tests plays generated typing, pasting and corrections against the forms for a bid and for ranges, and checks that what shows is what's saved.
- **How pasted commas and line breaks are read.** src/pasted.tests tries generated numbers in six languages, and each kind of break.
- **That a printout has every bid.** src/printing.tests compares it with the screen, in Chromium, at the widths of Letter and A4. It doesn't split the page into sheets, so that each sheet repeats the builders' names was only checked by hand.
- **The rest of the server:** joining, names, who counts as waiting, starting on older data, the daily limit on saves, who may call each export, that the bids do open on time, and what happens in a race, a crash or a lost reply.

That only an officer sets someone else's name is checked on every change, and isn't proved.

## Known limits
**Typing and pasting**
- Unsealed prices are kept only on the builder's device, where they can still be read after the deadline. They're erased when the builder signs out, when a sign-in expires or the password is changed elsewhere, and by Cancel, which doesn't ask.
- Removing a priced line empties a closed bid form, and lists its prices by their old line numbers.
- A range that's typed for a line that a colleague has just added brings a needless question, "Keep mine".
- An inch mark in one pasted row splits another row's two-line cell.
- The app knows the browser's language, and not the spreadsheet's. So an English browser always reads a pasted "12,500" as 12500, and a German one refuses "1.250,50".

**Accounts**
- The app only knows that a firm can read mail at its address. An approval is never taken back, so an officer has to check the firm first.
- Names that differ by a joiner (U+200C), Turkish case, an apostrophe or a look-alike letter aren't marked as the same. Lines that differ in those ways don't share a last awarded price.
- "Make admin" takes one click, even for a waiting firm.
- A stolen or dishonest builder's account can't be disabled while any tender is taking bids. Its owner can reset the password.
- No mail is sent about waiting firms or about tenders, even when one is extended or canceled. A firm that's still waiting at a deadline misses that tender.

**Deadlines and fairness**
- If the server is down at a deadline, the bids open as it starts, and it's then too late to extend.
- The time left comes from the device's clock.
- An officer can favor a builder by setting a deadline that's seconds away, or by correcting the job just before it. They can also disable a waiting firm or delete its invitation, which only the server's log records, or leave it waiting, which nothing records.
- A builder can lock a job by sealing one price and withdrawing it. To change the job, an officer then cancels the tender and copies it to a new draft.

**Secrets**
- On a job with one line, a total gives its unit price away.
- An officer who has only read a tender's ranges can be made a builder and bid on it. A colleague's copy of a tender has the same ranges, so an officer who bid on the original can read them there, and the one who wrote them can be made a builder and bid on the copy.
- Bids and ranges aren't encrypted. Whoever can read the server's disk or backups, or set its clock, can get at them early. So can whoever reads the mail that it sends, by resetting a builder's password, and its log shows who has bid. None of those people should be an officer.
- Prices that were withdrawn or replaced stay on the disk for up to two days, and in any backup.

Stet's pages are experimental, and `stet doc KNOWN.pages` lists their known bugs.

## The code
- share/ has the arithmetic, which the server and the page both use. Start with money.stet, ranking.stet, tipping.stet and risk.stet.
- src/ is the server. state.stet is what's saved, tender.stet is a tender's steps, awards.stet finds the last awarded prices, access.stet says who may see and do what, and secrecy.stet proves the seal and the ranges' secrecy.
- site/ is the page, which starts in site/src/app.stet.

The page uses Stet's look, data_table, sortable, dialog, toasts, tabs and tooltips. It leaves out data_table's grid, since prices, lines and ranges are saved together as one form, with a draft that outlasts a reload, where the grid reports each edit by itself. Stet has no part for charts, so that one is drawn by hand.

## Putting it online
The first start on data from before firms were approved counts every builder there as approved, so look over the People screen beforehand. Going back to that release then takes a backup. So does going back to one from before lines had kinds and ranges.

For a hosting service, run `stet release --verify --target x86_64-linux-gnu` and then `stet deploy docker`, which adds a Dockerfile and out/backup. Ship everything in out/, and give it these settings. `stet doc DEPLOY BACKUPS` has the rest.
- HOST=0.0.0.0 serves other machines, and PORT is 8080 by default. HOSTS lists the names that people call it by, separated by commas, such as notes.example.com or a router's nas.lan or nas.fritz.box. The server refuses any other, apart from an address or a local name such as localhost.
- STET_BEHIND_PROXY=https says that a proxy in front of it handles TLS. With no proxy, as on a local network, set it to `none`. Passwords and cookies then travel unencrypted.
- DATA is the folder that it saves in, which has to be on a disk that lasts. After the first start, set DATA_THERE=1, so that it won't start empty if that disk is missing. Back it up with `out/backup --from FOLDER --to NEW_FOLDER`, and never with cp.
- ADMIN_EMAIL and ADMIN_PASSWORD add an admin. Use an address that's yours, since its mail can reset the password. If no admin can sign in, a new address adds another.
- SMTP is the mail relay's HOST:PORT, and SMTP_LOGIN is user:password@HOST if it needs a login. MAIL_FROM is the sender's address, and SITE_URL is where a mail's links lead.

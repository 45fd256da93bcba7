# Tender Opening

This web app helps a town to choose a builder. An officer lists the lines of a job with their estimated quantities, and each builder seals a unit price for every line. At the deadline the bids open by themselves. A builder can look cheap by bidding low overall and high on a line that they expect to grow, so the app shows whether the cheapest bid stays cheapest when the real quantities differ.

## Run a first tender
This takes about ten minutes. You play the officer and both builders, so press "Sign out" whenever you change parts. Start the server from this folder:

    ADMIN_EMAIL=olga@example.com ADMIN_PASSWORD=a-long-password stet run

That adds Olga as an admin, who is an officer that can also give out roles. Open http://127.0.0.1:8080.

1. **The builders join.** Press "Create an account", enter ash@example.com, the name Ash and a password, and press "Join". The server prints a code in place of mailing it, so enter that and press "Join" again. Do the same for Birch, as birch@example.com.
2. **The officer approves them.** Sign in as Olga, open "People", and approve both firms. A firm can't seal a bid until then.
3. **She writes the job.** Under "Tenders", press "New tender" and start a draft called Ditch. Add the two lines below, and save. Rock gets a likely range, which builders never see. A line with none is assumed to vary by 25% either side.
4. **She asks for bids.** Press "Publish", and choose a deadline five minutes away.
5. **The builders bid.** Sign in as each of them, open Ditch, press "Price this job", enter their prices, and press "Seal my bid". They can change or withdraw a bid until the deadline.

| Work | Quantity | Unit | Lowest likely | Highest likely | Ash's price | Birch's price |
|-|-|-|-|-|-|-|
| Digging | 1000 | m³ | | | 10 | 13 |
| Rock | 10 | m³ | 5 | 40 | 300 | 100 |

6. **The bids open.** Sign in as Olga, open Ditch, and wait for the deadline. Ash's total is $13,000.00 and Birch's is $14,000.00, but the summary says "Ash is cheapest, but could cost $5,750.00 more than Birch".
7. **She finds out why.** "Tipping points" shows that Birch is cheapest if Rock rises to 15.01 m³, which is well inside its range.
8. **She awards the job.** Press "Award the job", choose Birch, give a reason for passing over the cheapest bid, and press "Make the final award". Everyone now sees "Awarded to Birch for $14,000.00".

The officer's screens use four terms.
- A line's **tipping point** is the nearest quantity, above or below its estimate, at which another bid beats the cheapest while the other lines stay as estimated.
- A bid's **risk** is the most that it could cost above another, with every line anywhere in its range.
- A price gets a **flag** if it's more than 25% above, or below, most of the other complete bids' prices for its line.
- A line's **last awarded price** is what the winner bid for the same work on the most recently awarded tender that had it.

She can also try other quantities under "What if", and print or download the unit prices. NOTES.md has the rest of the rules.

## What's proved
`stet prove` proves these for every input. It trusts Stet's store to keep the data and its sign-in to say who is calling, and it says nothing of a call that panics.

**The record.** Every change that the server can save keeps these rules (src/state.stet).
- Bids aren't opened before the deadline, and a deadline is never brought forward, or moved once it has come.
- Only an approved builder seals a bid. Only they change or withdraw it, and only before the deadline. The first bid locks the job for good.
- Only an officer approves a firm, apart from once on older data, and an approval is only removed along with the account's name.
- Only an officer runs a tender, and no account both runs one and bids on it, though one person can have two accounts.
- Every range includes its line's estimate and suits its kind. Only an officer with no bid changes one, and never after the deadline or a cancellation.
- A tender only moves forward. Its history only grows, and has just its corrections, deadlines and stages, each with the true time and officer.
- An award goes to a complete bid, gives that builder's name and total, and has a reason if another bid was cheaper.

It's also proved that no approved builder is disabled or given another role while a tender is taking bids, and that the call which saves only ranges changes no job or history.

**The secrets.** These cover the replies and refusals of every call that can read a bid or a range (src/secrecy.stet). They don't cover how long a reply takes, the lock that a first bid sets, or the known limits below.
- Until the opening, no such reply depends on another builder's prices or on whose bids are in. Only an officer with no bid on the tender is told how many there are.
- After it, a builder learns only who made each other bid, and its total or that it's incomplete.
- No reply to a builder depends on a tender's ranges, or on whether another firm has been approved.
- An officer with a bid on a tender is told no more about its bids or ranges than a builder is.

**What's saved and sent.** Sealing saves the prices that its reply lists, each against its own line, and leaves no copy in the app's other tables. Withdrawing removes them. Ranges are saved against their own lines too. A builder can open every published tender, and no draft. The results have every saved bid with its right total and place. An officer is sent the unit prices as they were sealed, the saved or assumed ranges, and the right last awarded prices.

**The figures.** These hold for real quantities of up to 20,000,000 that suit their lines' kinds (share/ and site/src/margins.stet).
- A line's amount is right to the nearest cent, and a total is the sum of the amounts.
- A ranking has every complete bid and no other, cheapest first.
- Flags, tipping points and risks are just as they're defined above, and none is missed.
- No quantities in the ranges are worse for a bid than its worst case, and the lines that are picked for the summary add most to it.
- If any tipping point is inside its range, the line that's picked for the chart is the one where that takes the smallest change.

## What's only tested
`stet test` runs the tests. They need Node 22.15 or later and Chromium, and Python 3 if you add `--scripts`.
- **That valid requests are accepted.** A server that refused everything would keep most of the rules above, so src/model.tests and src/accounts_model.tests compare it with plain models.
- **The page.** That covers passing the right data to the proved figures, drawing their answers, every percentage, and the download. It's also only tested that a form saves what was typed or pasted, even when the job is corrected under it, and that a printout has every bid. That each printed sheet repeats the builders' names was only checked by hand, in Chromium.
- **Two definitions that the proofs share with the code.** They are which quantities each kind of line allows, and which lines match for a last awarded price.
- **That secrets don't leak in other ways.** A builder can't see the lock that a first bid sets, and their open page is sent nothing when a rival bids or a range changes. No other call tells whose bids are in, and nor does a refusal to disable a builder.
- **The rest of the server.** That covers joining, names, who may make each call, the list and notices of tenders, copying, opening on time, the daily limit on saves, starting on older data, and races, crashes and lost replies.

That only an officer sets someone else's name is checked on every change, and isn't proved. Data from an earlier release is only checked for its bids and ranges fitting their jobs.

## Known limits
**Typing and pasting**
- Unsealed prices are kept only on the builder's device, where they can still be read after the deadline. They're erased when the builder signs out, when a sign-in expires or the password is changed elsewhere, and by Cancel, which doesn't ask.
- Removing a priced line empties a closed bid form, and lists its prices by their old line numbers.
- A range that's typed for a line that a colleague has just added brings a needless question, "Keep mine".
- An inch mark in one pasted row splits another row's two-line cell.
- The app knows the browser's language, and not the spreadsheet's. So an English browser always reads a pasted "12,500" as 12500, and a German one refuses "1.250,50".

**Accounts**
- The app only knows that a firm can read mail at its address. An approval is never taken back, so an officer has to check the firm first.
- Names that differ by a joiner (U+200C), Turkish case, an apostrophe or a look-alike letter aren't marked as the same. Lines that differ in those ways don't share a last awarded price.
- "Make admin" takes one click, even for a waiting firm.
- A stolen or dishonest builder's account can't be disabled while any tender is taking bids. Its owner can reset the password.
- No mail is sent about waiting firms or about tenders, even when one is extended or canceled. A firm that's still waiting at a deadline misses that tender.

**Deadlines and fairness**
- If the server is down at a deadline, the bids open as it starts, and it's then too late to extend.
- The time left comes from the device's clock.
- An officer can favor a builder by setting a deadline that's seconds away, or by correcting the job just before it. They can also disable a waiting firm or delete its invitation, which only the server's log records, or leave it waiting, which nothing records.
- A builder can lock a job by sealing one price and withdrawing it. To change the job, an officer then cancels the tender and copies it to a new draft.

**Secrets**
- On a job with one line, a total gives its unit price away.
- An officer who has only read a tender's ranges can be made a builder and bid on it. A colleague's copy of a tender has the same ranges, so an officer who bid on the original can read them there, and the one who wrote them can be made a builder and bid on the copy.
- Bids and ranges aren't encrypted. Whoever can read the server's disk or backups, or set its clock, can get at them early. So can whoever reads the mail that it sends, by resetting a builder's password, and its log shows who has bid. None of those people should be an officer.
- Prices that were withdrawn or replaced stay on the disk for up to two days, and in any backup.

Stet's pages are experimental, and `stet doc KNOWN.pages` lists their known bugs.

## The code
- share/ has the arithmetic, which the server and the page both use. Start with money.stet, ranking.stet, tipping.stet and risk.stet.
- src/ is the server. state.stet is what's saved, tender.stet is a tender's steps, and access.stet says who may see and do what. Most of the tests are there too.
- site/ is the page, which starts in site/src/app.stet. comparison.stet gathers the figures that an officer's tabs show.

The page uses Stet's look, data_table, sortable, dialog, toasts, tabs and tooltips. It leaves out data_table's grid, which reports each edit by itself, since a form's lines are saved together. Stet has no part for charts, so the chart is drawn by hand.

## Putting it online
Run `stet release --verify --target x86_64-linux-gnu` and then `stet deploy docker`, which adds a Dockerfile and out/backup. Ship everything in out/, and give it these settings. `stet doc DEPLOY BACKUPS` has the rest.
- HOST=0.0.0.0 serves other machines, and PORT is 8080 by default. HOSTS lists the names that builders reach it by, separated by commas, such as tenders.example.org. The server refuses any other, apart from an address or a local name such as localhost.
- STET_BEHIND_PROXY=https says that a proxy in front of it handles TLS. `none` says that there's no proxy, but passwords and sealed prices then travel unencrypted, so only use it for a trial inside the town hall.
- DATA is the folder that it saves in, which has to be on a disk that lasts. After the first start, set DATA_THERE=1, so that it won't start empty if that disk is missing. Back it up with `out/backup --from FOLDER --to NEW_FOLDER`, and never with cp.
- ADMIN_EMAIL and ADMIN_PASSWORD add an admin, such as the town clerk. Use that person's own address, since its mail can reset the password. Admins make officers on the People screen, and can demote or disable each other. If no admin can sign in, a new address adds another.
- SMTP is the mail relay's HOST:PORT, and SMTP_LOGIN is user:password@HOST if it needs a login. MAIL_FROM is the sender, such as tenders@example.org, and SITE_URL is where a mail's links lead, such as https://tenders.example.org. No builder can join without mail.

The first start on data from before firms were approved counts every builder there as approved, even a disabled one, so look over the People screen beforehand. Going back to that release then takes a backup, and so does going back to one from before lines had kinds and ranges.

# Firewood Work Partners

This is a web app for a town forest in which residents cut their own firewood, and nobody may work alone. The forester lists plots of felled trees, and the tools and training that each takes. Residents list what they have, and are shown the neighbors who would supply the rest. Two of them agree on a day and on their shares of the wood, and the forester approves their outing. Afterward they report what each took, and the forester bills them from the wood book.

## Try it
Start the server from this folder. It saves its data in data/, and prints each mail in the terminal instead of sending it.

    ADMIN_EMAIL=forester@example.com ADMIN_PASSWORD=a-password stet run

Open http://127.0.0.1:8080. You'll play three people, so sign out after each step, with the button at the top right. Each person signs in with their address and `a-password`.

1. Sign in as `forester@example.com`. Under **Plots**, choose **List a plot**. Call it `Buchenhang`, give it `20` Ster at `32.50`, and pick a last day that's still to come. Tick **Chainsaw**, **Trailer** and **Chainsaw training**, and choose **List it**. A Ster is a cubic meter of stacked logs.
2. Choose **Create an account**, and join as `Anna` with `anna@example.com`. The code that you're asked for is in the terminal. Under **My kit**, tick **Trailer** and choose **Save**.
3. Join as `Beni` with `beni@example.com`, and save a kit with a **Chainsaw**. Choose **Add** beside Chainsaw training, type `Kelheim, 2025`, and choose **Send to the forester**.
4. Sign in as the forester. On the desk, which is the first screen, **Admit** Anna and Beni, and then **Verify** Beni's training.
5. Sign in as Anna, and open **Buchenhang**, where Beni is suggested. Choose **Propose a day**, pick today, enter shares of `4` for her and `3` for him, and choose **Propose**.
6. Sign in as Beni, open the outing on his first screen, and choose **Accept**.
7. Sign in as the forester, open the outing on the desk, and choose **Approve**.
8. Sign in as Anna, and open the outing. Enter `4` Ster for her and `3` for Beni, and choose **Both are back**. Then open **Book**, which has this line under today's date:

| Plot | Ster | Price | Amount |
|-|-|-|-|
| Buchenhang | 4 | €32.50 | €130.00 |

The forester's book has Beni's line too, and comes to €227.50.

## Limits
- **Only the forester's check keeps one person from having two accounts,** and so from being approved to work alone. The desk shows each joiner's address, and marks a name that another account has. It doesn't catch a look-alike letter from another alphabet, and the app can't tell who is behind an address or a name.
- **The last change to an account counts.** Of two foresters' changes to one account's role, or to whether it's disabled, the last to reach the server counts, even if it was chosen first.
- **Disabling a forester doesn't end their invitations.** Those stay good for their week, unless they're withdrawn under People.
- **A click is only stopped for one second.** Verify, Admit, Accept and Approve decide nothing within a second of someone else's change bringing or moving them. A later click counts, whether or not the change was noticed.
- **The relay may deliver mail in another order** than it was given. The outing's screen is what counts.

## What's proved and what's tested
**These are proved for every change that the server can make,** and are checked again as it runs. `State.rules` in src/state.stet has the full list.
- An outing is only planned for two different residents who are both admitted. One proposes, only the other can agree, and only a forester who isn't on it approves it, just as it was agreed.
- Only a forester admits someone, changes a plot or verifies training, and nobody verifies their own. Nobody changes another's tools or phone number.
- An outing only goes ahead if its plot is open, its day hasn't passed, and the pair has every required tool and verified course. No change leaves a coming outing standing once that stops being so.
- Nobody is booked twice on one day, and a plot is booked by one pair a day. Nothing is agreed or approved that leaves a plot holding more wood than it has left.
- Only a reopening brings an outing back, only if that plot's latest closing cancelled it, and only as it stood then.
- An approved day that has come needs a report, even if its outing is cancelled or moved. It's never reported twice or early, and only a forester who wasn't on it corrects the report.
- Nobody rewrites an outing's history, makes an eleventh unanswered proposal, or sends more than 40 proposals or 300 messages a day.

**These are proved about single answers and requests.**
- A search lists just the admitted neighbors who can be suggested and who cover the plot with the asker. The pairs that tie up the fewest unneeded tools come first. The order of ties is only tested.
- A plot's left and free wood agree with its saved outings and reports, and nobody proposes more than is free.
- The totals in the forester's book count each report's latest figures once, at that day's price. A resident's book has only their own lines. That it has all of them, and the name, day and plot on each line, are only tested.
- The outings that are sent to a forester or a pair include every day of theirs that needs a report. Drawing and counting those days is only tested.
- A closing or a reopening that's sent with an old count of the plot's closings and reopenings changes nothing. That the page sends the count that the forester saw is only tested.
- Disabling someone, or making them a forester, shuts them out of outings. The automatic cancelling never touches an outing that's past, or that can still go ahead.
- No query gives a resident a phone number, a certificate or an outing that they may not see. A message only opens for its pair and the foresters. A neighbor's kit can only affect a search, the list of plots, the calendar, the screen of a coming outing and the list of one's own certificates. This covers the queries that src/privacy.stet lists, which today are all that a resident can call. How much those five show, hiding email addresses, and what a mail or a mutation's reply gives away are only tested.

**The proofs mostly say what can't happen.** They're about what's saved and sent, and not what was typed or shown. They don't look at rows that an earlier build saved, and they take Stet's store and accounts on trust.

**Everything else is only tested,** by examples and against a plain model in src/model.tests. That includes whether a proper request succeeds, the screens, the mail and its order, the mark on a name, today's date in Bavaria, and the opening of older data. It also includes that every outing that can come back does, and that nobody accepts, approves or verifies something that has changed since they saw it.

These two commands check all of it. The tests take Node 22.15 or later, Chromium and Python 3.

    stet prove --thorough
    stet test --thorough --scripts

## Finding your way in the code
NOTES.md has the rules, and AGENTS.md says what to keep in mind when you change something. The server is in src/, and the page is in site/src/. Start at src/matching.stet, which suggests pairs, and src/planning.stet, which has an outing's steps. src/state.stet has the data and names its rules, the files in src/rules/ define them, and src/access.stet says who may see and do what. Add `--watch` to `stet run` to have it follow your edits, at http://127.0.0.1:8081.

The page uses the starter's look, and Stet's data_table, dialog, toasts, menus, relative_time, avatar and icons. It leaves out these parts:
- Tools and courses are checkboxes and not a MultiSelect, since there are few enough to show at once.
- There are no tabs or tooltips, since each list has its own screen, and a phone can't hover.
- The book has a table for each resident, since one grouped table would merge two who have the same name.
- What a reopening brought back is in a dialog and not a toast, since it's a list with reasons to read.
- Stet only drops a click on a moved control under the pointer, and for 0.7 seconds, so site/src/decision_buttons.stet has the one-second rule.
- The calendar and four tools' icons are drawn by hand, since there's no part for them.

## Putting it online
Stet's pages are experimental, and `stet doc KNOWN.pages` lists their known bugs.

For a hosting service, run `stet release --verify --target x86_64-linux-gnu` and then `stet deploy docker`, which adds a Dockerfile and out/backup. Ship everything in out/, and give it these settings. `stet doc DEPLOY BACKUPS` has the rest.
- HOST=0.0.0.0 serves other machines, and PORT is 8080 by default. HOSTS lists the names that people call it by, separated by commas. The server refuses any other, apart from an address or a local name such as localhost.
- STET_BEHIND_PROXY=https says that a proxy in front of it handles TLS. With no proxy, as on a local network, set it to `none`. Passwords and cookies then travel unencrypted.
- DATA is the folder that it saves in, which has to be on a disk that lasts. After the first start, set DATA_THERE=1, so that it won't start empty if that disk is missing. Back it up with `out/backup --from FOLDER --to NEW_FOLDER`, and never with cp.
- ADMIN_EMAIL and ADMIN_PASSWORD add the first forester, who can make others. Any forester can demote or disable the rest. Use an address that's yours, since its mail can reset the password. If no forester can sign in, a new address adds another.
- SMTP is the mail relay's HOST:PORT, and SMTP_LOGIN is user:password@HOST if it needs a login. MAIL_FROM is the sender's address, and SITE_URL is where a mail's links lead.

## Updating an older installation
Back up the data first. A new build opens older data and sends the mail that's queued in it, but an earlier build may refuse what a later one has saved or queued. Then go through whichever of these apply.
- **If it had no admission,** all of its accounts count as admitted. Look through People once for anyone who has two.
- **If it had no prices,** its plots cost €0.00. Give each its price straight away, since a proposal keeps the price that it was made at. Its outings go on at €0.00, with no shares and holding no wood, unless they start over.
- **If its reports had one figure for the pair,** those come off their plots, but are under "Not divided" in the forester's book and in no resident's. Correct each to say who took what.
- **If it was in use before January 8, 2027,** a resident who saved a wholly empty kit has to save it again to be suggested. A forester who was invited again as a resident is shut out until you disable their account and enable it again.
- **If its reopenings brought nothing back,** neither does reopening a plot that it closed. Those pairs have to propose their days again.
- **If it kept no cancelled or moved day on the desk,** the days that it dropped need no report. Someone who already had over ten unanswered proposals keeps them until they're answered or expire.

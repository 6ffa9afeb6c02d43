# Firewood Work Partners

A town forest's partner finder. The forester lists plots of felled trees and what each takes, admits residents, and verifies their training. Residents list their tools, see who would supply everything they lack, and agree on a day and their shares of the wood. The forester approves the outing, sees who is out today and who hasn't reported back, corrects reports, and bills from the wood book. Closing a plot cancels its outings, and reopening it brings back those that can still go ahead. NOTES.md has the rules.

**Only the forester's check keeps one person from having two accounts,** and so from being approved to work alone. The desk shows each joiner's address and marks a name that another account has, ignoring case, spaces and characters that don't show. A look-alike letter from another alphabet isn't caught, and the app can't tell who is behind an address or a name. Accounts from before admission was introduced count as admitted, so look through the list of people once.

**Plots from before prices were introduced cost €0.00.** Give each its price straight after the update, since a proposal keeps the price that it was made at.

**The order of mail is out of our hands once the relay has a mail.** The relay is never given how an outing used to stand after how it stands now, but it may deliver them in another order. The outing's screen is what counts.

**A click is only stopped for one second.** Verify, Admit, Accept and Approve decide nothing within a second of someone else's change bringing or moving them. A later click counts, whether or not the change was noticed.

**The last change to an account counts.** Of two foresters' changes to one account's role, or to whether it's disabled, the last to reach the server counts, even if it was chosen first.

    ADMIN_EMAIL=you@example.com ADMIN_PASSWORD=… stet run --watch

Open http://127.0.0.1:8081, sign in with those as the forester, and list a plot. Residents create their own accounts, which you admit at the desk, and `stet run` prints the mail that they'd be sent. The server starts without those settings too, but then has no forester. It takes Node 22.15 or later to watch or test, Chromium for the tests in which a button moves, and Python 3 for test/upgrade.py.

    stet prove --thorough
    stet test --thorough --scripts

Start reading at src/matching.stet, which suggests pairs. src/state.stet has the data and names its rules, src/rules/ defines them, and src/access.stet says who may see and do what. src/stock.stet works out a plot's free wood, src/book.stet the bills, and src/closings.stet what a reopening brings back. The page is in site/src/.

## What's proved and what's tested
**Proved for every change that the server can make** (src/state.stet), and checked again as it runs. An outing that comes back keeps the proposal, agreement and approval that it had, and doesn't count as making new ones:
- Someone who joins under a name of their own choosing has to wait. Only a forester admits them, and that isn't taken back. Until then they aren't put on an outing, and have no training verified.
- Only a forester changes a name, apart from one's own while waiting.
- An outing is two different accounts, and starts as a proposal. Whenever it's proposed, agreed or approved, each has a resident's account that isn't disabled.
- One proposes, and only the other can agree. Agreeing doesn't change the plot, day, shares or price.
- Every proposal gives each of its two a share, not both 0, and has the plot's price at that moment. Only another proposal changes an outing's shares or price.
- Only a forester approves an outing, only as it was agreed, and never their own.
- Each closing and reopening raises its plot's count of them, and nothing else changes that count.
- Only its plot's reopening brings an outing back, only if that plot's latest closing cancelled it, and only for a day after today. So one that someone called off never comes back. It has the status, pair, day, shares and price that it had then.
- An outing is only proposed, agreed, approved or brought back if the plot is open, the day hasn't passed, and the pair has every required tool and verified course.
- Nothing is agreed or approved, or comes back as either, that leaves its plot holding more wood than it has left.
- No change leaves a coming outing standing once the pair stops covering the plot, the plot closes or ends before its day, or one of the two is shut out.
- Once an approved day has come, it needs a report even if its outing is cancelled or moved, and it keeps its shares and price. No other day needs one.
- No approval is reported twice, or before its day. Only its pair or a forester reports it, and only a report records wood. A report or a correction has one figure for each of the two, and none for anyone else.
- Only a forester who wasn't on the outing changes a report. That leaves its day, its price and the outing's status alone.
- Nobody is booked twice on one day, and a plot is booked by one pair a day. A day that was cancelled or moved books nothing, even if its pair had already set out.
- No proposal is someone's eleventh unanswered one, or a pair's second open outing on one day. That includes a suggestion of another day or other shares, and a proposal that comes back. But an agreement or an approval may come back beside the pair's proposal for that day.
- Nobody sends proposals more than 40 times a day, or messages more than 300 times. A history that has 300 entries only grows when its outing is agreed, approved, reported, corrected, ended or brought back.
- Only a forester verifies training or takes that back, and never their own.
- A new resident isn't suggested until they've changed something themselves, or had training verified. That the change has to be saving their kit is only tested.
- Only a forester changes a plot, and nobody changes another's tools, details or phone number. Only its owner or a forester changes a certificate.
- Only its pair or a forester changes an outing or adds to its history. Nobody rewrites that history, or changes an outing that has ended, apart from its reports and its coming back.

**Proved about shutting people out:** after a role is changed, an account is disabled or enabled, or an invitation is withdrawn, that person is shut out if they have no enabled resident's account, and otherwise isn't. The compiler checks that no other code does those things. The automatic cancelling never touches an outing that's past, or that can still go ahead.

**Proved about reopening** (src/closings.stet): it cancels nothing, and changes no outing on another plot. It makes a list of outings, in which each that's marked as back is back, and each of the rest is still cancelled. Every call checks that the plot is left with no coming outing that can't go ahead.

Only tests cover that every outing that can come back does, and who gets the wood if it's short. The same goes for what the forester is told: that the list is complete, gives the right reasons, and reaches the screen unchanged. The line in the history is only tested too, as is that closing or reopening twice changes nothing.

**Proved about a late closing or reopening** (src/plots.stet): if the count that it's sent with isn't the plot's, it's refused, or else changes no table and adds to no history, which is what queues an outing's mail. If it isn't refused, the plot ends up as was asked. That the page sends the count that the forester had seen is only tested, as is refusing nothing else.

**Proved about the desk** (src/outings.stet): the list of outings that's sent to a forester, or to one of a pair, has every day of theirs that needs a report, and asks for no other report. Drawing and counting those days, and telling "out today" from "not reported back", are only tested. A report saves the Ster that it was given. An admission at the desk only succeeds under the name that was shown. Who is on its waiting list, and which names are marked, is only tested.

**Proved about the wood** (src/stock.stet, src/reports.stet and src/book.stet):
- What's sent as left of a plot is its amount less the latest figures of each of its reports, counted once. What's free is that less the shares of its unexpired agreements and unreported approvals. Neither is below 0.
- Nobody proposes or suggests more than is free, counting what their own outing holds as free. The figure that's sent to the dialog for shares is that same limit, and never counts another pair's outing as the caller's. A proposal that comes back may be for more, and then can't be accepted.
- A correction replaces the very report that was shown, with the figures that it was given.
- In the forester's book, the grand totals and each resident's count the latest figures of every report between the two days once, at the price that's saved for that day. Nobody is listed twice, and nobody who took wood is missing.
- A resident's book lists only their own lines.

Only tests cover the rest: that a resident's own book has all of their lines and the right totals, the name on each bill, the day and plot on each line, the book's order and its leaving out 0 Ster, the desk's list of short plots, the figure in a refusal, refusing a price that has changed since it was shown, needing another day once an approved one has come, and recording a correction in the history.

**Proved for the list that a search returns** (src/partners.stet): it has just the neighbors who are admitted and looking, aren't new or shut out, and cover the plot with the asker, by their saved tools and verified training. The pairs that tie up the fewest unneeded tools come first. An admitted resident always gets a list for an open plot, and someone who is waiting never does. Settling ties, listing nobody twice, the count on the list of plots and drawing the list are only tested.

**Proved about private data** (src/privacy.stet and src/access.stet), for the queries that privacy.stet lists, which today are all that a resident can call:
- No answer or refusal depends on a phone number, unless the caller is its owner, a forester, or their partner on an outing that's agreed, approved or done, or that has a day still to be reported.
- For a resident, none depends on a certificate or its refusals, apart from the list of their own, and that has only theirs.
- For a resident, none depends on a message, apart from the screen of an outing of theirs. A message opens only for its pair and the foresters. That this screen shows only that outing's messages is only tested.
- For a resident, none depends on a neighbor's tools, training, usual days or introduction, apart from a search, the list of plots, the calendar, the screen of a coming outing and the list of their own certificates. The calendar only answers about someone who can be suggested, or with whom the caller has an outing that hasn't ended, though it may have expired.
- A resident can list and open only their own outings.
- For someone who is waiting, none depends on a neighbor's name or kit, leaving aside their own outings, book and certificates and the list of plots. That list counts no partners for them.

What a mutation's reply or a mail gives away is only tested, as is hiding email addresses, and that those five queries give away no more of a kit than NOTES.md says. A new query has to be added to privacy.stet by hand, though src/access.tests finds it by itself.

**Where the proofs stop:**
- They mostly say what can't happen. That a proper request succeeds is only tested, by examples and against a plain model in src/model.tests.
- They're about what's saved, and not what was typed or shown. It's only tested that a proposal gives each share to the person that it was typed for, and that nobody accepts or approves an outing, or verifies a certificate, that has changed since they saw it.
- They're about this build's changes. They don't look at rows that an earlier build saved, so someone who already had eleven proposals keeps them until they're answered or expire.
- They take Stet's store and accounts on trust, including who the caller is. They can't tell if two accounts are one person. Working out today's date in Bavaria is only tested.

**Only tested:** the screens and their searches, and who is mailed what and in which order, including old screens, late clicks, people acting at once, lost replies and restarts. So are the showing of a certificate's latest refusal, the opening of earlier builds' data (test/upgrade.py), and the smaller rules in NOTES.md that aren't named above.

## Stet's parts
The page uses the starter's look, data_table, dialog, toasts, menus, relative_time, avatar and icons. Tools and courses are checkboxes and not a MultiSelect, since there are few enough to show at once. Tabs and tooltips are left out, since each list has its own screen, and a phone can't hover. The book has a data_table for each resident and not one grouped table, which would merge two residents who have one name. What a reopening brought back is in a dialog and not a toast, since it's a list with reasons to read. Stet drops some clicks on a control that has just moved, but only under the pointer and for 0.7 seconds, so site/src/decision_buttons.stet has the one-second rule, and site/catalogs/en.json gives Stet's notice the same words. The calendar and four tools' icons are drawn by hand, since there's no part for them.

## Putting it online
Stet's pages are experimental, and `stet doc KNOWN.pages` lists their known bugs.

For a hosting service, run `stet release --verify --target x86_64-linux-gnu` and then `stet deploy docker`, which adds a Dockerfile and out/backup. Ship everything in out/, and give it these settings. `stet doc DEPLOY BACKUPS` has the rest.
- HOST=0.0.0.0 serves other machines, and PORT is 8080 by default. HOSTS lists the names that people call it by, separated by commas, such as notes.example.com or a router's nas.lan or nas.fritz.box. The server refuses any other, apart from an address or a local name such as localhost.
- STET_BEHIND_PROXY=https says that a proxy in front of it handles TLS. With no proxy, as on a local network, set it to `none`. Passwords and cookies then travel unencrypted.
- DATA is the folder that it saves in, which has to be on a disk that lasts. After the first start, set DATA_THERE=1, so that it won't start empty if that disk is missing. Back it up with `out/backup --from FOLDER --to NEW_FOLDER`, and never with cp. Do that before an update too, since an earlier build may refuse what a later one has saved.
- ADMIN_EMAIL and ADMIN_PASSWORD add the first forester, who can make others. Any forester can demote or disable the rest. Use an address that's yours, since its mail can reset the password. If no forester can sign in, a new address adds another.
- SMTP is the mail relay's HOST:PORT, and SMTP_LOGIN is user:password@HOST if it needs a login. MAIL_FROM is the sender's address, and SITE_URL is where a mail's links lead.

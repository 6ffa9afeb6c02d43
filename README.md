# Firewood Work Partners

A town forest's partner finder. The forester lists plots of felled trees and what each takes, and verifies residents' training. Residents list their tools, see who would supply everything they lack, and agree on a day. The forester approves the outing, and sees who is out today and who hasn't reported back. NOTES.md has the rules and the open questions.

    ADMIN_EMAIL=you@example.com ADMIN_PASSWORD=… stet run --watch

Open http://127.0.0.1:8081, sign in with those as the forester, and list a plot. Residents create their own accounts, and `stet run` prints the mail that they'd be sent. The server starts without those settings too, but then has no forester. It takes Node 22.15 or later to watch or test.

    stet prove --thorough
    stet test --thorough --scripts

Start reading at src/matching.stet, which suggests pairs. src/state.stet has the data and names its rules, src/forest_rules.stet defines them, and src/access.stet says who may see and do what. The page is in site/src/.

## What's proved and what's tested
**Proved for every change that the server can make:**
- An outing is two different people. One proposes, and only the other can agree, to that same plot and day.
- Only a forester approves an outing, only as it was agreed, and never their own.
- An outing is only proposed, agreed or approved if the plot is open, the day hasn't passed, and the pair has every required tool and verified course. Working out today's date in Bavaria is only tested.
- Only a forester verifies training or takes that back, and never their own.
- Only a forester changes a plot, and only a resident changes their own tools. Only its pair or a forester changes an outing, and nobody does once it has ended.

Those say what can't happen. That a proper request succeeds is only tested.

**Proved for the function that suggests partners:** each pair covers the plot, no neighbor who would do is left out, and the fewest unneeded tools come first. Gathering the neighbors, settling ties and showing the list are only tested.

**Proved about private data:** a certificate's text opens only for its owner and the foresters, and an outing's messages only for its pair and the foresters. That each query asks on behalf of its real caller is only tested, and so is who sees a phone number.

**Checked on every change, and tested:** a coming outing doesn't stand once it's unworkable, nobody and no plot is booked twice on a day, and an outing's history is never rewritten.

**Only tested:** the screens and the mail, including old screens, people acting at once, lost replies and restarts.

## Stet's parts
The page uses the starter's look, data_table, dialog, toasts, menus, relative_time, avatar and icons. Tools and courses are checkboxes and not a MultiSelect, since there are few enough to show at once. Tabs and tooltips are left out, since each list has its own screen, and a phone can't hover. The calendar and four tools' icons are drawn by hand, since there's no part for them.

## Putting it online
Stet's pages are experimental, and `stet doc KNOWN.pages` lists their known bugs.

For a hosting service, run `stet release --verify --target x86_64-linux-gnu` and then `stet deploy docker`, which adds a Dockerfile and out/backup. Ship everything in out/, and give it these settings. `stet doc DEPLOY BACKUPS` has the rest.
- HOST=0.0.0.0 serves other machines, and PORT is 8080 by default. HOSTS lists the names that people call it by, separated by commas, such as notes.example.com or a router's nas.lan or nas.fritz.box. The server refuses any other, apart from an address or a local name such as localhost.
- STET_BEHIND_PROXY=https says that a proxy in front of it handles TLS. With no proxy, as on a local network, set it to `none`. Passwords and cookies then travel unencrypted.
- DATA is the folder that it saves in, which has to be on a disk that lasts. After the first start, set DATA_THERE=1, so that it won't start empty if that disk is missing. Back it up with `out/backup --from FOLDER --to NEW_FOLDER`, and never with cp.
- ADMIN_EMAIL and ADMIN_PASSWORD add the first forester, who can make others. Any forester can demote or disable the rest. Use an address that's yours, since its mail can reset the password. If no forester can sign in, a new address adds another.
- SMTP is the mail relay's HOST:PORT, and SMTP_LOGIN is user:password@HOST if it needs a login. MAIL_FROM is the sender's address, and SITE_URL is where a mail's links lead.

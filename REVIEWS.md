# Reviews

## January 8, 2027, at 535450a
**No bug found.** Nothing that I saw breaks SPEC.md, README.md or NOTES.md.

### What I tried
- **On the built server:** a stranger's and a visitor's calls on another pair's outing, a repeated reopening, a kill between closing and reopening, two foresters demoting each other at once, and restarts with ADMIN_EMAIL naming a demoted, a resident's or an invited account. Also December 31, 9999, 999 Ster at €999.99, a server in another time zone, and names with line breaks, markup and emoji.
- **Eight callers at once,** about 2,600 random steps on two small plots, with closings and reopenings among them. There was no server error or double booking, nothing that was called off came back, and the outings were the same after a kill.
- **Size:** 999 approvals on one plot closed in 0.1 s and all came back in 1.5 s.
- **On the page:** prices and Ster typed in English and German browsers, dialogs left open through a new price, a closing and a reopening, two screens editing one kit or plot, a lost reply with a restart, the desk over midnight, the book's dates, two dialogs at a phone's width, and 300 random steps for each of three people. Also mail that was held up through a move, a closing and a reopening.
- I didn't try damaged data files or a backup.

### For the owner to decide
I saw each of these. They follow the rules as written, but could hurt someone. The worst come first.

1. **A storm closing can cost a pair its approval for good, over 1 Ster** (NOTES.md's first open question). A plot of 10 has approvals for today with 2 and 1, and for March 6 with 4 and 3. Today's is reported as 2 and 2, and March 6 still stands. Close and reopen the plot, and March 6 stays cancelled.
2. **Why an outing stayed cancelled is shown once, and is easily lost.** Following any link in the forester's list discards the list, and Back doesn't restore it. The pair gets no mail, and the outing's history still ends "The plot has been closed." So a forester who opens the first outing no longer has the list of whom else to tell.
3. **A late "Reopen plot" undoes a newer closing.** One forester's request is held up for 25 seconds, while another reopens the plot and closes it again. The plot ends up open, and the pair is mailed that their approved outing is back. Should a reopening be refused if the closing isn't the one that was on the screen?
4. **Two people with one name can't tell whose wood is whose.** If a Josef Huber goes out with another, both of the report's fields say "Ster taken by Josef Huber", and the book has two bills under that name. Only a forester's renaming one of them helps.
5. **A pair can't call an outing off while its plot is closed.** They're told "That outing is over", and the reopening brings it back approved, holding its day and wood until they call it off again.
6. **A disabled forester's invitation still makes a forester.** A deputy invited an address as a forester and was then disabled. The link still worked, and gave a forester's account.
7. **An old outing keeps a way open to someone who has stopped looking.** After an agreement expired, the partner still saw a phone number that was entered later. After an unanswered proposal expired, its proposer could suggest a new day, and so learn whether the other has a chainsaw now.
8. **One pair can hold a whole plot without approval.** An agreement on all 10 Ster for the plot's last day kept another pair from proposing even 1. It lasts until someone calls it off or its day passes.
9. **Moving an outing on its day can offer wood that can't be accepted.** With 7 of 10 Ster approved for today, the dialog says that 10 are free, and takes the same 7 for March 6. Accepting is refused, with "the plot has 3 free", while today is unreported. Another pair can meanwhile be approved for that plot today, though the first may still be out.
10. **A pair can work out how short their plot is,** which NOTES.md leaves to foresters. In the first case above, their dialog says that 6 Ster are free, while their own outing holds 7.

## January 8, 2027, at a9bc4be
A second review of the same code, which looked where the first didn't. **One small bug found,** in the tables' search. I saw no wrong bill, no leak and no server error.

### Bugs
1. **Searching a table for what its rows say gives "No results".**
   - **Input:** Beni and Dora each have verified chainsaw training. The forester opens Training, where both rows say "Chainsaw training", and types `Chainsaw training` in the search box.
   - **Right answer:** both rows, since that's their text, word for word. The table has no filter by course, so this is how a forester asks who has one.
   - **What it did:** it showed both for `Chainsaw`, and "No results" from `Chainsaw t` on, as if nobody had the training. `First aid training` does the same.
   - **Also on Outings:** a row that says "Fri, Jan 8, 2027" and "Anna and Beni" isn't found by `Anna and Beni` or `Fri, Jan 8`, though it is by `Anna Beni` and `Jan 8`. On People, `Trailer` finds nobody, though Anna's row shows one.

### What I tried
- **Accounts:** joining with an address that's invited meanwhile, the link of a disabled or withdrawn invitation, a reset link after a change of password, odd and international addresses, and a SITE_URL with a path.
- **Mail, through an SMTP relay:** a full mailbox and a refused address among good ones, a slow relay, and a kill with mail queued. The others' mail wasn't held up, and the full mailbox got all 36 of its mails within five minutes of having room.
- **Data files:** each one cut short, emptied, removed or with a bit flipped, and a second server on the same folder. The server refused to start or lost nothing, except that a log cut short after a kill loses what was cut, and the server logs that it's torn.
- **Updates:** data from the first release (0d7c424) with mail and an invitation pending, tabs left open through an update, and going back to the previous build, which refuses the newer data and leaves it whole.
- **Size:** 520 residents, 300 plots and 8,320 reports. The book matched my own sums, and each list that I timed was answered within 0.1 s. Drawing the whole book took 8 s, and the other lists under 1 s.
- **In Chromium:** double clicks, a slow or absent network, ten tabs at once, Back after signing out, a change of role or a disabling with a screen open, five locales, bad addresses, and ten screens at 340 pixels with long names. In scenes, forms left open over midnight, and the night after the clocks change.
- I couldn't try a backup, since this copy of Stet can't write out/backup.

### For the owner to decide
I saw each of these, and none is in the first review's list. The worst come first.

1. **A button can change under the pointer, and the click then counts.** The forester aims at Verify for Zenzi's certificate. Anna sends one, "none yet", which takes that row 0.2 s before the click, and Anna's is verified with no question. In the same way, another forester's admitting one person got the next admitted, which can't be taken back. And a click meant for "Suggest another day or shares" accepted a suggestion that had just come. Double clicks are caught.
2. **A new hazard doesn't reach a pair that's already approved.** The forester added "Hanging branches, keep off the north slope" to the plot, and wrote a warning on today's outing. Nobody was mailed, and Anna's first screen showed no sign of either.
3. **One of a pair can bill the other, who can't object in the app.** With shares of 4 and 3 on a plot of 20, Anna reported 0 and 300. Beni's book said €9,750.00, the plot was short, and another pair's approval was refused. Beni's message about it got "That outing is over". Only a forester's correction helps.
4. **A cancelled outing's last mail can say that it's approved.** The relay took 20 s over the approval's mail, and the forester called the outing off after 7. Both got "Cancelled", and then "The forester has approved this outing."
5. **A second account can have a name that looks the same, and not be marked.** With Josef Huber admitted, three others joined under that name: with two spaces, with a no-break space, and with a zero-width space after it. The desk showed each as "Josef Huber", without "Another account has this name". That mark helps the only check against working alone.
6. **A disabled joiner's certificates stay on the desk,** and in its count, until each is refused with a reason.

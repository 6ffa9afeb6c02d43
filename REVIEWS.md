# Reviews

## January 8, 2027, at 535450a
**No bug found.** Nothing that I saw breaks SPEC.md, README.md or NOTES.md.

### What I tried
- **On the built server:** a stranger's and a visitor's calls on another pair's outing, a repeated reopening, a kill between closing and reopening, two foresters demoting each other at once, and restarts with ADMIN_EMAIL naming a demoted, a resident's or an invited account. Also December 31, 9999, 999 Ster at €999.99, a server in another time zone, and names with line breaks, markup and emoji.
- **Eight callers at once,** about 2,600 random steps on two small plots, with closings and reopenings among them. There was no server error or double booking, nothing that was called off came back, and the outings were the same after a kill.
- **Size:** 999 approvals on one plot closed in 0.1 s and all came back in 1.5 s.
- **On the page:** prices and Ster typed in English and German browsers, dialogs left open through a new price, a closing and a reopening, two screens editing one kit or plot, a lost reply with a restart, the desk over midnight, the book's dates, two dialogs at a phone's width, and 300 random steps for each of three people. Also mail that was held up through a move, a closing and a reopening.
- I didn't try damaged data files or a backup.

### For the owner to decide
I saw each of these. They follow the rules as written, but could hurt someone. The worst come first.

1. **A storm closing can cost a pair its approval for good, over 1 Ster** (NOTES.md's first open question). A plot of 10 has approvals for today with 2 and 1, and for March 6 with 4 and 3. Today's is reported as 2 and 2, and March 6 still stands. Close and reopen the plot, and March 6 stays cancelled.
2. **Why an outing stayed cancelled is shown once, and is easily lost.** Following any link in the forester's list discards the list, and Back doesn't restore it. The pair gets no mail, and the outing's history still ends "The plot has been closed." So a forester who opens the first outing no longer has the list of whom else to tell.
3. **A late "Reopen plot" undoes a newer closing.** One forester's request is held up for 25 seconds, while another reopens the plot and closes it again. The plot ends up open, and the pair is mailed that their approved outing is back. Should a reopening be refused if the closing isn't the one that was on the screen?
4. **Two people with one name can't tell whose wood is whose.** If a Josef Huber goes out with another, both of the report's fields say "Ster taken by Josef Huber", and the book has two bills under that name. Only a forester's renaming one of them helps.
5. **A pair can't call an outing off while its plot is closed.** They're told "That outing is over", and the reopening brings it back approved, holding its day and wood until they call it off again.
6. **A disabled forester's invitation still makes a forester.** A deputy invited an address as a forester and was then disabled. The link still worked, and gave a forester's account.
7. **An old outing keeps a way open to someone who has stopped looking.** After an agreement expired, the partner still saw a phone number that was entered later. After an unanswered proposal expired, its proposer could suggest a new day, and so learn whether the other has a chainsaw now.
8. **One pair can hold a whole plot without approval.** An agreement on all 10 Ster for the plot's last day kept another pair from proposing even 1. It lasts until someone calls it off or its day passes.
9. **Moving an outing on its day can offer wood that can't be accepted.** With 7 of 10 Ster approved for today, the dialog says that 10 are free, and takes the same 7 for March 6. Accepting is refused, with "the plot has 3 free", while today is unreported. Another pair can meanwhile be approved for that plot today, though the first may still be out.
10. **A pair can work out how short their plot is,** which NOTES.md leaves to foresters. In the first case above, their dialog says that 6 Ster are free, while their own outing holds 7.

# Notes

## Open questions
There are none.

## Rules that always hold
1. Nobody is approved to work alone. An outing is always two different residents.
2. Nobody is signed up without agreeing. One proposes a plot, a day and shares, and only the other can accept.
3. Only a forester approves an outing, only with the day, shares and price that both agreed to, and never their own.
4. Only a forester marks training as verified or takes that back, and never their own. Training counts for nothing until it's verified.
5. A suggested pair covers every requirement of the plot between them.
6. Pairs that tie up the fewest unneeded tools are listed first.
7. No outing is proposed, agreed or approved unless the pair covers the plot, the plot is open on that day, and the day hasn't passed.
8. An outing that's still to come is cancelled as soon as the pair stops covering the plot, the plot closes, or either account is disabled or made a forester.
9. Nobody is booked twice on one day, and a plot has one pair a day. An outing is booked once both have agreed.
10. Only a forester lists or changes a plot. Only a resident changes their own tools and details.
11. Nobody is suggested, put on an outing or has training verified until a forester has admitted them. Admission isn't taken back.
12. Once someone is admitted, only a forester changes their name. Foresters can change their own.
13. Once an approved outing's day has come, only a report takes that day off the forester's desk.
14. No approval is reported twice. A report's latest figures count exactly once, on its plot and in the book, and only a forester changes them. A forester never corrects the report of an outing that they went on.
15. Nothing is agreed or approved that leaves a plot holding more wood than it has left.
16. Reopening a plot only brings back what its latest closing cancelled, and never an outing that someone called off. Nothing else brings an outing back.
17. An outing never comes back further along than it was, or with another day, other shares or another price. It keeps the agreement and the approval that it had, and rules 7, 9, 11 and 15 apply to it afresh.
18. Nobody is mailed how an outing used to stand after being mailed how it stands now.
19. No forester undoes a closing or a reopening that they haven't seen.
20. The desk marks every joiner whose name differs from another account's only by case, spaces or characters that don't show.

## Who may see and do what
- **A visitor** can join, sign in and reset a password, and sees nothing else.
- **Someone who has joined by themselves** waits to be admitted. They can see the plots, give their details and tools, and send certificates. They see nothing of any neighbor, not even a count, aren't counted themselves, and can't propose or be asked.
- **An admitted resident** sees the plots, and the name, tools, verified training, usual days and introduction of neighbors who are looking for a partner. While an outing is still to come, its pair see which of them has each thing that the plot takes. They see only their own outings, with their shares and reports, and their own lines of the wood book. The calendar shows on which days a plot or a possible partner is booked, and a plot how much wood is left and free.
- **A forester** sees everyone, every outing with its messages, and the whole wood book. They admit people, invite them, rename them, disable them and make other foresters. They don't go on outings.
- A phone number is seen by its owner, the foresters, and the partner on an outing that's agreed, approved or done, or that has a day still to be reported.
- What a resident writes about a certificate is seen only by them and the foresters. Email addresses are seen only by foresters.

## Other rules that a user would notice
- The app is in English.
- Days change at midnight in Bavaria. An outing can be planned for today. Work on Sundays and holidays is left to the forester's approval.
- On Training, Outings and People, a search finds a row if every word that's typed is in the text that it shows, apart from its buttons, in any case and any order. A column that's hidden still counts.
- The tools and courses are a fixed list, in share/kit.stet.
- Inviting someone, or making them a forester, admits them. An address that has already joined can't be invited. Accounts from before admission was introduced count as admitted.
- The desk lists who is waiting, longest first, with their email address. It marks a name that any other account has, even a disabled or invited one, and names are saved as they're typed. An accent makes another name, but the dot on a Turkish i doesn't.
- Within a second of someone else's change bringing or moving Verify, Admit, Accept or Approve, a click on that button decides nothing, and says that the screen has just changed. That goes for a tap or a key too. Opening, sorting or searching a screen doesn't count, and nor does one's own save in that tab, with whatever it brings about the same person.
- Admitting is refused if the name has changed since it was shown, or the account is disabled. Someone who is disabled while they wait is waiting again once they're enabled.
- Someone whose wait ends is mailed once, even if it ends by their being made a forester. That mail isn't sent if they've been disabled meanwhile.
- A new resident isn't suggested until they've saved their kit or had training verified. They can switch that off, which keeps their outings. Their first screen says when they aren't suggested. A wholly empty kit that was saved before January 8, 2027 has to be saved again.
- Inviting someone again gives them the role that the new invitation names. If a forester was invited again as a resident before January 8, 2027, they're shut out until their account is disabled and enabled again.
- A forester's invitations stay good for their week after that forester is disabled, even those that make a forester. They're on the list of people, and can be withdrawn.
- One of a pair may bring a tool, and the other the training for it.
- An unneeded tool is any that the two have listed, beyond one of each that the plot requires. So a second trailer counts, even on a plot that needs one. Training never counts.
- Pairs that tie are ordered by how many usual days they share, and then by name, whatever its case or accents. Usual days never stop a proposal.
- A resident can have ten proposals unanswered, and can't propose the same day to the same person twice. Suggesting another day or other shares counts as a proposal.
- Anyone can make 40 proposals and write 300 messages a day. Accepting, approving, reporting, correcting and calling off have no limit.
- An agreement holds the plot for its day before it's approved, and a pair may hold any number of days.
- Suggesting another day or other shares starts over: the other has to agree again, and the forester to approve again. Once an approved day has come, other shares need another day too. A new price alone isn't something to suggest.
- Either of the pair, or a forester, can call an outing off, and has to give a reason.
- An outing that isn't approved by the end of its day expires, and lasts until it's called off, which either of the two can do. Until then either can write, suggest another day, and see the other's booked and shared usual days, even if the other never answered and has stopped looking. If it was agreed, they still see each other's phone number, including a new one, as they do for good after an outing that's done.
- An approved outing is "not reported back" from the next day, until one of the pair or a forester reports.
- If an approved outing is cancelled or moved on or after its day, by anyone or automatically, that day still needs a report, of 0 Ster if they never set out. Until then it stays on the desk, in its counts and on the pair's first screens, marked as called off or moved. It approves nothing and books nothing, and a moved outing goes on separately. Outings that were cancelled or moved before this rule was introduced need no report.
- Each approval whose day has come needs its own report. So a pair that's approved twice for one day is on the desk twice, and counted twice.
- An outing that was cancelled for want of a tool doesn't come back when that's listed again.
- Proposals, agreements, approvals and cancellations are mailed to the pair, apart from whoever made them, and agreements to the foresters too, once they've accepted their invitation and for as long as they're foresters. An automatic cancellation goes to both. Those about proposals, agreements and approvals give the shares and the price. If an agreed outing starts over, even on the same day, the mail says that the old plan is off. Messages and decisions on training aren't mailed.
- Each person's mail about outings goes to the relay one at a time. One person's slow or full mailbox holds up nobody else's mail.
- An outing takes messages and suggestions until it's over, or its history has 300 entries. It can then still be agreed, approved, reported, corrected, called off or brought back.
- A forester who checks a certificate sees the reason for the latest refusal or taking back of that resident's course, even if it was withdrawn and sent again. Verifying clears that. No other resident sees it.
- Verified training doesn't expire, and can't be changed or withdrawn by its owner.

### Closing and reopening
- Reopening a plot brings back the outings that its latest closing cancelled, if their day is after today. Each is the same outing, proposed, agreed or approved as it was. Its history keeps the cancellation, and gains a line for the return.
- An outing stays cancelled if, at the reopening, the pair doesn't cover the plot, its day is after the plot's last, or either no longer takes part. What was lost and regained while the plot was closed doesn't matter.
- An agreement or an approval also stays cancelled if either of the two is booked that day, or it would leave the plot short, even if the plot was short before it closed. Approvals get the wood first, and then agreements, each by their day. One that doesn't fit is passed over. A mere proposal for that day doesn't stop it, even the same pair's.
- A proposal also stays cancelled if the pair has another open outing that day, or its proposer already has ten unanswered. The earliest days come back first. It needs neither a free day nor free wood until it's accepted, and doesn't count toward anyone's 40 a day.
- The forester who reopens is shown, once, which outings came back, and which stayed cancelled and why. One that stays cancelled doesn't come back at a later reopening, and its pair gets no second mail.
- Both of the pair are mailed that it's back, how it stands, and that they can call it off. The foresters aren't, even about an agreement. If it has ended or passed by the time that the mail is sent, the mail only says that.
- A closing or a reopening is refused, with the reason, if it would undo one that the forester hadn't seen. That changes nothing and mails nobody, and they can press again. An edit of the plot is no reason to refuse.
- On a screen that's left open, one closing or reopening by someone else counts as seen, since it changes the button. After two or more, the next press is refused once.
- Closing a closed plot, or reopening an open one, changes nothing and is never refused. A closing from before outings could come back brings nothing back.

### Wood and money
- A plot has a price per Ster, from €0.00 to €999.99. Every proposal takes the plot's price, and is refused if that has changed since it was shown. Later changes of price leave it alone.
- A proposal gives each of the two a share in whole Ster. One may be 0, but not both.
- A proposal holds no wood. An agreement holds its shares until it's reported, ends, expires or starts over. An approved day that has come holds them until its report, even if it's cancelled or moved.
- What's left of a plot is its amount less its reports, and what's free is that less what's held. Neither goes below 0. A plot with none free is marked, and isn't offered on a resident's first screen. Only the forester closes a plot, even an empty one.
- Proposing or accepting more than is free is refused, saying how much is. A suggestion counts all that its outing holds as free, including for earlier days that are still to be reported. Accepting doesn't. The dialog that asks for shares shows the free Ster beside the price, counted in the same way.
- A report, a correction or a lower amount can leave less than is held, which cancels nothing. The desk lists such a plot as short, even if it's closed, and nothing on it is agreed or approved. Only foresters see by how much.
- A report gives what each of the two took, from 0 to 999 Ster, whatever their shares. It's mailed to each of them who didn't make it.
- A forester corrects a report with a reason, as often as needed. That's refused if it has been corrected since it was shown, even back to the same figures, or if it would change nothing. The history has the old and new figures and the reason, and the pair are mailed. It reopens nothing.
- A mail about a report or a correction has the figures that it gave, even if they've been corrected by the time that it's sent. So it waits until that person's earlier mail about the outing's reports has gone or been given up, and can then take another ten minutes.
- The wood book has the days worked between two dates, both included, at the price that was approved for each. A date that's left blank sets no limit. Residents come by name, including those who no longer take part, and their lines earliest first. Lines of 0 Ster are left out, and so is a resident who has no other.
- Plots and outings from before prices were introduced are at €0.00. Those outings hold nothing, and go on without shares unless they start over. An earlier report comes off its plot, and until it's corrected it's in the forester's book as "not divided", and in no resident's.

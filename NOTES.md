# Notes

## Open questions
There are none.

## Rules that always hold
1. Nobody is approved to work alone. An outing is always two different residents.
2. Nobody is signed up without agreeing. One proposes a plot, a day and shares, and only the other can accept.
3. Only a forester approves an outing, only with the day, shares and price that both agreed to, and never their own.
4. Only a forester marks training as verified or takes that back, and never their own. Training counts for nothing until it's verified.
5. A suggested pair covers every requirement of the plot between them. One may bring a tool, and the other the training for it.
6. Pairs that tie up the fewest unneeded tools are listed first. That counts every tool that the two have listed, beyond one of each that the plot requires, and no training.
7. No outing is proposed, agreed or approved unless the pair covers the plot, the plot is open on that day, and the day hasn't passed.
8. An outing that's still to come is cancelled as soon as the pair stops covering the plot, the plot closes, or either account is disabled or made a forester.
9. Nobody is booked twice on one day, and a plot has one pair a day. An outing is booked once both have agreed.
10. Only a forester lists or changes a plot. Only a resident changes their own tools and details.
11. Nobody is suggested, put on an outing or has training verified until a forester has admitted them. Admission isn't taken back.
12. Once someone is admitted, only a forester changes their name. Foresters can change their own.
13. Once an approved outing's day has come, only a report takes that day off the forester's desk, even if the outing is cancelled or moved. Each approval needs its own report, even if two were for one day.
14. No approval is reported twice. A report's latest figures count exactly once, on its plot and in the book, and only a forester changes them. A forester never corrects the report of an outing that they went on.
15. Nothing is agreed or approved that leaves a plot holding more wood than it has left.
16. Reopening a plot only brings back what its latest closing cancelled, for a day after today, and never an outing that someone called off. Nothing else brings an outing back.
17. An outing comes back proposed, agreed or approved as it was, with the same day, shares and price. Rules 7, 9, 11 and 15 apply to it afresh, as things stand at the reopening.
18. Nobody is mailed how an outing used to stand after being mailed how it stands now.
19. No forester undoes a closing or a reopening that they haven't seen. Such a press is refused with the reason, changes nothing, and can be made again.
20. The desk marks every joiner whose name differs from another account's only by case, spaces or characters that don't show. That includes a disabled or an invited account. An accent makes another name, but the dot on a Turkish i doesn't.

## Other rules that a user would notice

### Who may see and do what
- **A visitor** can join, sign in and reset a password, and sees nothing else.
- **Someone who is waiting to be admitted** can see the plots, give their details and tools, and send certificates. They see nothing of any neighbor, not even a count, and aren't counted themselves.
- **An admitted resident** sees the plots, and the name, tools, verified training, usual days and introduction of neighbors who are looking for a partner. They see only their own outings, with their shares and reports. While one is still to come, they see which of the two has each thing that the plot takes. The calendar shows on which days a plot or a possible partner is booked. It also shows a partner's booked and shared usual days until their outing ends, even if that has expired and the partner has stopped looking.
- **A forester** sees everyone, every outing with its messages, and the whole wood book. They admit people, invite them, rename them, disable them and make other foresters. They don't go on outings.
- A phone number is seen by its owner, the foresters, and the partner on an outing that's agreed, approved or done, or that has a day still to be reported. An agreement that has expired still counts.
- What a resident writes about a certificate, and why it was refused, is seen only by them and the foresters. Email addresses are seen only by foresters.

### Accounts and training
- Inviting someone, or making them a forester, admits them. An address that has already joined can't be invited. Inviting someone again gives them the role that the new invitation names.
- The desk lists who is waiting, longest first. Admitting is refused if the name has changed since it was shown, or the account is disabled. Someone who is disabled while they wait is waiting again once they're enabled.
- A new resident isn't suggested until they've saved their kit or had training verified. They can switch that off, which keeps their outings. Their first screen says when they aren't suggested.
- The tools and courses are a fixed list, in share/kit.stet. Verified training can't be changed or withdrawn by its owner.
- A forester who checks a certificate sees the reason for the latest refusal or taking back of that resident's course, even if it was withdrawn and sent again. Verifying clears that.

### Outings
- Days change at midnight in Bavaria. An outing can be planned for today.
- Pairs that tie are ordered by how many usual days they share, and then by name, whatever its case or accents.
- A resident can have ten proposals unanswered, and can't propose the same day to the same person twice. Anyone can make 40 proposals and write 300 messages a day. A suggestion of another day or other shares counts as a proposal.
- An outing takes messages and suggestions until it's over, or its history has 300 entries. None of these limits stops anyone from accepting, approving, reporting, correcting or calling off.
- A suggestion starts an outing over: the other has to agree again, and the forester to approve again. Once an approved day has come, other shares need another day too. A new price alone isn't something to suggest.
- Either of the pair, or a forester, can call an outing off, and has to give a reason.
- An outing that isn't approved by the end of its day expires. Either of the two can still write, suggest another day or call it off.
- An approved day is "not reported back" from the next day, until one of the pair or a forester reports. If its outing was cancelled or moved on or after that day, it's marked so on the desk and on the pair's first screens, and books nothing. They report 0 Ster if they never set out.

### Closing and reopening
- At a reopening, approvals get the wood first, and then agreements, each by their day. One that doesn't fit is passed over, even if the plot was short before it closed. A mere proposal for that day doesn't stop one.
- Proposals come back last, earliest first, and need neither a free day nor free wood. One stays cancelled if the pair has another open outing that day, or its proposer already has ten unanswered. It doesn't count toward anyone's 40 a day.
- The forester who reopens is shown, once, which outings came back, and which stayed cancelled and why. The history of one that's back keeps the cancellation, and gains a line for the return.
- On a screen that's left open, one closing or reopening by someone else counts as seen, since it changes the button. After two or more, the next press is refused once. Closing a closed plot, or reopening an open one, changes nothing and is never refused.

### Wood and money
- A plot has a price per Ster, from €0.00 to €999.99. Every proposal takes the plot's price, and is refused if that has changed since it was shown.
- A proposal gives each of the two a share in whole Ster. One may be 0, but not both.
- A proposal holds no wood. An agreement holds its shares until it's reported, ends, expires or starts over. An approved day that has come holds them until its report.
- What's left of a plot is its amount less its reports, and what's free is that less what's held. Neither goes below 0. A plot with none free is marked, and isn't offered on a resident's first screen.
- Proposing or accepting more than is free is refused, saying how much is. A suggestion counts all that its outing holds as free, including for earlier days that are still to be reported. Accepting doesn't. The dialog that asks for shares shows the free Ster beside the price, counted in the same way.
- A report, a correction or a lower amount can leave less than is held, which cancels nothing. The desk lists such a plot as short, even if it's closed. Only foresters are shown by how much.
- A report gives what each of the two took, from 0 to 999 Ster, whatever their shares.
- A forester corrects a report with a reason, as often as needed. That's refused if it has been corrected since it was shown, even back to the same figures, or if it would change nothing. The history has the old and new figures and the reason.
- The wood book has the days worked between two dates, both included, at the price that was approved for each. A date that's left blank sets no limit. Residents come by name, including those who no longer take part, and their lines earliest first. Lines of 0 Ster are left out, and so is a resident who has no other.

### Mail
- Someone whose wait ends is mailed once, even if it ends by their being made a forester, unless they've been disabled meanwhile.
- Proposals, agreements, approvals, cancellations and reports are mailed to the pair, apart from whoever made them. An automatic cancellation, a return and a correction go to both. Messages, decisions on training and staying cancelled at a reopening aren't mailed.
- A new agreement is mailed to the foresters too, once they've accepted their invitation and for as long as they're foresters.
- A mail says how its outing stands when it's sent, with the shares and the price. If an agreed outing has started over, even on the same day, it says that the old plan is off. If an outing is back and still to come, it says so, and that they can call it off.
- A mail about a report or a correction has the figures that it gave, even if they've been corrected since. So it waits until that person's earlier mail about the outing's reports has gone or been given up, and can then take another ten minutes.
- Each person's mail about outings goes to the relay one at a time. One person's slow or full mailbox holds up nobody else's mail.

### Screens
- A click that's stopped by the one-second rule in README.md says that the screen has just changed. That goes for a tap or a key too. Opening, sorting or searching a screen doesn't count as a change, and nor does one's own save in that tab, with whatever it brings about the same person.
- On Training, Outings and People, a search finds a row if every word that's typed is in the text that it shows, apart from its buttons, in any case and any order. A column that's hidden still counts.

# Reviews

## 2027-01-08, of 3cf9044
One small bug. I found no way to see another agency's data, lose an entry, or get a fee that NOTES.md rules out.

In the cases below, introductions last 10 days and applications 6. North's rate is 20% and West's 17.5%, and the salary is 50,000. Work, home and club are three addresses of Jane's.

### What I tried
- **On the built server:** each kind of user and a stranger on the main queries, invitations above one's rank, 26 odd addresses, odd names, extreme dates and page numbers, 16 submissions at once at a daily limit, and eight hires, payments and merges at once. Also a kill and restart, a journal cut short (it refuses to start), and 100,000 candidates, with their last page and the agency's own list (28 MB, shown in about a second).
- **In a browser:** both copies of statements with odd names and addresses, a four-page printout in dark mode, a phone's width, a screen left open past midnight, ways of typing a salary, going back from an open dialog, and other people's changes while a hire or a payment is being typed.
- **The gaps that README.md and NOTES.md name.** Those that could hurt someone are listed below. I didn't measure what reply times give away.

### Bugs
**1. A rival's refused submission changes the position in a hire that's being recorded.** It's minor, since it takes a coincidence and the fee isn't affected.
- **Input:** North submits Jane for Welder on March 1. On March 3 Hal opens "Record a hire", which has Welder under Position. He leaves that, and types the salary. West now submits Jane for Cook, and is refused. Three seconds later Hal clicks "Record the hire".
- **Right answer:** she's hired as Welder, which is what Hal had read and accepted, or else he's told that it has changed, as he is for the fee. An agency that was refused shouldn't be able to alter the employer's entry.
- **What it did:** the field turned to Cook with no notice, and she was hired as Cook. Fees and the hiring team's statement say Cook, while North's statement says Welder. Only an admin can mend that, by striking out the hire.

### For the owner to decide
Each of these follows a rule or a limit that's written down, and I saw each happen. The worst is first.

1. **A mistaken merge can become permanent, with no act of the employer's.** North submits home on March 1, and West submits work on the 5th. They're merged, though they're two people, and West is overturned. On March 11 West submits work again, as any agency would, and that stands. Undoing is now refused for good, unless a false entry overturns one of West's two. So two people share one file, and only one can be hired.
2. **So can a mistaken application.** North submits Jane on March 1, and an admin wrongly records an application for February 28. West submits her on March 6, and the application can no longer be struck out. A hire that day owes West 8,750.00, and North nothing.
3. **The order of two merges can decide a fee.** North submits work on March 1, West home on the 8th, and East club on the 15th, when she's hired. If work and home are merged first, East is owed. If home and club are merged first, nobody is, because East stays overturned by West's introduction, which has itself lost since.
4. **A merge's loser stays overturned after the reason is struck out.** Work has an old application. North submits home on March 4, and West submits work on the 6th. Work's hire is wrongly dated March 3, and the two are merged. The admin strikes out the hire, and it's recorded again for March 8. West is owed 8,750.00, though North came first. Undoing the merge before the new hire would mend it, but nothing says so.
5. **A merge can end the link on a paid invoice.** North submits home as "J. Doe" on March 1, and work as "Jane Doe" on the 2nd. Work is hired on the 3rd, the fee is paid, and the two are merged. North's link now says "There's no such fee", while it still opens for the hiring team. Its paid row under Earnings turns from Jane Doe to J. Doe, which tells it of the merge. This belongs with the second open question in NOTES.md, whose list of reasons for "no such fee" leaves it out.
6. **Undoing a merge leaves its side effects.** While two people are wrongly merged, West submits home and is refused, since North holds work. The dialog for undoing doesn't name West, as an application's would, and East then submits home and gets the introduction. An interview of home's in that time stays with work, and North is still shown it.
7. **An agency is paid for someone who applied first on the same date.** Jane applies in the morning, North submits her, and Hal then records the application and her hire. North is owed 10,000.00, and no admin can overturn that with the true date.
8. **A hire that an earlier build's merge left stuck can't be corrected.** I made one with 73a32bf and opened its store with this build. Neither the hire nor the merge can be struck out, so a wrong salary would stay.

## 2027-01-08, second review, of e13704d
Three small bugs, none of which changes a fee or loses an entry. The code is the same as at the review above, so its bug and its cases are still open. The cast and the terms are the same too.

### What I tried
All of it was on the built server, with Chromium for the screens.
- **Accounts:** inviting someone again in another role, the links of withdrawn and disabled invitations, ADMIN_EMAIL set to a recruiter's address, a session that ends under an open dialog, and another person signing in on the same browser, even while a submission waits to be sent.
- **Mail and storage:** a relay that's slow, down over a restart, or refuses one address among good ones. Also a second server on the same store through a link, and a write that fails for lack of room, after which all 58 accepted submissions were there.
- **Screens:** searching the lists, sorting Fees, the timeline, a slow or lost connection, a restart during a submission, double clicks, two screens editing the terms, four other browser languages, and `</script>` in a name.
- **Size:** an agency's list of 200,000 submissions opens in 4 seconds, and a history of 6,120 entries with the longest notes in 15.
- **Reply times,** which the first review left. See the first case for the owner.
- **Not tried:** backups, since this copy of Stet lacks the tool that becomes out/backup.

### Bugs
**1. The timeline can draw an introduction that stands as overturned.**
- **Input:** North submits home on January 8, and work on the 9th. An admin records an application for work, dated the 8th, which overturns the second. The admin then merges work into home.
- **Right answer:** North's lane shows it protected from January 8 through 17, since its first introduction stands and a hire would owe it a fee. SPEC.md has the app draw each period of protection.
- **What it did:** the overturned bar of January 9 through 18 covers the one that stands. So North looks protected for one day, and "Today" runs through a bar that the legend calls "Overturned". The sentence above the timeline is right, and contradicts it.

**2. A recruiter's search misses their own candidate under another spelling of the address.**
- **Input:** North submits jane.doe@gmail.com and omar+cv@work.example. Its recruiter searches Submissions for janedoe@gmail.com, and then for omar@work.example.
- **Right answer:** Jane's row, and then Omar's. NOTES.md says that addresses match "in a search too", without regard to a `+tag` or to dots in a Gmail address.
- **What it did:** "No results" both times, as if the agency had never sent them. The hiring team's search finds both, and submitting janedoe@gmail.com is answered as a repeat.

**3. An application for someone who's hired gets a false warning.**
- **Input:** North submits Omar, and he's hired that day. From Candidates, Hal records a direct application for his address, dated the day before.
- **Right answer:** he's told that Omar has already been hired. No application can be added while a hire stands, so nothing would be overturned, and an admin can't record it either.
- **What it did:** it said that this would overturn North's introduction, and "Ask an admin to record it". The admin got the same warning, with "Save and overturn", and was told of the hire only after clicking that.

### For the owner to decide
I saw each of these happen. The worst is first.

1. **Reply times tell an agency who is in the register, even while it's paused.** README.md names this gap. West, paused, asked for the statements of 40 addresses that it had never sent, 3,000 times each, in 14 seconds. Every reply said "There's no such fee". But the median took about 56 microseconds for an unknown address, 57 for one that North had submitted, and 60 for one with five interviews too. The three groups didn't overlap, in either of two runs. Nothing is recorded or logged, and no daily limit applies. It doesn't tell who submitted them. I measured on the server's own machine, and a network would take far more tries.
2. **A disabled admin's invitations still work.** Ann, an admin, invites her private address as an admin, and is then disabled. She follows the link, which lasts a week, and is an admin again. People lists the invitation, but doesn't say who sent it, and disabling her gives no warning.
3. **Striking out a hire doesn't name the agencies that it kept out,** as striking out an application does. Jane, whose application has ended, is hired by mistake. West submits her and is refused. The hire is struck out with no mention of West, and North then submits her and gets the introduction.
4. **An invitation that the mail relay refuses still shows as "Invited".** Only the server's log says that it was never delivered.
5. **A new currency relabels struck-out hires.** A hire at $50,000.00 is struck out, and the currency is changed to JPY. The history now says that it was at ¥50,000.00.

# Notes

## Open questions
- Which position should "Record a hire" suggest as it opens? It's the one in the latest submission, even a refused one, so an agency that's refused beforehand still sets what's suggested. The introduction in force might be a better source.
- Should there be a limit on how many invitations one person may have waiting? There's none, and People fails to load once a script has sent some 200,000 of the longest.

## Rules that always hold
### Who may see and do what
- A **recruiter** works for one agency. They submit candidates in its name, and see its submissions, its fees and their statements.
- The **hiring team** sees the whole register. They record direct applications, interviews and hires, correct candidates' names, and invite recruiters.
- An **admin** can also set the terms, add agencies, set their rates and daily limits, record payments, merge candidates, strike out mistakes and give roles.
- Nobody else sees anything, and nobody joins without an invitation.
- An invitation works only while its sender may still send it. Its sender is whoever last sent it. Those from before senders were recorded have none, and stay until they're withdrawn by hand.

### Introductions
- An agency never sees who else submitted a candidate. A refusal looks the same whether another agency came first, the candidate applied directly or they've been hired.
- An agency's search shows only its own rows, and tells it nothing of a merge.
- The first introduction holds until its period ends, and submissions during that period earn nothing, then or later.
- No two introductions of one candidate are ever in force on the same day.
- An agency that submits someone whom nobody holds is never turned down, unless they've been hired, or the agency is paused or has reached its daily limit.
- No submission is recorded beyond an agency's daily limit, and the answer there doesn't depend on the candidate.
- Only an admin can overturn an introduction, after a warning that names it.
- Nobody can backdate a submission, or make one for another agency.
- An introduction keeps the period and the rate that it was given, whatever the terms become.

### Hires and fees
- A hire credits at most one agency: the one whose introduction was in force on the day of the hire.
- A hire credits no agency if a direct application was in force.
- A hire is saved with the position that its form opened with, or the one typed over it.
- Nobody is hired twice. A hire closes the candidate's file, and later submissions earn nothing.
- No fee is paid twice.
- A statement's figures and payment always agree with that fee's row.
- Opening a statement records nothing.
- An agency's copy of a statement leaves out its rivals, direct applications, and interviews outside its periods.
- An agency's copy keeps to the address that earned the fee, even if it submitted another that has been merged with it.

### Merges
- An address belongs to just one candidate at a time, and nobody is merged with themselves.
- Whichever of the two is kept, the same introductions stand.
- Merging or undoing never loses an entry, or changes a standing hire's fee or payment.
- No agency is told of a merge, or shown a name or an address that it didn't type. Each keeps all of its rows, and as many submissions left as before.

### The record
- Nothing in a candidate's history is edited or deleted. An admin can strike out an entry of the employer's, with a reason and in their own name, and it stays visible.
- Nobody can strike out an agency's submission, or the correction of a name.
- Only a correction changes a candidate's name. It changes no period, no fee and nothing that an agency sees.
- Nothing is dated in the future.

## Other rules that a user would notice
- A period is counted in whole days in the employer's time zone, and includes its first and last: 30 days from March 1 run through March 30.
- Introductions and direct applications each have a length, from 1 to 730 days. Both start at 180. An application gets the length that's set when it's recorded.
- An application that's made during an introduction's period isn't in force until that period ends, and then only for what's left of its own.
- An application that's recorded late overturns any introduction that was made on a later day of its period, and the agency sees that it was overturned. If both have the same date, the one that was recorded first wins.
- An interview extends no period.
- Addresses match, in a search of Candidates or Submissions too, without regard to capitals or a `+tag`, or to dots in a Gmail address. A plus at the start isn't a tag.
- A recruiter's search finds a row by the address that was typed for it, and never by another address of a merged candidate.
- Two addresses that don't match are two candidates, until an admin merges them.
- Submitting your own candidate again doesn't extend your period, and you're shown your introduction again, even if it has only just been restored. Once it has ended, any agency may submit them, including yours.
- A refused agency isn't told when to try again. Its repeats on the same day aren't recorded.
- If a repeat isn't recorded, the recruiter is told that the employer didn't get it, and what they typed stays in the form.
- An agency's daily limit is from 1 to 100,000, and starts at 50. It counts the submissions dated today by all of its recruiters, whether they stood or were refused, but not a repeat that wasn't recorded. The form shows how many are left.
- With none left, every submission, even a repeat, is told that today's limit has been reached, and what was typed stays in the form. A paused agency is told that it's paused instead. Lowering a limit undoes no submission.
- Whatever the limit, the server stops an account after 250,000 writes in 24 hours, counting repeats.
- An agency sees only the name, address and position that it typed, even beside its fee, and only the interviews and the hire that fall in its own period. It never sees the employer's notes.
- A fee is the agency's rate times the first year's salary, rounded to two decimals, with halves going up.
- The credited agency sees the salary that its fee is worked out from.
- An application can be dated up to two years back. An interview or a hire can't be dated before the candidate was known, nor a payment before the hire.
- A hire is dated on the day that its offer was accepted, even if it's recorded late. An introduction made after that day earns nothing, and both its agency and the employer see it as overturned. Striking out the hire restores it.
- A form may suggest values as it opens: today's date, and for a hire the position in the latest submission, even a refused one. From then on only the person changes its fields, even past midnight. The fee that it shows still follows the history.
- The employer sees a candidate under the address that they were first recorded with. Its screens, the search and the namesakes go by the current name.
- A name can be corrected even after a hire. The history shows the old name, the new one, who changed it and when. Giving the same name again records nothing, and a correction is undone by another.
- A correction or a merge doesn't count as knowing a candidate, so it allows no interview or hire for someone whose other entries are all struck out.
- The timeline draws the whole of every standing introduction as protected, with no other bar over it. Overturned ones are shown too, whatever overturned them, and an agency gets another lane wherever two of its bars would share a day.
- A candidate's screen lists up to ten others with the same name, and links to a search for the rest.
- While a hire stands, applications can't be added or struck out. A hire can't be struck out until its payment has been.
- Before an application or a hire overturns any standing introduction, even an ended one, the warning names each agency and the day of its introduction. If those change before it's accepted, the admin is warned again. Anyone else on the hiring team is shown who would lose and told to ask an admin, and nothing is recorded.
- Nobody is warned, or sent to an admin, about an entry that can't be recorded anyway. They're told at once why it can't, as that the candidate has already been hired.
- Striking out an application restores an introduction that it overturned. It's refused if another introduction has since been given any of the same days.
- Striking out an application never turns a refusal into an introduction. Its dialog names, once each, the agencies with a refusal dated in its period, even on a day when it wasn't in force yet, so that the admin can ask them to submit again.
- A paused agency can't submit, but keeps its periods and its fees.
- The time zone can't be changed while that would leave an entry dated in the future. Periods keep their dates, so a new zone moves the hour at which they end.
- The currency can't be changed while any hire stands.
- A recruiter can't move to another agency or to the hiring team. They need a new account.

### Invitations
- Disabling someone withdraws every invitation of theirs that hasn't been accepted, even one that has expired or whose account is disabled. Taking away admin withdraws theirs to admins and to the hiring team, and leaves those to recruiters.
- Giving their access back revives none, and accepted accounts stay.
- One press withdraws up to 25,000. Any more stay on People but can't be accepted, and the menu offers the same choice again. Their sender's access can't be given back until they're gone.
- People shows who sent each invitation, until it's accepted. Changing an invited person's role doesn't change its sender, and nor does their asking for a forgotten password.
- The menu's choices for disabling and for taking away admin say how many invitations would end, if any.

### Statements
- Each row under Fees and Earnings links to its statement, which reads well on a phone and prints without menus or buttons. The hiring team can open any, and a recruiter their agency's, even while it's paused.
- A statement names the agency, the candidate, their address and the position. It gives the day of the hire, the salary, the rate, the fee, and whether that's owed or when it was paid.
- It then lists the submissions, applications and interviews through the day of the hire, and the hire. They're oldest first, and on one date in the order recorded. Notes and struck-out entries are left out.
- A submission says which agency sent it and what became of it. An introduction has its period, even if it was overturned, and the one that earned the fee is marked.
- The hiring team's copy has the current name, the main address and the hire's position, and says that it isn't for an agency.
- An agency's copy has the name, address and position that it typed for the introduction that earned the fee. It lists only its own submissions of that address, the interviews in those of their periods that stand, and the hire.
- Both sides have the same link, which holds the address that the agency typed, and each gets its own copy. For the hiring team, any of the candidate's addresses will do.
- A link says that there's no such fee while no hire stands, if the hire owes none, or if it's another agency's. It says the same to an agency if a merge has moved the fee to its other address. It works again once another hire owes one.

### Merging
- An admin merges another candidate into the one on the screen, with a reason, and picks them from the namesakes or by a search. A merged candidate can be merged again.
- The admin is first shown both names, all the addresses, each introduction that would be overturned and who would hold the candidate today. If any of that changes before they accept, nothing is recorded and they're shown it again.
- The result keeps this candidate's name and main address, lists the other addresses, and counts once in every total. Any of the addresses then means this candidate, and a link to the other leads here.
- Its history has every entry of both, and the merge. While a candidate has several addresses, each submission and application shows the one that it came under. An application that's recorded from their own screen comes under the main one.
- A merge goes through the standing introductions of both, even ended ones, oldest first. It overturns each that was made during an earlier one that still stands, even the same agency's, or during a direct application's period, or after the hire. On the same date, whichever was recorded first came first.
- A loser loses its whole period and blocks nobody, and its agency sees "Overturned". It stays so until the merge is undone, whatever else is struck out. No refusal becomes an introduction.
- An introduction that's overturned already still loses in a merge to the other candidate's application, if that was recorded earlier on the same date. It too stays overturned until the merge is undone.
- A merge is refused if both have a standing hire. If one has, it's refused where that hire would then owe a different fee, counting no fee as one, and even the same amount at another rate. The admin is shown both fees, and told to strike out the hire first.
- A merge is also refused if striking out its hire afterward would make two introductions share a day. The preview says so, and tells the admin to strike out the hire first.
- The rules on repeats and interviews apply across all the addresses.

### Undoing a merge
- An admin undoes a merge by striking it out, latest merge first. Both candidates come back with their own entries, names, addresses and links, and both histories show the struck-out merge. If they're merged again, it's shown once.
- What the merge overturned is restored, unless that candidate's own application overturns it.
- Submissions and applications since the merge go with the address that was typed. Other entries since then, including corrections of the name, stay with the candidate that was kept.
- Undoing is refused while a hire stands, or if two introductions of one candidate would then share a day.

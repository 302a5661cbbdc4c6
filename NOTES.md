# Notes

## Rules that always hold
### Who may do what
- A **recruiter** works for one agency, and submits candidates in its name alone.
- The **hiring team** sees the whole register. They record direct applications, interviews and hires, correct candidates' names, and invite recruiters.
- An **admin** can also set the terms, add agencies, set their rates and daily limits, record payments, merge candidates, strike out mistakes, invite anyone and give roles.
- Nobody else sees anything, and nobody joins without an invitation. An invitation works only while its *inviter*, who is whoever last sent it, may still send it. README.md's limits have the one exception.

### What an agency sees
- An agency sees only its own submissions, its fees, their salaries and their statements, with the name, address and position that it typed. Of the rest of a history, it sees only the interviews and the hire in its own standing periods, and its fee's payment.
- No list, search, statement or answer tells it of a rival, a direct application, the employer's notes, a corrected name or a merge. So a refusal looks the same whatever caused it, and doesn't say when to try again. README.md's limits say what an agency can still work out.

### Introductions
- The first introduction holds until its period ends, and submissions during that period earn nothing, then or later. No two introductions of one candidate are ever in force on the same day.
- An agency that submits someone whom nobody holds is never turned down, unless they've been hired, or the agency is paused or has reached its daily limit.
- No submission is recorded beyond an agency's daily limit, and the answer there doesn't depend on the candidate.
- An introduction keeps the period and the rate that it was given, whatever the terms become.
- Only an admin can overturn an introduction, even an ended one, and only after a warning that names its agency and its day. If those change before the warning is accepted, nothing is recorded and the admin is warned again.

### Hires and fees
- A hire credits at most one agency: the one whose introduction was in force on the day of the hire. It credits none if a direct application was in force.
- A hire is saved with the position that its form opened with, or the one typed over it.
- Nobody is hired twice, and no fee is paid twice. A hire closes the candidate's file, and later submissions earn nothing.
- A statement's figures and payment always agree with that fee's row, and opening one records nothing.

### Merges
- An address belongs to just one candidate at a time, and nobody is merged with themselves.
- Whichever of the two is kept, the same introductions stand.
- Merging or undoing never loses an entry, or changes a standing hire's fee or payment. Each agency keeps all of its rows, and as many submissions left as before.

### The record
- Nothing in a candidate's history is edited or deleted. An admin can strike out an entry, with a reason and in their own name, and it stays visible. Nobody can strike out a submission, or the correction of a name.
- Only a correction changes a candidate's name, and it changes no period or fee.
- Nothing is dated in the future, and nobody can backdate a submission.

## Other rules that a user would notice
### Days and terms
- A period is counted in whole days in the employer's time zone, and includes its first and last: 30 days from March 1 run through March 30. An interview extends no period.
- Introductions and direct applications each have a length, from 1 to 730 days. Both start at 180. An application gets the length that's set when it's recorded.
- The time zone can't be changed while that would leave an entry dated in the future. Periods keep their dates, so a new zone moves the hour at which they end.
- The currency can't be changed while any hire stands.
- A fee is rounded to two decimals, with halves going up.

### Submitting
- Addresses match, in a search of Candidates or Submissions too, without regard to capitals or a `+tag`, or to dots in a Gmail address. A plus at the start isn't a tag.
- Submitting your own candidate again doesn't extend your period, and you're shown your introduction again, even if it has only just been restored. Once it has ended, any agency may submit them, including yours.
- That repeat isn't recorded, and nor is a refused agency's on the same day. The recruiter is told that the employer didn't get it, and what they typed stays in the form.
- An agency's daily limit is from 1 to 100,000, and starts at 50. It counts the submissions recorded today for all of its recruiters, whether they stood or were refused, and the form shows how many are left. With none left, even a repeat is told that today's limit has been reached, and what was typed stays in the form.
- A paused agency is told that it's paused, whatever it has left. It can't submit, but keeps its periods, its fees and their statements.
- Whatever the limit, the server stops an account after 250,000 writes in 24 hours, counting repeats.

### Applications, interviews and hires
- An application can be dated up to two years back. An interview or a hire can't be dated before the candidate was known, nor a payment before the hire. A correction, a merge or a struck-out entry doesn't count as knowing them.
- An application that's made during an introduction's period isn't in force until that period ends, and then only for what's left of its own.
- A hire is dated on the day that its offer was accepted, even if it's recorded late.
- A late application overturns any introduction that was made on a later day of its period, and a late hire any that was made after its day. Both sides see it as overturned, and striking out the application or the hire restores it.
- Anyone but an admin who tries to record such an entry is shown the warning and told to ask an admin. Nobody is warned about an entry that can't be recorded anyway, but is told at once why it can't.
- While a hire stands, applications can't be added or struck out. A hire can't be struck out until its payment has been.
- The dialog for striking out an application names, once each, the agencies with a refusal dated in its period, even on a day when it wasn't in force yet.
- A form may suggest values as it opens, such as today's date. From then on only the person changes its fields, even past midnight, while the fee that it shows follows the history.

### A candidate's screen
- The employer sees a candidate under their current name, and the address that they were first recorded with.
- A name can be corrected even after a hire. The history shows the old name, the new one, who changed it and when. Giving the same name again records nothing, and a correction is undone by another.
- The timeline draws the whole of every standing introduction as protected, with no other bar over it. Overturned ones are shown too, and an agency gets another lane wherever two of its bars would share a day.
- The screen lists up to ten others with the same name, and links to a search for the rest.

### Accounts and invitations
- A recruiter can't move to another agency or to the hiring team. They need a new account.
- Disabling someone withdraws for good every invitation of theirs that hasn't been accepted, even one that has expired or whose account is disabled. Taking away admin does the same to all but those to recruiters. The menu's choices say how many that would be, if any.
- People shows each invitation's inviter until it's accepted. Only sending it again changes the inviter, and not a new role or asking for a forgotten password.

### Statements
- Each row under Fees and Earnings links to its statement, which reads well on a phone and prints without menus or buttons. The link is the same for both sides, and holds the address that the agency typed. For the hiring team, any of the candidate's addresses will do.
- A statement names the agency, the candidate, their address and the position. It gives the day of the hire, the salary, the rate, the fee, and whether that's owed or when it was paid.
- It then lists the submissions, applications and interviews through the day of the hire, and the hire. They're oldest first, and on one date in the order recorded. Notes and struck-out entries are left out.
- A submission says which agency sent it and what became of it. An introduction has its period, even if it was overturned, and the one that earned the fee is marked.
- The hiring team's copy has the current name, the main address and the hire's position, and says that it isn't for an agency. An agency's copy has what it typed for the introduction that earned the fee, and keeps to its submissions of that address and their periods.
- A link says that there's no such fee while no hire stands, if the hire owes none, or if it's another agency's. It works again once another hire owes one.

### Merging
- An admin merges another candidate into the one on the screen, with a reason, and picks them from the namesakes or by a search. A merged candidate can be merged again.
- The warning for a merge also shows both names, all the addresses and who would hold the candidate today, and is shown again if any of those changes.
- The result keeps this candidate's name and main address, lists the other addresses, and counts once in every total. Any of the addresses then means this candidate, for repeats and interviews too, and a link to the other leads here. But a recruiter's search finds a row only by the address that was typed for it.
- Its history has every entry of both, and the merge. While a candidate has several addresses, each submission and application shows the one that it came under. An application that's recorded from their own screen comes under the main one.
- A merge goes through the standing introductions of both, even ended ones, oldest first. It overturns each that was made during an earlier one that still stands, even the same agency's, or during a direct application's period, or after the hire. One that's overturned already loses too, to an application of the other candidate's that was recorded earlier on the same date.
- A loser loses its whole period and blocks nobody, and its agency sees "Overturned". No refusal becomes an introduction.
- If a hire stops a merge, the preview says why, and tells the admin to strike out the hire first. Where the fee would change, it shows both fees. No fee counts as a different fee, and so does the same amount at another rate.
- An admin undoes a merge by striking it out. Both candidates come back with their own entries, names, addresses and links, and what the merge overturned is restored, unless that candidate's own application overturns it. Both histories show the struck-out merge, and if they're merged again, it's shown once.

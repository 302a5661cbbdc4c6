# Notes

## Open questions
The brief leaves these open. Each says what the app does until the owner decides otherwise. Settle 1, 2 and 7 to 9 before a release, since each can change who is paid.

1. **Does a direct application cancel an introduction that came before it?** No. The first introduction holds until its period ends, so the application only comes into force after that, for what's left of its own period. Otherwise any fee could be avoided by asking the candidate to apply. But the brief's "none if a direct application was in force" can also mean that such a hire owes nothing.
2. **What if an application came first, but is recorded after an agency was told that its introduction stands?** It overturns the introduction. Only an admin can record such an application, after a warning, and the agency sees that it was overturned. If both have the same date, the one that was recorded first wins, so an agency earns a fee for someone who applied that morning and hadn't been recorded yet.
3. **Does an interview extend a period?** No. It's evidence, and changes nobody's claim.
4. **Which day is the day of a hire?** The day that the offer was accepted, which can't be in the future.
5. **Can someone be hired twice?** No. A hire closes the candidate's file, and later submissions earn nothing.
6. **What if one person has two email addresses?** They're two candidates. The employer is warned when two have the same name, but can't merge them.
7. **Who may date a hire before an introduction?** Anyone on the hiring team, with no warning, if the candidate was known by that day. That overturns the introduction and its fee. It could instead need an admin and a warning, as an application does.
8. **What if an application was a mistake?** Striking it out doesn't help an agency that it got refused, so a rival that submits next earns the fee. If it overturned an introduction, and another has since been given any of those days, it can't be struck out at all. The first agency could instead get its place back, at the cost of the second's.
9. **How many people may an agency submit?** Any number, though the server stops each account at about 100,000 a day. So an agency can claim a whole mailing list, submit it again as each period ends, or fill the server's memory, and pausing it undoes none of that. There could instead be a daily limit, or a way for an admin to void submissions.
10. **Who decides a candidate's name?** Whoever records them first, for good. If an agency gives a wrong one, the name on a later application isn't kept, and a search for the right name finds nobody. The employer could instead be able to correct it.

## Rules that always hold
### Who may see and do what
- A **recruiter** works for one agency. They submit candidates in its name, and see its submissions and its fees.
- The **hiring team** sees the whole register. They record direct applications, interviews and hires, and invite recruiters.
- An **admin** can also set the terms, add agencies, record payments, strike out mistakes and give roles.
- Nobody else sees anything, and nobody joins without an invitation.

### Introductions
- An agency never sees who else submitted a candidate. A refusal looks the same whether another agency came first, the candidate applied directly or they've been hired.
- The first introduction holds until its period ends, and submissions during that period earn nothing, then or later.
- No two introductions of one candidate are ever in force on the same day.
- An agency that submits someone whom nobody holds is never turned down, unless they've been hired or the agency is paused.
- Nobody can backdate a submission, or make one for another agency.
- An introduction keeps the period and the rate that it was given, whatever the terms become.

### Hires and fees
- A hire credits at most one agency: the one whose introduction was in force on the day of the hire.
- A hire credits no agency if a direct application was in force.
- No fee is paid twice.

### The record
- Nothing in a candidate's history is edited or deleted. An admin can strike out an entry of the employer's, with a reason and in their own name, and it stays visible.
- Nobody can strike out an agency's submission.
- Nothing is dated in the future.

## Other rules that a user would notice
- A period is counted in whole days in the employer's time zone, and includes its first and last: 30 days from March 1 run through March 30.
- Introductions and direct applications each have a length, from 1 to 730 days. Both start at 180. An application gets the length that's set when it's recorded.
- Addresses match, in a search too, without regard to capitals or a `+tag`, or to dots in a Gmail address. A plus at the start isn't a tag.
- Submitting your own candidate again doesn't extend your period, and you're shown your introduction again, even if it has only just been restored. Once it has ended, any agency may submit them, including yours.
- A refused agency isn't told when to try again. Its repeats on the same day aren't recorded.
- If a repeat isn't recorded, the recruiter is told that the employer didn't get it, and what they typed stays in the form.
- An agency sees only the name, address and position that it typed, even beside its fee, and only the interviews and the hire that fall in its own period. It never sees the employer's notes.
- A fee is the agency's rate times the first year's salary, rounded to two decimals, with halves going up.
- The credited agency sees the salary that its fee is worked out from.
- An application can be dated up to two years back. An interview or a hire can't be dated before the candidate was known, nor a payment before the hire.
- A hire that's recorded late goes by its own day. An introduction made after that day earns nothing, and both its agency and the employer see it as overturned. Striking out the hire restores it.
- The employer sees a candidate under the name and address that they were first recorded with.
- A candidate's screen lists up to ten others with the same name, and links to a search for the rest.
- While a hire stands, applications can't be added or struck out. A hire can't be struck out until its payment has been.
- The warning before an overturn names every introduction that would be lost. If those change before it's accepted, the admin is warned again.
- Striking out an application restores an introduction that it overturned. It's refused if another introduction has since been given any of the same days.
- A paused agency can't submit, but keeps its periods and its fees.
- The time zone can't be changed while that would leave an entry dated in the future. Periods keep their dates, so a new zone moves the hour at which they end.
- The currency can't be changed while any hire stands.
- A recruiter can't move to another agency or to the hiring team. They need a new account.

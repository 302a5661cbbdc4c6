# Who Introduced This Candidate

An employer's register of the candidates that recruiting agencies send it. An agency submits someone by email address, and is told at once whether its introduction stands. The employer records direct applications, interviews, hires and payments, and merges two candidates who are one person. The app draws each candidate's periods of protection, and names the agency that's owed a fee. Each fee has a statement to go with its invoice, which both sides can open and print.

NOTES.md has the rules.

## What it doesn't do
- **It goes by dates, and not by times of day.** An earlier application overturns an introduction, once an admin records it. But on the same date the first recorded wins, so an agency earns its fee for someone who applied that morning and hadn't been recorded yet.
- **Two addresses are two candidates until an admin merges them.** The employer is warned when two have the same name, but nothing is merged for them.
- **A merge never moves a fee.** It's refused if both have been hired, or if the one hire would then owe another fee or could no longer be struck out. Strike out the payment and the hire, merge, and record the hire again. If an earlier build's merge has left a hire that can't be struck out, that stays so.
- **A merge can end the link on an invoice, even a paid one.** If an agency submitted both addresses, its fee may move to the other. Its old link then says that there's no such fee, and its row under Earnings has the other name and link.
- **The order of two merges can decide a fee.** An introduction that lost in the first stays overturned, even if its winner loses in the second.
- **A merge's loser stays overturned after the reason is struck out,** such as a wrongly dated hire. To restore it, undo the merge before recording the hire again.
- **A merge can't always be undone.** The latest has to be undone first. Undoing is refused while a hire stands, or if two introductions of one candidate would then share a day, as when a loser's days have since gone to another agency at the same address. So an agency's ordinary submission can make a mistaken merge permanent. Submissions and applications since the merge go with the address that was typed. Interviews, corrections of the name and other entries stay with the candidate that was kept, whoever they were about. An agency that was refused meanwhile stays refused, and the dialog doesn't name it.
- **Striking out an application never turns a refusal into an introduction.** Its dialog names the agencies that were refused, so that the admin can ask them to submit again, but a rival may get in first. And it can't be struck out at all if two introductions would then share a day, so a mistaken one is permanent once a rival has been given the days of an introduction that it overturned.
- **Striking out a hire doesn't name the agencies that it kept out.** They stay refused, and a rival may get in first.
- **A new currency relabels struck-out hires.** Their salaries are shown in it, unconverted.
- **Reply times can tell an agency whether an address is in the register,** and roughly how long its history is, even while it's paused. They don't tell who submitted it. The differences are a few microseconds, measured on the server's own machine.
- **The two copies of a statement differ.** The hiring team's names rival agencies and direct applications, so send an agency the link, which opens its own copy, and not a printout. The link has the candidate's address in it. The server doesn't log that, but a proxy may.
- **"Record a hire" suggests the latest submission's position, even a refused one's.** So check it before saving.
- **Older invitations have no known inviter.** Disabling or demoting someone withdraws the invitations that they may no longer send, but not those from before inviters were recorded. People shows those as "Invited" with no name, and they stay until they're withdrawn by hand. So look through them after upgrading. Sending one again gives it an inviter.
- **There's no cap on waiting invitations,** so People stops loading at about 200,000 of the longest.
- **Disabling or demoting someone withdraws at most 25,000 invitations at a press.** Any more stay on People but can't be accepted, and the menu offers the same choice again. Their inviter's access can't be given back until they're gone.
- **An invitation that the mail relay refuses still shows as "Invited".** Only the server's log says that it wasn't delivered.

## Starting it
It's written in Stet. Its tests and `stet run --watch` need Node 22.15 or later.

    ADMIN_EMAIL=you@example.com ADMIN_PASSWORD=a-long-password stet run --watch

Sign in at http://127.0.0.1:8081. Set your periods, time zone and currency under Terms, add an agency with its rate and daily limit, and invite its recruiters under People. `stet run` prints each invitation in place of mailing it. Admins can demote or disable each other.

To check a change, run `stet prove --thorough` and `stet test --thorough --scripts`, and `stet accept` if a saved type has changed.

## What's proved, and what's only tested
An entry *stands* unless it has been struck out or overturned. A candidate's history is *sound* if no two standing introductions share a day, at most one hire and one payment stand, the hire credits the agency in force on its day, and the payment isn't dated before the hire.

The proofs are about one candidate's history at a time, or two in a merge. Everything between that and the screen is only tested: finding the right candidate, passing on what was typed, and gathering the lists. So where a rule below says that something is accepted, the server may still refuse it for another reason, such as a date in the future or the person's role.

**Proved of a candidate's history**
- A hire owes a fee exactly when an introduction is in force on its day. The fee goes to that agency, at the introduction's rate, correctly rounded.
- No fee is owed while a direct application that's dated before the introduction is still running. One from the introduction's own day, or later, doesn't stop the fee.
- A submission becomes an introduction exactly when the candidate hasn't been hired, and no standing introduction or application has days left.
- The answer to a submission is always about one of the agency's own, and is never an overturned introduction. An agency that holds the candidate is never refused, and one that has been refused that day isn't recorded as refused again.
- An introduction is overturned exactly when the hire is dated before it, it was made while an application from an earlier day was running, or it has lost in a merge. Every introduction that a new application or hire would overturn is found. Naming them in the warning is only tested.
- An application is accepted unless a hire stands. An interview is accepted if the candidate was known by its day, and so is a hire unless one already stands. A payment is accepted if a fee is unpaid and it isn't dated before the hire. Each is then added just as it was given. Otherwise it's refused, and nothing changes.
- Striking out changes just that entry, unless it's a merge. It's refused only for a submission, a name's correction, an entry that's already struck out, an application while a hire stands, or a hire while its payment stands, or if two introductions would then share a day. That last is checked on every call.
- Correcting a name adds one entry with the old name and the new, or nothing if they're the same. It changes no period, fee or payment, nor whether the candidate can be submitted.

**Proved of a merge, at the moment that it's made**
- The same introductions stand whichever of the two is kept. With three candidates, the order of the merges can matter.
- No two of those introductions share a day, and none was made after the hire or during an earlier application.
- A standing introduction loses only to something that came no later: the hire, or an application or a standing introduction that was still running.
- The result has the kept candidate's name and address, every entry of both, and the merge. No entry changes, except that an introduction can lose, so no refusal becomes an introduction.
- A hire keeps its fee and its payment. The fee may then rest on another of the same agency's introductions, which changes the name and the link in that agency's Earnings.
- A merge is refused if both have been hired, and accepted if neither has. With one hire, two things are checked on every call: that the fee stays the same, and that striking out the hire wouldn't make two introductions share a day. That nothing else stops it is only tested.
- Only the latest merge can be undone, and not while a hire stands. The other candidate gets back their name, address and link, and the entries that came under their addresses. The rest stay, and both get the struck-out merge.
- Undoing restores what the merge overturned, unless that candidate's own application overturns it. That no two introductions then share a day is checked on every call, and that nothing else stops an undoing is only tested.
- Only an admin merges or undoes, with a reason and in their own name, and the histories stay sound.

**Proved of every other change**
- A sound history stays sound.
- The candidate's address and earlier entries stay as they were, apart from being struck out. Their name changes only with a correction that has both names right.
- Only an admin's change can overturn an introduction.
- No submission is recorded once its agency's count for the day has reached its limit. Keeping that count is only tested.
- Each entry is made by someone who may make it, in their own name, and never by a paused agency. A submission or a correction is dated today, and no entry is dated after the day that it's made.
- An introduction gets the current length and its agency's current rate, and an application gets the current length.
- Only an admin strikes out an entry, with a reason and in their own name.
- Only an admin changes the terms or the agencies, and only the hiring team says which agency a recruiter works for. Only the hiring team records an invitation's sender, which is always themselves. Who may invite people and give roles is only tested.

**Proved of what an agency is shown**
- An agency's Submissions have a row for an entry exactly when it's that agency's own. A refusal's row has only what the agency sent, and when.
- An introduction's row tells just three things about the rest of the history: whether it has been overturned, whether the hire falls in its period, and the last interview in its period. It doesn't say what overturned it. So no note can change it, and a rival can only by winning in a merge.
- Its Earnings have a row exactly when the hire credits it. The words in that row are the agency's own, and the figures and days are those of the hire and the payment.
- Correcting a name changes no row of either list.
- Once an agency's count for the day has reached its limit, its submissions don't get as far as looking up the candidate.
- That a recruiter is sent their own agency's rows, and all of them, is only tested.

**Proved of a statement**
- The hiring team's copy exists exactly when the candidate has a row under Fees. It has that row's agency, name, position, day, salary, rate, fee and payment. That the row itself is there, and matches the hire and the payment, is only tested.
- The hiring team's copy lists just the submissions, applications, interviews and hire that aren't struck out, through the day of the hire, oldest day first. The order on one date is only tested.
- An agency's copy exists exactly when it has a row under Earnings with that address, and it has all of that row unchanged.
- An agency's copy lists less: just its own submissions of that address, and the interviews and the hire while one of those was in force. That they're in order, and listed once each, is only tested.
- In both, a submission has its sender and its outcome, and an introduction is marked exactly when it was in force for the hire. Looking up the agencies' names for the hiring team is only tested.
- A recruiter never gets the hiring team's copy, or another agency's.
- Opening a statement records nothing, since the compiler doesn't let a query write.

**Where the proofs stop**
- They take each saved history to be sound. They trust Stet's store, and its sign-in to say who is calling.
- Those about changes to a history are made where it's saved, in `access.save`, `save_merged` and `save_apart`. The compiler checks that no other code can make a saved history, and that only src/access.stet and the rules can open one. That none is removed except by a merge, or put in another's place, is only checked on each write.
- Any of the server's code can read the indexes, which say which agencies submitted an address, on which days, which addresses are one candidate's, and their current name. That none of this reaches an agency is only tested.

**Checked as it runs**
- `State.rules` and `State.invariants` check on every write all that's proved of every other change. For a merge or its undoing they check who made it, that it keeps every entry and that the histories are sound, but not who should have won.
- Accepting an invitation checks that its sender, if it has one, may still send it.
- The store refuses any write that would give an address, or a merged candidate's link, to two candidates.
- A new build tests that every saved history is sound, and doesn't start if one isn't.

**Only tested**
- That the server accepts what it should, saves it as it was typed, and shows each person the right rows and statements. 128 drawn histories of 120 steps are played against a plain model, with changes of terms, time zone, rates, limits and names, pauses and power cuts. Another 128, of 80 steps, merge and part three candidates too.
- That no reply tells an agency about a rival, the employer's notes, a corrected name, or an interview or a hire outside its period, apart from what's said below. Scenes are played twice with a different secret, and the agency's replies are compared.
- Races. Two or three people act at once, in some hundreds of runs each. With three, the ending has to be the model's for some order.
- Matching addresses, in submissions and searches, and working out today in the employer's time zone. The proofs take both as given. A recruiter's search runs in their page, on the rows that they've already been sent.
- That an admin overturns only the introductions that they were warned of, that nobody is warned of an entry that would be refused anyway, and that a merge does what its preview showed.
- That a merge's loser stays overturned whatever else is struck out, and that any of the addresses or links leads to the merged candidate.
- That entries are numbered in the order they were recorded, which settles a tie on one date, and that a strike from an old screen hits the entry that it showed.
- Which submissions count toward a daily limit, and that the answer at the limit is the same for every candidate.
- That the currency stays while a hire stands, that a new time zone leaves no entry in the future, and that a recruiter stays with one agency.
- That an invitation works only while its sender may still send it, and that People has the right senders and counts. Drawn runs of 30 changes to accounts are played against a plain model, and every link is tried.
- Accounts, lost replies and restarts, disabling someone who has sent over 25,000 invitations, a register of 10,000 candidates, 100 merged into one, a statement of 2,000 interviews, and stores from before there were daily limits, merges or senders of invitations.
- That the employer's screens still load after one agency has sent 100,000 of the largest submissions. That's slow/flooded_register.py, which you run by hand, and the other tests have a small version. An agency's own list isn't sent in pages, so it does grow.
- Everything on the screens, including the totals, the timeline, the agencies named before a strike, a statement's printout, that nobody else's change alters an open form's fields, and that long words wrap.

A refusal does tell an agency that the candidate is known, and by trying every day it can find out when they come free. An overturned introduction tells it that something came first, but not what. No agency is told of a merge, but one that submits two addresses of a merged candidate can work it out from a repeat's answer, or from its fee moving to the other address. A test checks that a rival's submission sends nothing to an open page, but none checks what the time that a reply takes gives away.

## Reading the code
- src/register/ has the rules, as plain functions. Start with entry.stet and candidate.stet. Merges are in merging.stet, pooling.stet and undoing.stet, and statements in statement.stet and agency_view.stet. The claims are stated in the terms of definitions.stet, rules.stet and secrecy.stet.
- src/state.stet has the saved data, src/entry_rules.stet says who may record what, and src/access.stet says who may see it. The rest of src/ serves the page.
- share/ has what both the server and the page use, including the rule for matching addresses.
- site/src/ is the page. Its tables, dialogs, menus, tooltips, toasts and pickers are Stet's own parts. The timeline is drawn by hand, since there's no part for charts. It doesn't use tabs, since each section has an address of its own. A statement's story is a plain list and not a data table, since it has one order and is printed whole.

## Putting it online
Stet's pages are experimental, and `stet doc KNOWN.pages` lists their known bugs.

For a hosting service, run `stet release --verify --target x86_64-linux-gnu` and then `stet deploy docker`, which adds a Dockerfile and out/backup. Ship everything in out/, and give it these settings. `stet doc DEPLOY BACKUPS` has the rest.
- HOST=0.0.0.0 serves other machines, and PORT is 8080 by default. HOSTS lists the names that people call it by, separated by commas, such as notes.example.com or a router's nas.lan or nas.fritz.box. The server refuses any other, apart from an address or a local name such as localhost.
- STET_BEHIND_PROXY=https says that a proxy in front of it handles TLS. With no proxy, as on a local network, set it to `none`. Passwords and cookies then travel unencrypted.
- DATA is the folder that it saves in, which has to be on a disk that lasts. After the first start, set DATA_THERE=1, so that it won't start empty if that disk is missing. Back it up with `out/backup --from FOLDER --to NEW_FOLDER`, and never with cp.
- ADMIN_EMAIL and ADMIN_PASSWORD add an admin. Use an address that's yours, since its mail can reset the password. If no admin can sign in, a new address adds another.
- SMTP is the mail relay's HOST:PORT, and SMTP_LOGIN is user:password@HOST if it needs a login. MAIL_FROM is the sender's address, and SITE_URL is where a mail's links lead.

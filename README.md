# Who Introduced This Candidate

An employer's register of the candidates that recruiting agencies send it. An agency submits someone by email address, and is told at once whether its introduction stands. The employer records direct applications, interviews, hires and payments, and merges two candidates who are one person. The app draws each candidate's periods of protection, and names the agency that's owed a fee. Each fee has a statement to go with its invoice, which both sides can open and print.

NOTES.md has the rules.

## What it doesn't do
- **It goes by dates, and not by times of day.** An earlier application overturns an introduction, once an admin records it. But on the same date the first recorded wins, so an agency earns its fee for someone who applied that morning and hadn't been recorded yet.
- **Two addresses are two candidates until an admin merges them.** The employer is warned when two have the same name, but nothing is merged for them.
- **A merge never moves a fee.** It's refused if both have been hired, or if the one hire would then owe another fee or could no longer be struck out. Strike out the payment and the hire, merge, and record the hire again. If an earlier build's merge has left a hire that can't be struck out, that stays so.
- **A merge can't always be undone.** The latest has to be undone first. Undoing is refused while a hire stands, or if two introductions of one candidate would then share a day, as when a loser's days have since gone to another agency at the same address. Submissions and applications since the merge go with the address that was typed. Interviews, corrections of the name and other entries stay with the candidate that was kept, whoever they were about.
- **Striking out an application never turns a refusal into an introduction.** Its dialog names the agencies that were refused, so that the admin can ask them to submit again, but a rival may get in first. And it can't be struck out at all if two introductions would then share a day.
- **The two copies of a statement differ.** The hiring team's names rival agencies and direct applications, so send an agency the link, which opens its own copy, and not a printout. The link has the candidate's address in it. The server doesn't log that, but a proxy may.

## Starting it
It's written in Stet. Its tests and `stet run --watch` need Node 22.15 or later.

    ADMIN_EMAIL=you@example.com ADMIN_PASSWORD=a-long-password stet run --watch

Sign in at http://127.0.0.1:8081. Set your periods, time zone and currency under Terms, add an agency with its rate and daily limit, and invite its recruiters under People. `stet run` prints each invitation in place of mailing it. Admins can demote or disable each other.

To check a change, run `stet prove --thorough` and `stet test --thorough --scripts`, and `stet accept` if a saved type has changed.

## What's proved, and what's only tested
**Proved of a candidate's history**
- A hire owes a fee exactly when an introduction is in force on its day. The fee goes to that agency at its rate, correctly rounded, and never while an earlier direct application is still running.
- A submission for someone who is held or hired gains no introduction, and one for anybody else gains one. The answer is always an entry of the agency's own, and never an overturned introduction. An agency that holds the candidate never gets a refusal, and one that has been refused that day isn't recorded as refused again.
- An introduction is overturned exactly when a hire has an earlier day, an application from an earlier day was still running, or it has lost in a merge. Every introduction that an application or a hire would overturn is found. Putting them in the warning is only tested.
- An application is accepted unless a hire stands. An interview is accepted if the candidate was known by its day, and so is a hire unless one already stands. A payment is accepted if a fee is unpaid and it isn't dated before the hire. Each is then added just as it was given. Otherwise it's refused, and nothing changes.
- A strike of anything but a merge changes just its own entry. It's refused only if that's a submission or a name's correction, is already struck out or is frozen by a hire or a payment, or if two introductions would then share a day. That last test is made on the result, on every call.
- Correcting a name adds one entry with the old name and the new, or nothing if they're the same. It changes no introduction's days in force, no fee or payment, nor whether the candidate can be submitted.

**Proved of a merge**
- The same introductions stand whichever candidate is kept, and no two share a day. None stands that came after the hire, or during an application.
- An introduction that stood still does, unless a hire, or an application or a standing introduction that was still running, came no later than it did.
- The result has the kept candidate's name and address, every entry of both, and the merge. Those entries change only by losing in it, so a hire keeps its fee and its payment, and no refusal becomes an introduction.
- It's refused if both have been hired, and accepted if neither has. With one hire, it checks on every call that the fee is still the holder's, and that striking out the hire would give no two introductions a day. That it's then accepted is only tested.
- Undoing needs the latest merge, and no standing hire. It gives each entry to the candidate who has its address, as it would have been but for that merge, and gives the struck-out merge to both. The other candidate gets back their name, address and id. That no two introductions then share a day is checked on every call, and that nothing else stops it is only tested.
- Only an admin merges or undoes, with a reason and in their own name, and the histories stay sound.

**Proved of every other mutation**
- It keeps a history sound: no two standing introductions share a day, a hire credits the agency in force, there's at most one hire and one payment, and a payment isn't dated before its hire.
- The candidate's address and earlier entries stay as they were, apart from being struck out. Their name changes only with a correction that has both names right.
- An introduction that stood still stands, unless the caller is an admin.
- No submission is recorded once its agency's count for the day has reached its limit. Keeping that count is only tested.
- Each entry is made by someone who may make it, in their own name, and never by a paused agency. A submission or a correction is dated today, and no entry is dated after the day that it's made.
- An introduction gets the current length and its agency's current rate, and an application gets the current length.
- Only an admin strikes out an entry, with a reason and in their own name.
- Only an admin changes the terms or the agencies, and only staff say which agency a recruiter works for.

**Proved of each row that an agency is shown**
- An entry becomes a row exactly when it's that agency's own. A refusal's row has only what the agency sent, and when.
- An introduction's row depends on only three things in the rest of the history: whether an application or a hire came before it, whether a hire falls in its period, and the last interview in its period. So no rival's entry and no note can change it, unless it loses in a merge. Then it has the same row as after an earlier application.
- An agency is shown an earning exactly when the hire credits it. The words in it are that agency's own, and the figures and days are those of the hire and the payment.
- Correcting a name changes no submission's row and no earning.
- An agency whose count has reached its limit gets no answer about a candidate from `access.submit`, since no route may then call that.

**Proved of a statement**
- The hiring team's copy exists exactly when the candidate has a row under Fees. It has that row's agency, name, position, day, salary, rate, fee and payment.
- An agency's copy exists exactly when it has a row under Earnings with that address, and it has all of that row unchanged. Nobody but the hiring team gets anything except their own agency's copy.
- The hiring team's copy lists just the submissions, applications, interviews and hire that aren't struck out, through the day of the hire, oldest day first. A submission has its sender and its outcome, and an introduction is marked exactly when it was in force for the hire. The order on one date is only tested.
- Of those, an agency's copy lists just its own submissions of that address, and the interviews and the hire while one of them was in force.
- Finding the candidate from a link, and looking up the agencies' names for the hiring team, are only tested. Opening a statement is a query, which the compiler doesn't let write.

**Where the proofs stop**
- They take each saved history to be sound, and trust Stet's store, and its sign-in to say who is calling.
- Those about mutations are made at `access.save`, `save_merged` and `save_apart`, apart from the one about the terms, the agencies and the recruiters. The compiler checks that no other code can make a candidate's row, and that only src/access.stet and the rules can open one. That no row is removed except by a merge, or put in another's place, is only checked on each write.
- Any code can read the indexes, which say which agencies submitted an address, on which days, which addresses are one candidate's, and their current name. That no route passes this on is only tested.
- They say what a history accepts, but a route could still refuse a valid request or pass on the wrong values. They cover each row of an agency's lists, but not how a route gathers, orders and sends those. Both are only tested.

**Checked as it runs**
- `State.rules` and `State.invariants` check on every write all that's proved of every other mutation. For a merge or its undoing they check who made it, that it keeps every entry and that the histories are sound, but not who should have won.
- The store refuses any write that would give an address, or a merged candidate's link, to two candidates.
- A new build tests that every saved history is sound, and doesn't start if one isn't.

**Only tested**
- That the routes accept what they should, save it as it was typed, and show each person the right rows and statements. 128 drawn histories of 120 steps are played against a plain model, with changes of terms, time zone, rates, limits and names, pauses and power cuts. Another 128, of 80 steps, merge and part three candidates too.
- That no route tells an agency about a rival, the employer's notes, a corrected name, or an interview or a hire outside its period, apart from what's said below. Scenes are played twice with a different secret, and the agency's replies are compared.
- Races. Two or three people act at once, in some hundreds of runs each. With three, the ending has to be the model's for some order.
- Matching addresses, in submissions and searches, and working out today in the employer's time zone. The proofs take both as given.
- That an admin overturns only the introductions that they were warned of, and that a merge does what its preview showed.
- That a merge's loser stays overturned whatever else is struck out, and that any of the addresses or links leads to the merged candidate.
- That entries are numbered in the order they were recorded, which settles a tie on one date, and that a strike from an old screen hits the entry that it showed.
- Which submissions count toward a daily limit, and that the answer at the limit is the same for every candidate.
- That the currency stays while a hire stands, that a new time zone leaves no entry in the future, and that a recruiter stays with one agency.
- Accounts, lost replies and restarts, a register of 10,000 candidates, 100 merged into one, a statement of 2,000 interviews, and stores from before there were daily limits or merges.
- That the employer's screens still load after one agency has sent 100,000 of the largest submissions. That's slow/flooded_register.py, which you run by hand, and the other tests have a small version. An agency's own list isn't sent in pages, so it does grow.
- Everything on the screens, including the totals, the timeline, the agencies named before a strike, a statement's printout, and that long words wrap.

A refusal does tell an agency that the candidate is known, and by trying every day it can find out when they come free. An overturned introduction tells it that something came first, but not what. No agency is told of a merge, but one that submits two addresses of a merged candidate gets a repeat's answer, and can work it out. A test checks that a rival's submission sends nothing to an open page, but none checks what the time that a reply takes gives away.

## Reading the code
- src/register/ has the rules, as plain functions. Start with entry.stet and candidate.stet. Merges are in merging.stet, pooling.stet and undoing.stet, and statements in statement.stet and agency_view.stet. The claims are stated in the terms of definitions.stet, rules.stet and secrecy.stet.
- src/state.stet has the saved data, src/entry_rules.stet says who may record what, and src/access.stet says who may see it. The rest of src/ serves the page.
- site/src/ is the page. Its tables, dialogs, menus, tooltips, toasts and pickers are Stet's own parts. The timeline is drawn by hand, since there's no part for charts. It doesn't use tabs, since each section has an address of its own. A statement's story is a plain list and not a data table, since it has one order and is printed whole.

## Putting it online
Stet's pages are experimental, and `stet doc KNOWN.pages` lists their known bugs.

For a hosting service, run `stet release --verify --target x86_64-linux-gnu` and then `stet deploy docker`, which adds a Dockerfile and out/backup. Ship everything in out/, and give it these settings. `stet doc DEPLOY BACKUPS` has the rest.
- HOST=0.0.0.0 serves other machines, and PORT is 8080 by default. HOSTS lists the names that people call it by, separated by commas, such as notes.example.com or a router's nas.lan or nas.fritz.box. The server refuses any other, apart from an address or a local name such as localhost.
- STET_BEHIND_PROXY=https says that a proxy in front of it handles TLS. With no proxy, as on a local network, set it to `none`. Passwords and cookies then travel unencrypted.
- DATA is the folder that it saves in, which has to be on a disk that lasts. After the first start, set DATA_THERE=1, so that it won't start empty if that disk is missing. Back it up with `out/backup --from FOLDER --to NEW_FOLDER`, and never with cp.
- ADMIN_EMAIL and ADMIN_PASSWORD add an admin. Use an address that's yours, since its mail can reset the password. If no admin can sign in, a new address adds another.
- SMTP is the mail relay's HOST:PORT, and SMTP_LOGIN is user:password@HOST if it needs a login. MAIL_FROM is the sender's address, and SITE_URL is where a mail's links lead.

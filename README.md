# Who Introduced This Candidate

This web app is for an employer that hires through several recruiting agencies, and has to know which of them to pay. An agency submits a candidate by email address, and is told at once whether it came first. If it did, its *introduction* is protected for a set number of days, and a hire in that time owes it a fee, which is its rate times the first year's salary. No agency is told who else submitted someone.

The employer records direct applications, interviews, hires and payments. The app draws each candidate's periods of protection, names the agency that's owed, and gives both sides a statement to go with the invoice.

## From an empty register to a fee
The app is written in Stet, so you need the `stet` command. Start it from this folder:

    ADMIN_EMAIL=you@example.com ADMIN_PASSWORD=a-long-password stet run

It's ready when it prints `ready 8080`. It saves the register in data/, and prints its mail in place of sending it.

1. Open http://127.0.0.1:8080, and sign in as `you@example.com` with `a-long-password`. You're the employer's admin.
2. Under **Agencies**, press **Add an agency**. Enter the name `North` and the rate `20`, and press **Add agency**.
3. Under **People**, press **Invite someone**. Enter `Nora` and `nora@example.com`, leave her role as Recruiter, choose North, and press **Invite**.
4. The terminal prints her link, which begins `http://127.0.0.1:8080/reset#`. Open it in a private window, so that you stay signed in too. Enter `noras-long-password`, press **Set password** and then **Sign in with it**, and sign in as her.
5. As Nora, enter `jane@example.org`, `Jane Doe` and the position `Welder`, and press **Submit**. She's told "Your introduction of Jane Doe stands".
6. Back in your own window, open Jane Doe under **Candidates**, and press **Record a hire**. Enter the salary `50000`, and press **Record the hire**. Her screen says "North is owed $10,000.00".
7. Under **Fees**, follow **Statement** in her row. It shows the fee of $10,000.00, and the introduction that earned it. Nora has her own copy under **Earnings**.

Before you use it for real, set your periods, time zone and currency under **Terms**. They start at 180 days, UTC and US dollars. You can invite your hiring team and more admins under **People**, and admins can demote or disable each other. NOTES.md has the rules in full.

## What's proved, and what's only tested
The proofs are about one candidate's history at a time, or two in a merge. They trust Stet's store and its sign-in, and take each saved history to obey the first point below, which the server checks on every write and when a new build starts. An entry *stands* unless it has been struck out or overturned.

These things are proved:
- No change leaves two standing introductions that share a day, two standing hires or payments, or a hire that credits anyone but the agency in force on its day. Where a strike or an undone merge would share a day, or a merge would change a fee, that's checked on every call, and the change is refused.
- A submission becomes an introduction exactly when the candidate hasn't been hired, and no standing introduction or application has days left.
- A hire owes a fee exactly when an introduction is in force on its day, at that introduction's rate and correctly rounded. It owes none while a direct application that's dated before the introduction is still running.
- A change to a history keeps every entry, though it may strike one out or overturn it. That no whole history is removed except by a merge, or put in another's place, is only checked on each write.
- Each entry is made by someone who may make it, in their own name, and isn't dated after the day that it's made. Only an admin overturns an introduction, strikes out an entry, merges candidates, or changes the terms or the agencies.
- When two candidates are merged, the same introductions stand whichever is kept, and one loses only to something that came no later.
- The rows that a history gives an agency are for its own submissions and fee. Of the rest, a submission's row tells only whether it was overturned, whether the hire falls in its period, and the last interview in that period.
- A statement has the same figures as its fee's row, and a recruiter never gets the hiring team's copy or another agency's.

Everything between a history and the screen is only tested. That includes matching addresses, working out today's date, finding the right candidate, saving what was typed, counting toward a daily limit, the warnings, the invitations, and sending each person the right rows and nothing else. So the server may still refuse a call for a reason that the proofs don't mention.

The tests compare long random histories with a plain model, have several people act at once, and play scenes twice with a different secret to see whether an agency's replies differ. They also read back the screens, follow the example above, and run the built server on large registers and on older builds' data. None checks what the time that a reply takes gives away.

## Limits
- **It goes by dates, and not by times of day.** An earlier application overturns an introduction, once an admin records it. But on the same date the first recorded wins, so an agency earns its fee for someone who applied that morning and hadn't been recorded yet.
- **Two addresses are two candidates until an admin merges them.** The employer is warned when two have the same name, but nothing is merged for them.
- **A merge never moves a fee.** It's refused if both have been hired, or if the one hire would then owe another fee or could no longer be struck out. Strike out the payment and the hire, merge, and record the hire again. If an earlier build's merge has left a hire that can't be struck out, that stays so.
- **A merge can end the link on an invoice, even a paid one.** If an agency submitted both addresses, its fee may move to the other. Its old link then says that there's no such fee, and its row under Earnings has the other name and link.
- **The order of two merges can decide a fee.** An introduction that lost in the first stays overturned, even if its winner loses in the second.
- **A merge's loser stays overturned after the reason is struck out,** such as a wrongly dated hire. To restore it, undo the merge before recording the hire again.
- **A merge can't always be undone.** The latest has to be undone first. Undoing is refused while a hire stands, or if two introductions of one candidate would then share a day, as when a loser's days have since gone to another agency at the same address. So an agency's ordinary submission can make a mistaken merge permanent. Submissions and applications since the merge go with the address that was typed. Interviews, corrections of the name and other entries stay with the candidate that was kept, whoever they were about. An agency that was refused meanwhile stays refused, and the dialog doesn't name it.
- **Striking out an application never turns a refusal into an introduction.** Its dialog names the agencies that were refused, so that the admin can ask them to submit again, but a rival may get in first. And it can't be struck out at all if two introductions would then share a day, so a mistaken one is permanent once a rival has been given the days of an introduction that it overturned.
- **Striking out a hire doesn't name the agencies that it kept out.** They stay refused, and a rival may get in first.
- **A new currency relabels struck-out hires.** Their salaries are shown in it, unconverted.
- **An agency can work some things out.** A refusal tells it that the candidate is known, and by trying every day it can find out when they come free. An overturned introduction tells it that something came first, but not what. If it submits two addresses of a merged candidate, a repeat's answer or a fee that moves can show it the merge.
- **Reply times can tell an agency whether an address is in the register,** and roughly how long its history is, even while it's paused. They don't tell who submitted it. The differences are a few microseconds, measured on the server's own machine.
- **An agency's own list isn't sent in pages,** so it grows with every submission.
- **The two copies of a statement differ.** The hiring team's names rival agencies and direct applications, so send an agency the link, which opens its own copy, and not a printout. The link has the candidate's address in it. The server doesn't log that, but a proxy may.
- **"Record a hire" suggests the latest submission's position, even a refused one's.** So check it before saving.
- **Older invitations have no known inviter.** Disabling or demoting someone withdraws the invitations that they may no longer send, but not those from before inviters were recorded. People shows those as "Invited" with no name, and they stay until they're withdrawn by hand. So look through them after upgrading. Sending one again gives it an inviter.
- **There's no cap on waiting invitations,** so People stops loading at about 200,000 of the longest.
- **Disabling or demoting someone withdraws at most 25,000 invitations at a press.** Any more stay on People but can't be accepted, and the menu offers the same choice again. Their inviter's access can't be given back until they're gone.
- **An invitation that the mail relay refuses still shows as "Invited".** Only the server's log says that it wasn't delivered.

## Working on it
To check a change, run `stet prove --thorough` and `stet test --thorough --scripts`, and `stet accept` if a saved type has changed. The tests need Node 22.15 or later. So does `stet run --watch`, which follows your edits at http://127.0.0.1:8081. One more test, slow/flooded_register.py, is run by hand. AGENTS.md says what to keep in mind.

- src/register/ has the rules, as plain functions. Start with entry.stet and candidate.stet. The claims are stated in the terms of definitions.stet, rules.stet and secrecy.stet.
- src/state.stet has the saved data, src/entry_rules.stet says who may record what, and src/access.stet says who may see it. The rest of src/ serves the page.
- share/ has what both the server and the page use, including the rule for matching addresses.
- site/src/ is the page. Its tables, dialogs, menus, tooltips, toasts and pickers are Stet's own parts. The timeline is drawn by hand, since there's no part for charts. It doesn't use tabs, since each section has an address of its own. A statement's story is a plain list and not a data table, since it has one order and is printed whole.

## Putting it online
Stet's pages are experimental, and `stet doc KNOWN.pages` lists their known bugs.

For a hosting service, run `stet release --verify --target x86_64-linux-gnu` and then `stet deploy docker`, which adds a Dockerfile and out/backup. Ship everything in out/, and give it these settings. `stet doc DEPLOY BACKUPS` has the rest.
- HOST=0.0.0.0 serves other machines, and PORT is 8080 by default. HOSTS lists the names that people call it by, separated by commas, such as notes.example.com or a router's nas.lan or nas.fritz.box. The server refuses any other, apart from an address or a local name such as localhost.
- STET_BEHIND_PROXY=https says that a proxy in front of it handles TLS. With no proxy, as on a local network, set it to `none`. Passwords and cookies then travel unencrypted.
- DATA is the folder that it saves in, which has to be on a disk that lasts. After the first start, set DATA_THERE=1, so that it won't start empty if that disk is missing. Back it up with `out/backup --from FOLDER --to NEW_FOLDER`, and never with cp.
- ADMIN_EMAIL and ADMIN_PASSWORD add an admin. Use an address that's yours, since its mail can reset the password. If no admin can sign in, a new address adds another.
- SMTP is the mail relay's HOST:PORT, and SMTP_LOGIN is user:password@HOST if it needs a login. MAIL_FROM is the sender's address, and SITE_URL is where a mail's links lead.

# Who Introduced This Candidate

An employer's register of the candidates that recruiting agencies send it. An agency submits someone by email address, and is told at once whether its introduction stands. The employer records direct applications, interviews, hires and payments. The app draws each candidate's periods of protection, and names the agency that's owed a fee.

NOTES.md has the rules, and the questions that the brief left open.

## Starting it
It's written in Stet. Its tests and `stet run --watch` need Node 22.15 or later.

    ADMIN_EMAIL=you@example.com ADMIN_PASSWORD=a-long-password stet run --watch

Sign in at http://127.0.0.1:8081. Set your periods, time zone and currency under Terms, add an agency, and invite its recruiters under People. `stet run` prints each invitation in place of mailing it. Admins can demote or disable each other.

To check a change, run `stet prove --thorough` and `stet test --thorough --scripts`, and `stet accept` if a saved type has changed.

## What's proved, and what's only tested
**Proved**
- A hire owes a fee exactly when an introduction is in force on its day. The fee goes to that agency at its rate, correctly rounded, and never while an earlier direct application is still running.
- A submission for someone who is held or hired gains no introduction, and one for anybody else gains one. Turning away a paused agency before that is only tested.
- Each way of changing a history keeps it sound: no two standing introductions share a day, a hire credits the agency in force, and there's at most one hire and one payment. Earlier entries stay as they were, apart from being struck out. Striking out avoids a shared day by checking its own result on every call.
- An entry is only turned into a row of an agency's list if it's that agency's own, and a refusal's row is the same whatever else is in the history.
- Only an admin changes the terms or the agencies, and only staff say which agency a recruiter works for.

**Checked on every write,** by `State.rules`
- Every history is sound, and nothing in it is edited or deleted.
- Each entry is made by someone who may make it. A submission is dated today, and nothing is dated later.

**Only tested**
- That no route tells an agency about a rival. Scenes are played twice with a different secret, and the agency's replies are compared. The compiler also checks that only src/access.stet and the rules can open a saved candidate.
- Matching addresses, working out today and a period's last day, and giving an introduction the current terms.
- That a valid application, interview, hire or payment is accepted, and saved as it was typed.
- Accounts, races, lost replies and restarts, and a register of 10,000 candidates.
- Everything on the screens, including the totals and the timeline.

A refusal does tell an agency that the candidate is known, and by trying every day it can find out when they come free.

## Reading the code
- src/register/ has the rules, as plain functions. Start with entry.stet and candidate.stet.
- src/state.stet has the saved data, and src/access.stet says who may see it. The rest of src/ serves the page.
- site/src/ is the page. Its tables, dialogs, menus, tooltips, toasts and zone picker are Stet's own parts. The timeline is drawn by hand, since there's no part for charts. It doesn't use tabs, since each section has an address of its own.

## Putting it online
Stet's pages are experimental, and `stet doc KNOWN.pages` lists their known bugs.

For a hosting service, run `stet release --verify --target x86_64-linux-gnu` and then `stet deploy docker`, which adds a Dockerfile and out/backup. Ship everything in out/, and give it these settings. `stet doc DEPLOY BACKUPS` has the rest.
- HOST=0.0.0.0 serves other machines, and PORT is 8080 by default. HOSTS lists the names that people call it by, separated by commas, such as notes.example.com or a router's nas.lan or nas.fritz.box. The server refuses any other, apart from an address or a local name such as localhost.
- STET_BEHIND_PROXY=https says that a proxy in front of it handles TLS. With no proxy, as on a local network, set it to `none`. Passwords and cookies then travel unencrypted.
- DATA is the folder that it saves in, which has to be on a disk that lasts. After the first start, set DATA_THERE=1, so that it won't start empty if that disk is missing. Back it up with `out/backup --from FOLDER --to NEW_FOLDER`, and never with cp.
- ADMIN_EMAIL and ADMIN_PASSWORD add an admin. Use an address that's yours, since its mail can reset the password. If no admin can sign in, a new address adds another.
- SMTP is the mail relay's HOST:PORT, and SMTP_LOGIN is user:password@HOST if it needs a login. MAIL_FROM is the sender's address, and SITE_URL is where a mail's links lead.

# Questions From the Whole Room

A question queue for talks, which favors people who haven't had an answer yet. The audience asks questions and backs the ones they want to hear. A person's backing counts in full until one of their picks is answered, then for ½, then ⅓, so a large faction can't fill the hour.

- **The host** starts a talk, puts the next question on stage, and marks it answered or sets it aside. They see how many people are still unserved, and can download the questions.
- **The audience** signs in and joins by a six-character code, or by scanning the screen.
- **The public screen** shows what's being answered and what comes next. It needs no account.

[NOTES.md](NOTES.md) has the rules, and the questions that the spec left open.

## Starting it
It's written in Stet. These need Node 22.15 or later, and the tests also use Chromium and Python 3.

    stet run --watch       # serves it at http://127.0.0.1:8081, and prints the codes that it would mail
    stet test --scripts    # runs the tests
    stet prove             # proves the claims

Anyone can create an account, with a code that's mailed to them, and anyone with an account can host. To try a built server with no mail relay, set SMTP=log. Staff can invite and disable members. Admins give roles, and can demote or disable each other.

## What's proved
For any list of questions and their backers (src/ranking.stet, src/fairness.stet, src/reach.stet):
- The queue has just the waiting questions, heaviest first, with the oldest winning a tie. Each weight is the exact sum of 1, ½, ⅓ and so on.
- A faction whose members have each had *n* answers comes behind a group that has had none, unless it's at least *n* + 1 times as large.
- A question that's set aside leaves every weight as if it had never been asked.
- The people found to be unserved are exactly those who back something and have had no answer.

For every change that the server can save (src/state.stet):
- Only the question at the head of the queue goes on stage, and never beside another.
- Only a question on stage becomes answered, and it then stays answered.
- People change only their own backing, and only while the question is waiting.
- Only the host changes a talk or moves its questions.
- A question is never reworded. Only its asker removes it, and only if it's waiting and nobody else backs it.
- No question or backing changes while its talk is ended.

## What's only tested
- Finding a talk's questions, their backers and the one on stage among the saved rows, and turning the queue and the counts into what's shown. These are compared with a plain model on random talks, and on the built server with 200 people and 1,000 questions. That run has no pages open, so it doesn't measure live updates to a full room.
- That the server accepts what the rules allow, and explains each refusal.
- That no reply says who backs a question or who asked an unsigned one, and that outsiders can't read one that's set aside.
- Races, lost replies, crashes and restarts, and everything on the page.
- The QR code, against known check bytes and a stored picture. It hasn't been scanned with a real phone.

## Limits
- A person is an account, so someone with two email addresses counts twice.
- Unsigned isn't anonymous. The server's saved data says who asked and backed what, and in a small room the weights may let people guess.
- A question shows as soon as it's asked. The host can set it aside, but doesn't approve it first.
- About 600 accounts an hour can be created from one network address, so a larger audience on one Wi-Fi should sign up beforehand.

## The code
src/ is the server, site/ is the page, and share/ is open to both. Start at src/ranking.stet for the order, src/state.stet for the data and its rules, and src/access.stet for who sees what. The tables of questions and backing are private fields of State, and not `Private` rows, since those don't hide their owner, and here the owner is the secret.

The page uses Stet's look, icons, avatar, tabs, dialog, menus, toasts, tooltips and relative_time. It leaves out extra/data_table and extra/sortable, since the queue is a list whose order nobody may change, and combobox, since a similar question is there to be backed and not to fill the field. It has no shortcuts, since a stray key could mark a question answered for good.

## Putting it online
Stet's pages are experimental, and `stet doc KNOWN.pages` lists their known bugs.

For a hosting service, run `stet release --verify --target x86_64-linux-gnu` and then `stet deploy docker`, which adds a Dockerfile and out/backup. Ship everything in out/, and give it these settings. `stet doc DEPLOY BACKUPS` has the rest.
- HOST=0.0.0.0 serves other machines, and PORT is 8080 by default. HOSTS lists the names that people call it by, separated by commas, such as notes.example.com or a router's nas.lan or nas.fritz.box. The server refuses any other, apart from an address or a local name such as localhost.
- STET_BEHIND_PROXY=https says that a proxy in front of it handles TLS. With no proxy, as on a local network, set it to `none`. Passwords and cookies then travel unencrypted.
- DATA is the folder that it saves in, which has to be on a disk that lasts. After the first start, set DATA_THERE=1, so that it won't start empty if that disk is missing. Back it up with `out/backup --from FOLDER --to NEW_FOLDER`, and never with cp.
- ADMIN_EMAIL and ADMIN_PASSWORD add an admin. Use an address that's yours, since its mail can reset the password. If no admin can sign in, a new address adds another.
- SMTP is the mail relay's HOST:PORT, and SMTP_LOGIN is user:password@HOST if it needs a login. MAIL_FROM is the sender's address, and SITE_URL is where a mail's links lead.

# Questions From the Whole Room

A question queue for talks, which favors people who haven't had an answer yet. The audience asks questions and backs the ones they want to hear. A person's backing counts in full until one of their picks is answered, then for ½, then ⅓. So a large faction weighs less with each answer, and a smaller group gets its turn by backing each other's questions.

- **The host** starts a talk, puts the next question on stage, and marks it answered or sets it aside. One press can finish an answer and start the next. They can merge a repeated question into another, its lead, and split it off again. They see how many people are still unserved, and can download the questions.
- **The audience** signs in and joins by a six-character code, or by scanning the screen.
- **The public screen** shows what's being answered and what comes next. It needs no account.

[NOTES.md](NOTES.md) has the rules.

## Starting it
It's written in Stet. These need Node 22.15 or later, and the tests also use Chromium and Python 3.

    stet run --watch       # serves it at http://127.0.0.1:8081, and prints the codes that it would mail
    stet test --scripts    # runs the tests
    stet prove             # proves the claims

Anyone can create an account, with a code that's mailed to them, and anyone with an account can host. To try a built server with no mail relay, set SMTP=log. Staff can invite and disable members. Admins give roles, and can demote or disable each other.

## What's proved
The proofs take Stet's store and sign-in at their word. They say nothing of the page, or of a call that panics, which means that it stops with an internal error and saves nothing.

**Fairness,** for any questions and backers (src/ranking.stet, src/fairness.stet):
- A question whose backers have each had *n* answers comes behind one whose backers have had none, unless it has at least *n* + 1 times as many. That only helps people who back the same question (see Limits).
- A question that's set aside leaves every weight as if it had never been asked.

**What the server sends** (src/board.stet, src/hosting.stet, src/audience.stet). The *board* is what the whole room sees, a *seat* is one person's own part, and the *desk* is the host's. A merged question counts as one, and its *wordings* are its lead and its repeats.
- A question's backers are everyone who backs any of its wordings, each once. In the weights and on the desk, its answer costs each of them one answer.
- The queue has just the talk's waiting questions, heaviest first, by exact sums of 1, ½, ⅓ and so on. A tie goes to the question whose wording has the smallest id. That this is the oldest is checked at run time (below).
- Each is sent with its own words, all of its repeats, a name only for a wording that was signed, its numbers of backers and of unserved backers, and whether it's tied with the one before.
- The board has the question on stage and all the answered ones, in the order of their saved times, and never one that's set aside.
- The forecast comes true: if the question on stage is answered and nothing else changes, the one that the board said would be next is next.
- A person's seat names just the wordings that they asked and back, and counts their picks that were answered, with a merged one once. Of the questions that were set aside, it has just those with such a wording.
- Only the host gets the desk. It counts each person who backs something once, as having had no answer, one answer, or two or more. It also counts the unserved whose picks were all set aside.

**Every change that the server can save** (src/state.stet):
- Only the question at the head of the queue goes on stage, and never beside another. If the same change answers a question, that's the head once the answer is counted. Its repeats go with it.
- Only a question on stage becomes answered, and it then stays answered.
- People change only their own backing, and only while the question is waiting.
- Only the host changes a talk or moves its questions.
- Only the host merges or splits, and only while the question is waiting. A repeat has its lead's talk and status, and a lead is never a repeat itself.
- A question is never reworded. Only its asker removes it, and only if it's waiting, isn't merged, and nobody else backs it.
- A new question has something to see. Which characters count as invisible is only tested.
- Only an open talk takes a question, and not if the asker has 5 waiting. Its asker backs it. This limit and the next two count every wording.
- A talk that holds 1,000 questions takes one only from someone who has none in it, and one that holds 1,200 takes no more.
- No account adds over 500 talks or 500 questions in a day, apart from those that it has removed again.
- A talk ends only with an empty stage, and no question or backing changes while it's ended.

**What's accepted, and what it does** (src/changes.stet, src/stage.stet, src/merging.stet). These are proved of the function that makes each change. The page reaches it through a one-line route, which is proved to have done what was asked whenever it succeeds. That the route adds no refusal or change of its own is mostly only tested.
- Asking, backing, withdrawing, taking back and moving a question are accepted whenever NOTES.md allows them, unless the host's screen is behind. They save what was asked for, such as whether a question is signed.
- Until an open talk holds 1,200 questions, it accepts one from anyone who has none in it, unless they've reached their own daily limit. That's proved of the route too, and assumes that the server can still save (see Limits).
- Moving a question changes nobody's backing. Withdrawing leaves someone backing none of its wordings, and backing it again changes nothing for someone who already does.
- "Answered, start the next" is accepted just when the host sends it before the talk has ended, naming the question on stage and the one that's next after that answer. It answers the first and starts the second, each with its repeats, and changes no other question and nobody's backing. By the weights that it leaves, no waiting question comes before the one that it started.
- Merging and splitting are accepted just when NOTES.md allows them, and change only which lead those wordings have. Everyone then backs the same wordings, has had as many answers, and is unserved just if they were before.
- A press, merge or split that's refused changes nothing.

**Secrets** (src/privacy.stet). The board, the desk and a seat don't name anyone else as a backer, or as the asker of an unsigned question. If two other people traded all of their picks, or their unsigned questions had other askers, you'd be sent just the same. You'd also get the same refusal, if any, when you ask, back, take back, move, press, merge or split.

That doesn't prove that nobody can work it out. It doesn't cover timing, or a reply that shows that two picks are the same person's, which gives them away if one is a question that they signed. The weights and a merge's numbers can do just that (see Limits).

**Joining** (src/main.stet). An address with a plus sign before the @ never reaches the sign-up that mails a code and makes the account. Staff can still invite one.

## What's checked at run time
A change that breaks one of these isn't saved:
- A new question's id is larger than any other in its talk. Scenes try that within one millisecond, and across a restart with the clock set back.
- Only staff set someone else's name.
- A merged question's wordings are in one talk and have one status, and a press finds no second question on stage. The rules above keep those true, but the proofs of backing, moving, pressing, merging and splitting rely on a check in each call, which panics if it fails.

## What's only tested
- The rounded weight that's shown, the times that put the answered questions in order, and that no question is missing from the host's list of those set aside. These are compared with a plain model on random talks, with and without merges.
- The words of each refusal, that a route adds no refusal or change of its own, and that a new talk and a host's changes to it are accepted.
- That other addresses can join, and that an account with a plus sign can be invited, sign in and reset its password.
- That a talk by a few people is quick to rank, however many answers they've had.
- That the other routes, such as the lists of talks and of accounts, keep backers and askers secret, and that outsiders can't read a question that's set aside, or its repeats, by any route.
- That no route previews a merge's numbers.
- That the host's card names the question that "Answered, start the next" will start, and sends the two that it shows. That no screen or crash finds the stage empty in the middle of a press.
- That a double tap is one press, on chosen buttons and on random ones, and that nothing the audience does moves the stage card's buttons. Touch is emulated in Chromium, and no real phone was used.
- That typing any wording of a waiting question suggests it first.
- That Hebrew is drawn in order, that stacked accents stay off other questions and buttons, and that Vietnamese keeps its accents. test/drawn_words.py measures those in Chromium, on each screen and dialog that shows a question or a title.
- Races, lost replies, crashes and restarts, and everything on the page.
- The built server, with 410 people and 1,200 questions, where 210 of them race for the last 200 places (test/full_room.py), and with all of those questions merged into one (test/merged_room.py).
- That it keeps 561 open pages of that talk up to date from one network address, even as everyone backs at once (test/live_room.py). That took about 3 seconds and 240 MB when it was measured. They open over four seconds, and none is turned away. Those pages are a script that sends what Chromium does, so a real Wi-Fi and real phones aren't tested.
- That the head of the queue is in the first screenful at 390 by 844, with ordinary words of any allowed length in the title and on stage, whether or not those questions are merged. A shorter window, or a very long name, can still push it down.
- The QR code, against known check bytes and a stored picture. It hasn't been scanned with a real phone.

## Limits
- A person is an account. Joining refuses an address with a plus sign before the @, but someone with two mailboxes, or another kind of alias such as a.nn@ for ann@, still counts twice. So does someone who also has an account with a plus sign, by invitation or from before that rule.
- The rule does little for people who each back only their own question. A faction of 30 gets 29 answers before any of 70 such people.
- Unsigned isn't anonymous. The server's saved data says who asked and backed what, and its log says who asked when. The public weights can also give away an asker or a backer, as the form warns. If Ann alone has had an answer, an unsigned question whose only backer counts for ½ is probably hers.
- A merge's numbers show how far two questions' backers overlap, which can give an asker away. If Ann alone backs her signed question, and merging it with an unsigned one that has one backer gives 1 backer, both are probably hers. A split's numbers show the same. Nothing previews them, so the host only learns them when the whole room can, though no screen keeps a record of a merge that was split again.
- The likeliest leads are found by words in common, and not by meaning. The host is shown the first 100, and searches for any other.
- A question or a title runs in the direction of its first letter, so a Hebrew or Arabic one that begins with a Latin name runs from the left.
- A question is refused if it has only spaces, control or zero-width characters, U+2800, or Hangul fillers such as U+3164. Other blanks may get through, since a font can leave any character empty. The host can set one aside.
- If hundreds of pages open in the very same instant, a few may be turned away, and ask again by themselves.
- A talk can still fill up, if 200 more accounts each ask once after it holds 1,000 questions.
- A talk is public, even after it ends. Its code can be guessed, and wrong guesses aren't limited.
- A question shows as soon as it's asked. The host can set it aside, but doesn't approve it first.
- About 600 accounts an hour can be created from one network address, so a larger audience on one Wi-Fi should sign up beforehand.
- The daily limits are for each account, and a talk with questions is never deleted. So many accounts together could still fill the server.
- Nothing limits how fast someone calls. A board takes about 100 ms if 200 people each back all 1,200 questions, and a flood of calls for a large one slows other talks.
- When the head of the queue changes, every open page is sent the whole board. With 1,200 questions of full length, that's about 195 KB each.

## The code
src/ is the server, site/ is the page, and share/ is open to both. Start at src/ranking.stet for the order, src/state.stet for the data and its rules, src/wordings.stet for what a merged question is, and src/access.stet for who sees what. src/proofs/ has the lemmas. The tables of questions and backing are private fields of State, and not `Private` rows, since those don't hide their owner, and here the owner is the secret.

The page uses Stet's look, icons, avatar, tabs, dialog, menus, toasts, tooltips and relative_time, and combobox to choose a lead. A merge is confirmed in an AlertDialog, since `dialog.confirm` can't give two questions each their own direction. It leaves out extra/data_table and extra/sortable, since the queue is a list whose order nobody may change. The ask form has no combobox, since a similar question is there to be backed and not to fill the field. It has no shortcuts, since a stray key could mark a question answered for good.

## Putting it online
Stet's pages are experimental, and `stet doc KNOWN.pages` lists their known bugs.

Talks that an earlier release saved open unchanged, even with a blank question. A release from before merging refuses what this one saves, so take a backup first if you may want to go back.

For a hosting service, run `stet release --verify --target x86_64-linux-gnu` and then `stet deploy docker`, which adds a Dockerfile and out/backup. Ship everything in out/, and give it these settings. `stet doc DEPLOY BACKUPS` has the rest.
- HOST=0.0.0.0 serves other machines, and PORT is 8080 by default. HOSTS lists the names that people call it by, separated by commas, such as notes.example.com or a router's nas.lan or nas.fritz.box. The server refuses any other, apart from an address or a local name such as localhost.
- STET_BEHIND_PROXY=https says that a proxy in front of it handles TLS. With no proxy, as on a local network, set it to `none`. Passwords and cookies then travel unencrypted.
- DATA is the folder that it saves in, which has to be on a disk that lasts. After the first start, set DATA_THERE=1, so that it won't start empty if that disk is missing. Back it up with `out/backup --from FOLDER --to NEW_FOLDER`, and never with cp.
- ADMIN_EMAIL and ADMIN_PASSWORD add an admin. Use an address that's yours, since its mail can reset the password. If no admin can sign in, a new address adds another.
- SMTP is the mail relay's HOST:PORT, and SMTP_LOGIN is user:password@HOST if it needs a login. MAIL_FROM is the sender's address, and SITE_URL is where a mail's links lead.

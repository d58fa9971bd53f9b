# Questions From the Whole Room

This is a web app for taking questions at a talk. The audience asks questions from their phones, and backs the ones that they want to hear. The host takes them in order of weight, while a public screen shows what comes next.

It favors people who haven't had an answer yet. A person's backing counts in full until one of their picks is answered, then for ½, then for ⅓. So a large faction weighs less with each answer, and a smaller group gets its turn by backing each other's questions.

## Running a talk
You need Stet and Node 22.15 or later. In this example, you play both Hana, the host, and Ann, who is in the audience.

1. Start the server from this folder, and wait until it prints `ready 8080`. It saves everything in data/.

       stet run

2. Open http://127.0.0.1:8080 and press **Create an account**. Enter `hana@example.com`, the name `Hana` and the password `a-password`, and press **Join**.
3. With no mail relay set up, the server prints each mail. Look in its output for two lines that end like these. Enter the code from the second, which will differ from this one, and press **Join** again.

       mail: not sent, to "hana@example.com": "Your code to join"
       mail:   ivb7-mrn9-i3ep

4. Under "Host a talk", enter the title `Trams` and press **Start a talk**. You're now at the host's desk, which shows the talk's six-character code.
5. In a private window, repeat steps 2 and 3 as `Ann`, with `ann@example.com`. Then enter the talk's code and press **Go in**.
6. As Ann, type `Where will residents park?` and press **Ask**. Then ask `Will every stop have a ramp?` too. Asking a question also backs it, so each has a weight of 1, and the older one is next.
7. As Hana, press **Start answering**. Wait a second, since a double tap counts as one press, and then press **Mark answered**.
8. Ann's screen now says "Your backing counts for ½", and her question about ramps has "Weight 0.5". A new question from anyone who hasn't had an answer would go ahead of it.

At a real talk, press **Open the public screen** and put that on the projector. It needs no account, and shows a QR code for joining. The desk also lets you finish an answer and start the next in one press, set a question aside, see how many people are still unserved, and download the questions. You can merge a repeated question into another, its *lead*, and split it off again. The lead and its repeats are that question's *wordings*.

Anyone can create an account, and anyone with an account can host. Staff can invite and disable members. Admins give roles, and can demote or disable each other. [NOTES.md](NOTES.md) has all the rules.

## What's proved
`stet prove` proves the following of the server. The proofs take Stet's store and sign-in at their word. They say nothing of the page, or of a call that stops with an internal error, which saves nothing.

- **The order is right.** The queue has just the waiting questions, heaviest first, by exact sums. A tie goes to the one with the smallest id, and each change is checked at run time so that this is the oldest. Someone who backs several wordings of a question counts once, and its answer costs them one answer.
- **It's fair to people who back the same question.** If a question's backers have each had *n* answers, it comes behind one whose backers have had none, unless it has at least *n* + 1 times as many. A question that's set aside leaves every weight as if it had never been asked.
- **The server sends what's saved.** That covers the questions and their numbers of backers, each person's own picks and answers, and the count of unserved people, which only the host gets. The *board*, which the whole room is sent, has no question that's set aside, and has a name only for a wording that was signed. The forecast of what's next after an answer comes true if nothing else changes.
- **Nobody is answered out of turn.** Only the next question goes on stage, and never beside another. Only the one on stage becomes answered, and it stays answered. Only the host changes a talk, or moves, merges and splits its questions.
- **Nobody dodges a charge or tampers with a question.** People change only their own backing, and only while the question waits. A question is never reworded, and only its asker removes it, while it's waiting, isn't merged and has no other backer. No question or backing changes in an ended talk.
- **Asking has limits.** Only an open talk takes a question, and only one with something to see. Nobody asks with 5 waiting, or adds over 500 talks or 500 questions in a day. A talk that holds 1,000 takes only first questions, and one that holds 1,200 takes none. Until then, only their own daily limit stops someone's first question in an open talk, if the server can still save.
- **What's allowed is accepted.** The functions that ask, back, withdraw, take back, move, press, merge and split accept what NOTES.md allows, unless the host's screen is behind, and save what was asked for. One press answers just the question that it names, and starts just the one that's next after that answer. After a merge or a split, everyone backs the same wordings and has had as many answers.
- **Backers and unsigned askers aren't named.** If two other people traded all their picks, or their unsigned questions had other askers, you'd be sent the same board, desk and picks of your own, and those functions would give you the same refusals. That doesn't cover timing, or what can be worked out from the numbers (see Limits).
- **Nobody signs up with a plus sign** before the @ of their address, though staff can invite one.

It's checked at run time that only staff set someone else's name. The proofs of backing, moving, pressing, merging and splitting rely on a check in each call that a merged question has one talk and one status, and that a press finds no second question on stage.

## What's only tested
`stet test --scripts` runs the tests, which also need Chromium and Python 3.

- Everything on the page is only tested, including double taps, suggestions, right-to-left text and stacked accents. Touch is emulated in Chromium. No real phone was used, even to scan the QR code.
- Random talks are compared with a plain model. That covers the rounded weights, the times that order the answered questions, and the host's list of those set aside.
- Tests cover the words of each refusal, which characters count as invisible, starting and changing a talk, accounts, and that a route adds no refusal or change of its own.
- They check that the other routes keep backers, askers and set-aside questions secret, and that none previews a merge's numbers.
- They try races, lost replies, crashes and restarts, including in the middle of a press.
- Scripts run the built server with 410 people and 1,200 questions, and keep 561 simulated pages of that talk up to date. A real Wi-Fi isn't tested.

## Limits
- A person is an account. Joining refuses an address with a plus sign before the @, but someone with two mailboxes, or another kind of alias such as a.nn@ for ann@, still counts twice. So does someone who also has an account with a plus sign, by invitation or from before that rule.
- The rule does little for people who each back only their own question. A faction of 30 gets 29 answers before any of 70 such people.
- Unsigned isn't anonymous. The server's saved data says who asked and backed what, and its log says who asked when. The public weights can also give away an asker or a backer, as the form warns. If Ann alone has had an answer, an unsigned question whose only backer counts for ½ is probably hers.
- A merge's numbers show how far two questions' backers overlap, which can give an asker away. If Ann alone backs her signed question, and merging it with an unsigned one that has one backer gives 1 backer, both are probably hers. A split's numbers show the same. Nothing previews them, so the host only learns them when the whole room can, though no screen keeps a record of a merge that was split again.
- The likeliest leads are found by words in common, and not by meaning. The host is shown the first 100, and searches for any other.
- A question or a title runs in the direction of its first letter, so a Hebrew or Arabic one that begins with a Latin name runs from the left.
- A question is refused if it has only spaces, control or zero-width characters, U+2800, or Hangul fillers such as U+3164. Other blanks may get through, since a font can leave any character empty. The host can set one aside.
- If hundreds of pages open in the very same instant, a few may be turned away, and ask again by themselves.
- A talk can still fill up, if 200 more accounts each ask once after it holds 1,000 questions.
- A talk is public, even after it ends. Its code can be guessed, and wrong guesses aren't limited.
- A question shows as soon as it's asked. The host can set it aside, but doesn't approve it first.
- About 600 people an hour can sign up from one network address, so a larger audience on one Wi-Fi should sign up beforehand. That counts the codes that are asked for, so one visitor can use up a whole Wi-Fi's 600.
- On a slow first visit, the page shows before its script has arrived, and a tap in that time is dropped.
- The daily limits are for each account, and a talk with questions is never deleted. So many accounts together could still fill the server.
- Nothing limits how fast someone calls. A board takes about 100 ms if 200 people each back all 1,200 questions, and a flood of calls for a large one slows other talks.
- When the head of the queue changes, every open page is sent the whole board. With 1,200 questions of full length, that's about 195 KB each.

## The code
src/ is the server, site/ is the page, and share/ is open to both. Start at src/ranking.stet for the order, src/state.stet for the data and its rules, src/stage.stet for the stage and the forecast, src/wordings.stet for merged questions, and src/access.stet for who sees what. The claims sit beside the code, apart from those in src/fairness.stet and src/privacy.stet, and src/proofs/ has the lemmas. The tables of questions and backing are private fields of State, and not `Private` rows, since those don't hide their owner, and here the owner is the secret.

`stet run --watch` serves the app at http://127.0.0.1:8081, and rebuilds it as you edit. To try a built server with no mail relay, set SMTP=log. [AGENTS.md](AGENTS.md) says how to make a change.

The page uses Stet's look, icons, avatar, tabs, dialog, menus, toasts, tooltips and relative_time, and combobox to choose a lead. A merge is confirmed in an AlertDialog, since `dialog.confirm` can't give two questions each their own direction. It leaves out extra/data_table and extra/sortable, since the queue is a list whose order nobody may change. The ask form has no combobox, since a similar question is there to be backed and not to fill the field. It has no shortcuts, since a stray key could mark a question answered for good.

## Putting it online
Stet's pages are experimental, and `stet doc KNOWN.pages` lists their known bugs.

Talks that an earlier release saved open unchanged, even with a blank question. A release from before merging refuses what this one saves, so take a backup first if you may want to go back.

For a hosting service, run `stet release --verify --target x86_64-linux-gnu` and then `stet deploy docker`, which adds a Dockerfile and out/backup. Ship everything in out/, and give it these settings. `stet doc DEPLOY BACKUPS` has the rest.
- HOST=0.0.0.0 serves other machines, and PORT is 8080 by default. HOSTS lists the names that people call it by, separated by commas, such as notes.example.com or a router's nas.lan or nas.fritz.box. The server refuses any other, apart from an address or a local name such as localhost.
- STET_BEHIND_PROXY=https says that a proxy in front of it handles TLS. With no proxy, as on a local network, set it to `none`. Passwords and cookies then travel unencrypted.
- DATA is the folder that it saves in, which has to be on a disk that lasts. After the first start, set DATA_THERE=1, so that it won't start empty if that disk is missing. Back it up with `out/backup --from FOLDER --to NEW_FOLDER`, and never with cp.
- ADMIN_EMAIL and ADMIN_PASSWORD add an admin. Use an address that's yours, since its mail can reset the password. If no admin can sign in, a new address adds another.
- SMTP is the mail relay's HOST:PORT, and SMTP_LOGIN is user:password@HOST if it needs a login. MAIL_FROM is the sender's address, and SITE_URL is where a mail's links lead.

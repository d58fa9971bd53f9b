# Reviews

## 2027-01-08, at fb779c9
One bug, on a phone. None in the weights, the order, who may do what, or the saved data.

### Bug: a slow double tap on "Answered, start the next" can close the talk to new questions
- **Input.** Use the host's desk at 390 by 844, with touch, in an open talk. Set up the ticket's questions A, R, N and L, but give A the words below. Have Ann, Bo and Cy ask their first 60, 80 and 100 characters, merge those three into A, and start answering A. Open "Asked 4 times" on the stage card. Then tap the middle of "Answered, start the next" twice in the same spot, 0.6 seconds apart.
  > Where will residents park while the line is being built, given that the council has already sold the car park behind the library, and that the permits for the side streets were all taken up last year? And will there be any help for people who have to drive for their work?
- **Right answer.** A is answered, R is on stage, and nothing else changes. The ticket and NOTES.md say that a double click is one press, and the project's tests count 0.8 seconds as one.
- **What it did.** A was answered and R started, and the second tap pressed "Close to new questions". The talk was saved as closed, with no confirmation, so nobody can ask until the host notices and reopens it.
- **How far it goes.** It happened with the taps 0.47, 0.56, 0.62 and 0.81 seconds apart, and not at 0.3 or 0.42. It takes a stage card of about that height: with the others that I tried, the second tap changed nothing that's saved. No second question was ever answered.

### For the owner to decide
The first two can cost an answer, which can't be undone. No rule forbids either.
1. **The audience can move the stage card's buttons under the host's finger.** At 390 by 844, after the ticket's A is started, Ann asks "Vans?" and Bo and Cy back it, so the card shows "After this answer, the lead goes to…". Cy withdraws, and that line goes. "Answered, start the next" is now exactly where "Return to the queue" was, and a click there answered A and started R.
2. **"Start answering" has no pause after it.** At 390 by 844, two taps on it 0.6 seconds apart started A and then marked it answered, which charged its three backers for an answer that nobody heard. At 0.3 seconds it was one press. Likewise, two taps 0.7 seconds apart on the "Up next" card's "Set aside" set two questions aside. The ticket keeps those buttons as they were.
3. **Typing a waiting question word for word doesn't always suggest it.** Nothing was offered for "What will it cost?", or for "电车晚上会很吵吗？".
4. **These limits in README.md are real, and could hurt someone:**
   - A faction of 30 had 29 answers before any of 70 people who each backed only their own question. SPEC.md says that a faction can't fill the hour.
   - Once Ann alone had had an answer, her unsigned question showed a weight of 0.5, which gives her away. Merging someone's unsigned question into their signed one showed a weight of 1, which does too.
   - ann@ and a.nn@ both joined, and counted as two people.
   - A visitor tried 5,000 talk codes in 11 seconds, and wasn't slowed or refused.

The open question in NOTES.md, on which question a press starts, is still the owner's. I'd keep its answer, since the other would break SPEC.md's rule on the greatest current weight.

### What I tried
All of it was on the built server, and the pages were in Chromium. Touch was emulated, and no real phone was used.
- 7,500 random calls against a model of my own with exact weights: asking, backing, taking back, merging, splitting, moving, pressing and ending. Some came from people who weren't the host, some were sent three times at once, and some were sent again after a kill and a restart. Every board, and the desk's and seats' counts that I compared, agreed.
- Double clicks and taps on the buttons that move a question or change the talk's phase, and a held Enter key on the card's.
- A press and a backing during a 75-second outage. Neither was saved, both people were told, and all three screens caught up.
- Closing a talk while someone typed, and typing while a question was being sent. No words were lost.
- Markup, formulas, NUL, line breaks, emoji and right-to-left marks in questions, on each screen and in the download. Empty and 200 KB ids and codes.
- Joining with an invited address, and with other spellings of one that's taken.
- 400 people and 1,199 long questions. A keystroke took under 0.1 seconds, and a press showed in 0.8. Pressing through them all took about a minute.
- The QR code on the public screen, with a decoder of my own. Its link and check bytes were right.

## 2027-01-08, a second review, at 2369983
This one looked where the first didn't. It found one bug, in how questions are shown, and none in accounts or saved data. The code hasn't changed since the first review, so all that's above still stands.

### Bug: a question in Hebrew or Arabic is shown out of order, or without its beginning
- **Input.** Put any question on stage, and have two other people ask these, in this order. The first says "Why did Siemens get the contract and not Alstom in the end?"

  ```
  למה Siemens קיבלה את החוזה ולא Alstom בסוף?
  ```
  ```
  איפה יחנו התושבים בזמן בניית הקו, אחרי שהעירייה כבר מכרה את החניון שמאחורי הספרייה, וכל תווי החניה ברחובות הצדדיים נלקחו בשנה שעברה?
  ```
- **Right answer.** Read from the right, each has its words in the order that they were typed, and a row that's too long loses its end. People back a question by what they read, and the speaker answers it that way. The project already treats a garbled Hebrew or Arabic name as a bug (8bbc0f6).
- **What it did to the first.** In the queue on the public screen and on the host's desk, its words read 8, 7, 3, 4, 5, 6, 2, 1. That's "In the end Alstom got the contract and not Siemens why", **which swaps the two firms**. The host's stage card did the same once it was started. On a phone, and as the projector's headline, they read 3, 4, 5, 6, 2, 1, 8, 7. Only the words after "Then:" were right, so the desk showed one question in two orders at once.
- **What it did to the second.** Its row on the public screen, at 1280 by 720 and at 1920 by 1080, left out the first 9 of its 22 words and part of the tenth, and kept the end. So what it asks, "Where will residents park", wasn't there.
- **How far it goes.** One name in Latin letters is enough, as an Arabic question that ended in "Main Street" showed. A question with no Latin letters that's shown whole keeps its order, though its question mark is at the wrong end.

### For the owner to decide
1. **More buttons act twice on a slow double tap.** These were at 390 by 844, with the ticket's A, R, N and L waiting and the taps 0.6 seconds apart. At 0.25 seconds each was one press.
   - "Ask" sent Hal's question, and then backed A for him, as the form closed and A's button moved under his finger. If he doesn't notice, A's answer halves his weight for good. "Take it back" did the same to Flo.
   - "Merge them", for L into N, also set A aside.
   - "Back this" on L backed both L and N, which had traded places. "Split off" and "Put back" each took two questions. These three happened with a mouse too.
2. **One visitor can stop the whole room from joining.** README.md gives the limit of about 600 accounts an hour for one network address, but it counts codes that are asked for. A visitor asked for 600 in under 2 seconds, and the next 100 people at that address were told "There have been too many attempts". Signing in and joining still worked after 200 wrong passwords from one address.
3. **On a slow line, the page shows before it works.** On a first visit at 50 KB a second, that lasted about 2 seconds. A tap on "Back this" or "Start answering" then did nothing, with no notice. A question that was being typed was emptied from its field, and quoted in a notice.
4. **A question can be invisible, or draw over the rest of the page.** One that's just U+2800 or U+3164 is accepted. "Hi Z" with 270 combining accents drew a stripe across other questions and the buttons, on the desk and on a phone. The host can set either aside.

### What I tried
All of it was on the built server, and the pages were in Chromium, with touch emulated. These went as they should:
- Upgrading a talk from the release before merging (f740bb8), with a question on stage and all three screens left open. A second server on the same data was refused. With each of the store's files cut short, changed by a bit or removed, the server either had all of the talk or refused to start.
- 300 people joining and signing in from one address behind a proxy. A mail relay that took a second for each mail and refused or put off some, with the server killed partway. Every other code arrived.
- Staff inviting, deleting or promoting people that they shouldn't, and disabling a host in the middle of an answer.
- A reload while fetching the code to join, a second person signing in on one phone, and a session that ended while someone typed. Nobody saw another's typing, and "Show my name" was never ticked by itself.
- A press from another site, one person's retry key used by another, and what the server draws into each address's first page for the host, a member and a visitor.
- Backing and withdrawing four times with delayed requests, and pressing again while a press was slow. The projector caught up after a proxy's 403, 404, 429 and 502.
- Editing a talk in two windows, and deleting one while people asked in it and watched it.
- Searching for a lead with curly quotes, accents, Greek and Cyrillic. Questions of 280 emoji or 140 lines. Projectors from 800 by 600 to 2560 by 1080, and upright.
- 1,200 long questions, with two merged ones of 550 wordings each, and the browser slowed four times. No step on the page took over about 1.5 seconds.

I didn't try out/backup or a full disk.

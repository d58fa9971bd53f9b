# Reviews

## 2027-01-08, at fb779c9
One bug, on a phone. None in the weights, the order, who may do what, or the saved data.

### Bug: a slow double tap on "Answered, start the next" can close the talk to new questions
- **Input.** Use the host's desk at 390 by 844, with touch, in an open talk. Set up the ticket's questions A, R, N and L, but give A the words below. Have Ann, Bo and Cy ask their first 60, 80 and 100 characters, merge those three into A, and start answering A. Open "Asked 4 times" on the stage card. Then tap the middle of "Answered, start the next" twice in the same spot, 0.6 seconds apart.
  > Where will residents park while the line is being built, given that the council has already sold the car park behind the library, and that the permits for the side streets were all taken up last year? And will there be any help for people who have to drive for their work?
- **Right answer.** A is answered, R is on stage, and nothing else changes. The ticket and NOTES.md say that a double click is one press, and the project's tests count 0.8 seconds as one.
- **What it did.** A was answered and R started, and the second tap pressed "Close to new questions". The talk was saved as closed, with no confirmation, so nobody can ask until the host notices and reopens it.
- **How far it goes.** It happened with the taps 0.47, 0.56, 0.62 and 0.81 seconds apart, and not at 0.3 or 0.42. It takes a stage card of about that height: with the others that I tried, the second tap changed nothing that's saved. No second question was ever answered.

### For the owner to decide
The first two can cost an answer, which can't be undone. No rule forbids either.
1. **The audience can move the stage card's buttons under the host's finger.** At 390 by 844, after the ticket's A is started, Ann asks "Vans?" and Bo and Cy back it, so the card shows "After this answer, the lead goes to…". Cy withdraws, and that line goes. "Answered, start the next" is now exactly where "Return to the queue" was, and a click there answered A and started R.
2. **"Start answering" has no pause after it.** At 390 by 844, two taps on it 0.6 seconds apart started A and then marked it answered, which charged its three backers for an answer that nobody heard. At 0.3 seconds it was one press. Likewise, two taps 0.7 seconds apart on the "Up next" card's "Set aside" set two questions aside. The ticket keeps those buttons as they were.
3. **Typing a waiting question word for word doesn't always suggest it.** Nothing was offered for "What will it cost?", or for "电车晚上会很吵吗？".
4. **These limits in README.md are real, and could hurt someone:**
   - A faction of 30 had 29 answers before any of 70 people who each backed only their own question. SPEC.md says that a faction can't fill the hour.
   - Once Ann alone had had an answer, her unsigned question showed a weight of 0.5, which gives her away. Merging someone's unsigned question into their signed one showed a weight of 1, which does too.
   - ann@ and a.nn@ both joined, and counted as two people.
   - A visitor tried 5,000 talk codes in 11 seconds, and wasn't slowed or refused.

The open question in NOTES.md, on which question a press starts, is still the owner's. I'd keep its answer, since the other would break SPEC.md's rule on the greatest current weight.

### What I tried
All of it was on the built server, and the pages were in Chromium. Touch was emulated, and no real phone was used.
- 7,500 random calls against a model of my own with exact weights: asking, backing, taking back, merging, splitting, moving, pressing and ending. Some came from people who weren't the host, some were sent three times at once, and some were sent again after a kill and a restart. Every board, and the desk's and seats' counts that I compared, agreed.
- Double clicks and taps on the buttons that move a question or change the talk's phase, and a held Enter key on the card's.
- A press and a backing during a 75-second outage. Neither was saved, both people were told, and all three screens caught up.
- Closing a talk while someone typed, and typing while a question was being sent. No words were lost.
- Markup, formulas, NUL, line breaks, emoji and right-to-left marks in questions, on each screen and in the download. Empty and 200 KB ids and codes.
- Joining with an invited address, and with other spellings of one that's taken.
- 400 people and 1,199 long questions. A keystroke took under 0.1 seconds, and a press showed in 0.8. Pressing through them all took about a minute.
- The QR code on the public screen, with a decoder of my own. Its link and check bytes were right.

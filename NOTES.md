# Notes

## Open questions about the spec
None.

## Rules that must always hold
### Weight and order
1. A person's backing counts in full until one of their picks is answered, then for a half, then a third, and so on. Each talk counts afresh. A question that's set aside, or returned from the stage, costs its backers nothing.
2. The next question is the waiting one with the greatest weight, which is the exact sum of what its backers count for now, so three thirds tie with one. The oldest wins a tie. That's the one that was saved first, whatever the clock said.
3. Only the next question goes on stage, one at a time, and only the question on stage can be marked answered. Its backers are charged then, and it stays answered.
4. People add and withdraw only their own backing, and only while the question is waiting. Asking a question backs it, and nobody backs one twice.
5. Nobody rewords a question or asks in another's name. Only its asker can take it back, and only while it's waiting, isn't merged, and nobody else backs it.
6. Only an open talk takes questions. A talk ends only once its stage is empty, and no question or backing changes while it's ended.

### How much fits, counting every wording of a merged question
7. Someone with 5 questions waiting in a talk can't ask another there.
8. Nobody starts over 500 talks, or asks over 500 questions, in one day by UTC. Those that they delete or take back don't count.
9. A talk holds up to 1,200 questions, of any status. Once it holds 1,000, it takes one only from someone who has none in it. Until an open talk is full, nothing that other people do stops someone's first question there.

### Merging
10. A merge takes two different waiting questions of one talk, neither of which is a repeat. One becomes a repeat of the other, the lead, as do any repeats of its own. While they wait, any one repeat can be split off, and returns alone with its own age and backers.
11. A merged question is one question. It moves as a whole, and is as old as its oldest wording. Its backers are everyone who backs any of its wordings, each counted once, so its answer costs each of them one answer.
12. Backing a merged question backs its lead, and backing that's sent for a repeat is saved for that repeat. Neither changes anything for someone who's already a backer. Withdrawing from any wording withdraws from all.
13. Merging and splitting never change which wordings anyone backs, what their backing counts for, or who is unserved.

### One press, "Answered, start the next"
14. A press marks the question on stage answered, and puts on stage the one that's next once that answer is counted. It does both or neither, even across a crash, and no screen shows an empty stage in between.
15. A press acts only on the two questions that the host's card showed when it was clicked. It's refused, with the reason, if the first has left the stage or the second is no longer the one to start. No other change causes a refusal.

### Taps
16. A double tap is one press. After a tap or click on a button that makes, leads to or cancels a change, another within a second does nothing if it's within 24 pixels of that spot in the window, whatever is under it by then. Nor can a second tap press such a button that the first has put there. The second runs from the tap that acted. Keys and taps elsewhere count at once, except that for a second after "Answered, start the next", even if it's refused, all the buttons of that card and of any that takes its place are off.
17. While one question stays on stage, nothing that the audience does moves the buttons on the host's card.

### What people type
18. Wherever a question or a talk's title is shown, quoted or typed, it runs in the direction of its first letter, and one that's cut short loses its end. Stacked accents are accepted, but draw over no other question and no button.
19. Typing any wording of a waiting question suggests that question, once, whatever the case, spacing and final question mark. All such questions come first. Those that only share two telling words with it follow in the queue's order, up to three suggestions in all.
20. A new question has up to 280 characters, and something to see. A saved talk opens whatever its questions say.

### Who may see and do what
21. Anyone with a talk's code, signed in or not, can see its queue, the question on stage and the answered ones. The form that starts a talk says so. Anyone who is signed in can also ask and back there.
22. Only a talk's host can change it, move, merge and split its questions, see all that were set aside, and see how many people are unserved. Staff and admins have no special rights in a talk.
23. Nobody, not even the host, is shown who backs a question or any wording of it, or who asked one that was left unsigned. The form warns that the weights can give that away, before anyone sends an unsigned question.
24. Nothing previews a merge's or a split's numbers, so no reply gives the number of backers of one wording in a merged question.
25. Someone who creates their own account can't use an address with a plus sign before the @. They're told so at that field, no code is mailed, and the refusal is the same whether or not the plain address has an account. Staff may invite such an address, and its account works like any other.

## Other rules that a user would notice
### Asking and backing
- A question is unsigned unless its asker chooses to show their name, and a name shows only beside the words that its owner signed.
- An asker may withdraw their backing. A question that nobody backs stays in the queue, with a weight of 0.
- When a talk is too full for a question, the refusal says whether the remaining room is kept for first questions, or there's none left.
- Case, spaces and punctuation don't matter when a talk's code is typed.
- A disabled account's questions and backing stay.

### Hosting
- The host can close a talk to new questions while everything else goes on, end it, and reopen it. They can delete it only while it has no questions.
- The host may ask and back in their own talk, and then counts like anyone else.
- Someone is unserved if they back at least one of the talk's questions and have had none answered, even if all their picks were set aside.
- A question that's set aside leaves the public screen, but those who asked or back any of its wordings can see all of it. The host can put it back, with its backers and its age, even if its asker then has more than 5 waiting.
- The stage card has "Answered, start the next" just while a question is waiting. After "Then:" are all the words of the question that it would start.
- If the answer on stage will put another question first, the public screen and the host are told which. In that line, a question that runs from the right is cut to one line.
- Answered questions are listed in the order that they were heard, even if the server's clock is set back.

### Merged questions
- Every screen shows a merged question once, by its lead's words and time, with how many times it was asked, and counts it once in each total. Its lead also gives its place under Newest and among those set aside. The host and the audience can open it to read every wording.
- Mine lists a merged question for anyone who asked or backs one of its wordings, and names each repeat of theirs that was merged into it.
- To choose a lead, the host is offered the other waiting questions, starting with those that have the most words in common. A search finds those with a wording that has all the words typed. The host confirms before it's merged.
- A merge or a move takes along whatever repeats a question has when it's saved, even if the host's screen didn't show them yet.
- The download has a row for each wording, with repeats just after their lead, oldest first. A repeat's row has no number of backers, and gives its lead's words under "Merged into".

### The screens
- No page says, as SPEC.md does, that a faction can't fill the hour, since it can if the others each back only their own question. The audience's page says that backing other people's questions is how a smaller group gets its turn.
- On a phone, the head of the queue is in the first screenful. The form for asking is above it, as one line that opens out once something is typed.
- Every screen that draws a weight's bar has a key to its two colors.
- When a projector runs out of room, it shortens the title, then shows fewer of the queue, and last cuts the end off the question.

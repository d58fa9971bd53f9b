# Notes

## Open questions about the spec
None.

## Rules that must always hold
Weight and order
1. A person's backing counts in full until one of their picks is answered, then for a half, then a third, and so on. Each talk counts afresh.
2. A question's weight is the sum of what its backers count for now. It's never rounded before it's compared, so three thirds tie with one.
3. The next question is the waiting one with the greatest weight, and the oldest wins a tie. That's the one that was saved first, whatever the clock said.
4. Only the next question goes on stage, one at a time, and only the question on stage can be marked answered. So the host can't answer out of turn, and passes over a question by setting it aside.
5. Nobody can withdraw or add backing unless the question is waiting. So going on stage fixes a question's backers, though they're charged only when it's marked answered. An answered question stays answered.
6. A question that's set aside costs its backers nothing.
7. Nobody backs a question twice, or adds or withdraws another person's backing.
8. Nobody rewords a question or asks in another's name. Only its asker can take it back, and only while it's waiting, isn't merged, and nobody else backs it.
9. No question or backing changes while a talk is ended, and a talk ends only once its stage is empty.
10. Only an open talk takes questions. Someone with 5 waiting there can't ask another.
11. Asking a question also backs it.
12. Nobody starts over 500 talks, or asks over 500 questions, in one day by UTC. Those that they delete or take back don't count.
13. No talk holds over 1,200 questions. Once it holds 1,000, it takes one only from someone who has none in it. Every question counts, whether waiting, on stage, answered or set aside, and one that was taken back doesn't.
14. Until an open talk holds 1,200, nothing that other people do stops someone's first question there.

Merging
15. Only the host merges or splits, and never in an ended talk. A merge takes two different waiting questions of one talk, neither of which is a repeat. One becomes a repeat of the other, the lead, as do any repeats of its own.
16. Rules 1 to 7 take a merged question as one. Its backers are everyone who backs any of its wordings, each counted once, so its answer costs each of them exactly one answer. In a tie, it's as old as its oldest wording.
17. A merged question goes on stage, is answered, is set aside and is put back as a whole. A repeat never moves alone.
18. Backing a merged question backs its lead, and backing that's sent for a repeat is saved for that repeat. Neither changes anything for someone who's already a backer. Withdrawing from any wording withdraws from all.
19. While a merged question waits, any one repeat can be split off. It returns alone, with its own age and the people who back that wording.
20. Merging and splitting never change which wordings anyone backs, what their backing counts for, or who is unserved.
21. Every wording counts toward the limits in rules 10 to 14, and is waiting while its merged question is.

One press, "Answered, start the next"
22. A press marks the question on stage answered, and puts on stage the one that's next once that answer is counted. It does both or neither, even across a crash, and no screen shows an empty stage in between.
23. A press answers only the question that the host's card showed on stage, and starts only the one that it named. It's refused if the first isn't on stage now, or the second is no longer the one to start. A refusal says why and changes nothing, and no other change causes one.
24. Only the talk's host can press, and it makes no difference whether the talk is closed to new questions.

Taps
25. A double tap is one press. After a tap or click on a button that changes a talk, a question or backing, another in the same spot within a second does nothing, whatever is under it by then. A tap elsewhere counts at once, apart from the stage card's pause.
26. While one question stays on stage, nothing that the audience does moves the buttons on the host's card. "Answered, start the next" comes and goes with the queue, in a place that's kept for it.

What people type
27. Wherever a question or a talk's title is shown, quoted or typed, it runs in the direction of its first letter. One that's cut short loses its end.
28. Typing any wording of a waiting question suggests that question, ahead of those that only resemble it. Case, spacing and a final question mark make no difference.
29. A new question is refused if it has only spaces, control or zero-width characters, U+2800 and U+3164. Every talk that's already saved still opens, whatever its questions say.
30. Stacked accents are accepted, but draw over no other question and no button.

Accounts
- Someone who creates their own account can't use an address with a plus sign before the @. They're told at that field to use their plain address, no code is mailed, and the refusal is the same whether or not the plain address has an account.
- No rule on joining locks out an account that exists. One whose address has a plus sign works like any other, and staff may invite such an address.

Who may see and do what
- **Anyone with a talk's code,** signed in or not, can see its public screen: the queue, the question on stage and the answered ones. A talk is meant to be public, so the form that starts one says that anyone who has or guesses its code can read its questions, even after it ends.
- **Anyone who is signed in** can also ask and back there, and can start a talk of their own.
- **Only a talk's host** can change the talk, move, merge and split its questions, see all that were set aside, and see how many people are unserved.
- **Staff and admins** look after accounts, and have no special rights in a talk.
- **Nobody, not even the host, is shown who backs a question or any wording of it,** or who asked one that was left unsigned. The weights can still give that away, and they stay public and exact. So the form says that before anyone sends an unsigned question, even if they've had no answer yet.
- **Nothing previews a merge's or a split's numbers,** since they show how far backers overlap. So no reply gives the backers of one wording in a merged question.
- **Whoever runs the server** can read its log, which says who asked when.

## Other rules that a user would notice
- The pages promise only what the rule of 1, ½, ⅓ gives. None says, as SPEC.md does, that a faction can't fill the hour, since it can if the others each back only their own question.
- The audience's page says that backing other people's questions, and not only your own, is how a smaller group gets its turn.
- Someone is unserved if they back at least one of the talk's questions and have had none of them answered, even if all their picks were set aside. Someone who only watches isn't counted.
- An asker may withdraw their backing like anyone else.
- A question that nobody backs stays in the queue, with a weight of 0.
- A question has up to 280 characters.
- In the line that says which question will lead, one that runs from the right is cut to a single line.
- When a talk is too full for a question, the refusal says whether the remaining room is kept for first questions, or there's none left.
- A question that's set aside leaves the public screen. Those who asked or back any of its wordings can still see all of it. The host can put it back, with its backers and its age, even if its asker then has more than 5 waiting.
- Every screen shows a merged question once, by its lead's words, with how many times it was asked, and counts it once in each total. The host and the audience can open it to read every wording. A name shows only beside the words that its owner signed.
- The time that's shown for a merged question is its lead's, and so is its place under Newest and among those set aside.
- Mine lists a merged question for anyone who asked or backs one of its wordings, and names each repeat of theirs that was merged into it. While it's on stage, it's shown above the lists instead, like any other.
- The ask form's suggestions match any wording, and offer a merged question once. Every question with the very words is offered. Those that only share two telling words follow in the queue's order, up to three suggestions in all.
- To choose a lead, the host is offered the other waiting questions, up to 100 at a time, starting with those that have the most words in common. A search covers them all, and finds those with a wording that has all the words typed. The host confirms before it's merged.
- A merge or a move takes along whatever repeats a question has when it's saved, even if the host's screen didn't show them yet.
- The download has a row for each wording, with repeats just after their lead, oldest first. A repeat's row has no number of backers, and gives its lead's words under "Merged into".
- The host can close a talk to new questions while backing goes on, end it, and reopen it.
- While a question is on stage, the queue still goes by current weight. If its answer will put another question first, the public screen and the host are told which. On the host's card, that's below the buttons.
- The host's stage card has "Answered, start the next" just while a question is waiting. Beside it, after "Then:", are all the words of the question that it would start, which for a merged one are its lead's. It names the one that's next once the answer is counted, even while the list under it has another first.
- A press goes by what the card shows when it's clicked. If the card has already caught up with a change, the host isn't asked to press again.
- For a second after that button is clicked, even if the press is refused, the card's buttons ignore clicks, as do those of any card that takes its place.
- The same spot is within 24 pixels, by the window and not the page. The second is counted from the tap that acted, so tapping on doesn't make it longer. Keys aren't taps.
- A button that leads to a change or cancels one, such as "Merge…" or "Cancel", has the same second. Nor can a second tap press such a button when the first, on a link for example, has just put it there.
- On a phone, the head of the queue is in the first screenful. The form for asking is above it, as one line that opens out once something is typed.
- Every screen that draws a weight's bar has a key to its two colors.
- When a projector runs out of room, it shortens the title, then shows fewer of the queue, and last cuts the end off the question.
- The host can return the question on stage to the queue, which charges nobody.
- Answered questions are listed in the order that they were heard, even if the server's clock is set back.
- A question is unsigned unless its asker chooses to show their name.
- A talk can be deleted only while it has no questions.
- The host may ask and back in their own talk, and then counts like anyone else.
- A talk's code has six characters. Case, spaces and punctuation don't matter when it's typed.
- A disabled account's questions and backing stay.

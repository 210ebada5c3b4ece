# Notes

## Open questions about the spec
- Can a guest lie? Here nobody does, since an objection has to cite a clue that holds. The thief
  only leaves things out.
- May an accepted account name another thief than the generated one? It would be accepted, since
  the judge is never shown the generated account. But cases are chosen so that the evidence leaves
  one possible thief, and accounts differ only in who went where, and when.

## Rules that must always hold
1. Nobody interrupts me unless I've said something impossible, or something that clashes with a clue
   that I was shown, and they tell me which.
2. Any account of mine that explains all the evidence is accepted, whatever the program had in mind.
3. Nobody confesses until my account is possible and explains every clue, and then it's the guest
   who took the jewel in my account.
4. Each table item stands for only one thing at a time.
5. Every case can be solved, and its evidence points to just one thief.
6. I can back up to any step, and find everything as it was then.

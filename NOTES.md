# Notes

## Open questions about the spec
How quickly should shares add up in a tree that divides at hundreds of generations? The owner asks
for seconds at two generations, and lets thousands be slow. In between, the time grows with the
depth, and README.md gives the figures.

## Rules that must always hold
1. The shares, including any fallback recipient's, add up to exactly one.
2. Nobody receives through a branch whose ancestor has already taken it.
3. A branch with no eligible recipient gets nothing, and never reduces anyone else's share.
4. Everyone who can receive, and has no ancestor who can, gets a share above zero. Nobody else in
   the tree gets anything.
5. Each share is the exact fraction that the chosen rule gives, however large the tree is.
6. A share's path runs from the root to its recipient, and its arithmetic gives that share. Its
   numbers are true head counts, so 2 pooled portions split 4 ways is never shown as 1 split 2 ways.
   The fallback's path is one step.
7. A comparison shows the same shares as distributing under each rule would, and judges the rules by
   those shares' exact values.
8. Each rule is fair. By branch, the branches with a taker under one parent get the same in total. By
   head, all takers get the same. By generation, the takers of one generation get the same, and
   never less than those of a later one. What's left is divided evenly at each generation.
9. An explanation gives the true reason, the ancestor who took, and the numbers of the share's path.
10. Every fraction is in lowest terms.
11. A name never puts a line break, or any other character that's unsafe to print, into an
    explanation, a table or an error's text.
12. Looking up one member costs about as much as the answer, however large the tree is. Distributing
    by head takes time in step with the size of the tree, however deep it is.
13. By head, the portion shown for anyone on a path is exactly the total of the shares of the takers
    in their branch.
14. Under every rule, the paths never show more than there is. In any generation, the portions shown
    for its members, each counted once, and the shares taken in earlier generations add up to
    exactly one. If the fallback receives, no member is shown, and its share is that one.
15. Every payment is handed out exactly, only to those with a share, and nobody's part of it is ever
    negative.
16. After paying once, and after every payment into an account, what each recipient has been paid in
    all is less than one unit from their exact due.
17. Paying once rounds each due down. The units left over go one each to those who lost most by
    that, and in a tie, to whoever is listed first. Only a person named goes ahead of them (rule 21).
18. An account first brings everyone up to their due on the new total, rounded down. The units left
    over go one each to those still below their due: first whoever's next unit falls due at the
    lowest whole total, then whoever is further below, and then whoever is listed first.
19. An amount or a running total outside 0 to 10^18, or decimal places outside 0 to 18, is refused
    with the reason, and never with a panic. A refusal changes nothing.
20. A million recipients are paid in seconds. Neither a large amount nor a long history makes a
    payment noticeably slower, and nor does naming someone.
21. When paying once, the caller may name one person for the odd unit. If they have a share, they're
    paid their due rounded up, and any other units left over go to the others as in rule 17.
22. The person named is never paid less than they would be with nobody named.
23. A name changes no amount if nothing is left over, or if that person has no share or a whole due.
    It counts for one payout alone.
24. The name may be any member's, or the fallback's, in the tree as it was distributed. Any other is
    refused, even if nothing is left over, with the name and the reason. An amount out of range is
    refused first.
25. A program that names nobody doesn't have to handle that refusal: `pay` fails only with a
    `PaymentError`, which has no case for it.
26. No name, in any script, changes the order in which the words and numbers around it are displayed,
    in a viewer that lays lines out left to right or goes by their first letter. Each name stays
    together, with its letters in their own direction, and a table's columns line up.
27. The package adds invisible direction marks only to a line with a right-to-left name, and their
    effect ends with that line. They're all that it adds, and a name that's returned as data has none.
28. Adding up a million shares, one at a time, takes seconds in any order, unless the tree divides
    at very many generations (see the question above).

## Other rules
- By head doesn't count someone whose ancestor can receive.
- By branch is strict: it divides at the first generation, even if nobody in it can receive.
- The fallback receives only when nobody in the tree can, and then gets everything.
- By head, in each step below the root, `pooled` is the number of takers in that member's branch,
  and `ways` is the number in their parent's. If they're equal, the step's line says "undivided".
  Otherwise it says "for 2 of the 4 takers below Ada", or for the taker, "as 1 of the 2 takers below
  Eve".
- A fallback who is also in the tree is treated as the tree says. They take as a member if they
  can, and if nobody can receive, the call is refused rather than paying someone who's marked as
  unable to.
- Names are compared byte for byte, so "Ann" and "ann" are two members. A member has one parent, so
  someone who inherits along two lines needs two names, and counts as two heads.
- A name can be any text, even an empty one, and is returned exactly as it was given. Where the
  package prints one, a character that's unsafe to print becomes U+FFFD, and the invisible marks
  U+200E, U+200F and U+061C are left out. So two names can print alike.
- A name is right-to-left if what's printed of it has a character of bidirectional class R or AL.
  Arabic digits and vowel signs alone don't count, since they can't reorder what's around them.
- A distribution is of the tree as it was. Changing the tree afterward doesn't affect it.
- Decimal places out of range are refused whoever is asked about, even someone with no share, or a
  name that isn't known.
- A payment into an account that's itself out of range is refused for that reason, even if it would
  also take the total past 10^18.
- When a next unit falls due is compared exactly, even if that's at a total past 10^18.

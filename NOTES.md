# Notes

## Rules that must always hold

### Shares
1. The shares, including any fallback recipient's, add up to exactly one.
2. Everyone who can receive, and has no ancestor who can, gets a share above zero. Nobody else in
   the tree gets anything, so nobody receives through a branch whose ancestor has already taken it.
3. A branch with no eligible recipient gets nothing, and never reduces anyone else's share.
4. Each share is the exact fraction that the chosen rule gives, however large the tree is. Every
   fraction is in lowest terms.
5. Each rule is fair. By branch, the branches with a taker under one parent get the same in total. By
   head, all takers get the same. By generation, the takers of one generation get the same, and
   never less than those of a later one. What's left is divided evenly at each generation.

### Paths, explanations and comparisons
6. A share's path runs from the root to its recipient, and its arithmetic gives that share. Its
   numbers are true head counts, so 2 pooled portions split 4 ways is never shown as 1 split 2 ways.
   The fallback's path is one step.
7. The paths never show more than there is. Under every rule, the portions shown for a generation's
   members, each counted once, and the shares taken in earlier generations add up to exactly one. If
   the fallback receives, no member is shown, and its share is that one. By head, the portion shown
   for anyone is exactly the total of the shares of the takers in their branch.
8. An explanation gives the true reason, the ancestor who took, and the numbers of the share's path.
9. A comparison shows the same shares as distributing under each rule would, and judges the rules by
   those shares' exact values.

### Payments
10. Every payment is handed out exactly, only to those with a share, and nobody's part of it is ever
    negative.
11. After paying once, and after every payment into an account, what each recipient has been paid in
    all is less than one unit from their exact due.
12. Paying once rounds each due down. The units left over go one each to those who lost anything by
    that: first the person named for the odd unit, if any, then whoever lost most, and in a tie,
    whoever is listed first. So the person named is paid their due rounded up, and never less than
    with nobody named. A name counts for one payout alone, and changes no amount if nothing is left
    over, or if that person has no share or a whole due.
13. An account first brings everyone up to their due on the new total, rounded down. The units left
    over go one each to those still below their due: first whoever's next unit falls due at the
    lowest whole total, then whoever is further below, and then whoever is listed first.
14. These are refused with the reason, and never with a panic. A refusal changes nothing.
    - An amount or a running total outside 0 to 10^18, or decimal places outside 0 to 18. That's a
      `PaymentError`, which is all that a program that names nobody has to handle.
    - A person named for the odd unit who is neither a member of the tree as it was distributed, nor
      the fallback, even if nothing is left over. That's an `UnknownName`, which holds the name. An
      amount out of range is refused first.

### Names
15. A name never puts a line break, or any other character that's unsafe to print, into an
    explanation, a table or an error's text.
16. No name, in any script, changes the order in which the words and numbers around it are displayed,
    in a viewer that lays lines out left to right or goes by their first letter. Each name stays
    together, with its letters in their own direction, and a table's columns line up.
17. The package adds invisible direction marks only to a line with a right-to-left name, and their
    effect ends with that line. They're all that it adds, and a name that's returned as data is
    exactly as it was given.

### Speed
18. A large tree stays quick.
    - Looking up one member costs about as much as the answer, however large the tree is.
    - Distributing by head takes time in step with the size of the tree, however deep it is.
    - A million recipients are paid in seconds. A payment isn't noticeably slower for a large amount,
      a long history or a person named.
    - Adding up a million shares, one at a time and in any order, takes seconds in a tree that divides
      at up to about 20 generations. A deeper one may be as slow as README.md says.

## Other rules
- By branch is strict: it divides at the first generation, even if nobody in it can receive.
- By head, a step's line says "undivided" if that member's branch has all of their parent's takers.
- A fallback who is also in the tree is treated as the tree says, and takes as a member if they can.
- A name can be any text, even an empty one. Names are compared byte for byte, so "Ann" and "ann"
  are two members.
- Where the package prints a name, a character that's unsafe to print becomes U+FFFD, and the
  invisible marks U+200E, U+200F and U+061C are left out. So two names can print alike.
- A name is right-to-left if what's printed of it has a character of bidirectional class R or AL.
  Arabic digits and vowel signs alone don't count, since they can't reorder what's around them.
- Decimal places out of range are refused whoever is asked about, even someone with no share, or a
  name that isn't known.
- A payment into an account that's itself out of range is refused for that reason, even if it would
  also take the total past 10^18.
- When a next unit falls due is compared exactly, even if that's at a total past 10^18.

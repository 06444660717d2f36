# Reviews

## 2027-01-08, at 1f2cad9
One bug, in how a table is displayed. No wrong share or payment was found.

### What was tried
All of it was through a separate program that added the package with `stet add`.
- 3,000 random trees of up to 900 members, under each rule, against a new model in Python. That
  covered shares, paying with and without a name, accounts with refusals among their payments, many
  ties, amounts up to 10^18 and 0 to 18 decimal places. Every answer agreed.
- README.md's examples, which print what it shows.
- Names that are empty, blank, wide, right-to-left or hold control characters, and a fallback who's
  also a member.
- A random tree of two million members, which took at most about 4 s to distribute and 2 s to pay,
  and trees that divide at up to 10,000 generations, which took under a second for either.

### Bug: a Hebrew or Arabic name puts a table's shares under the wrong headings
**Input.** The demo's family, with Flo named "\u{5d3}\u{5d5}\u{5d3}" (David, in Hebrew). Print
`"{shares.compare(family)}"`, and display it by Unicode's bidirectional algorithm, which browsers and
mail programs use. An Arabic name does the same.

**Right answer.** That row reads like Gus's, with 1/6 under "by branch", 1/4 under "by head" and 2/9
under "by generation". The table exists to say what each rule gives each heir.

**What happened.** The fractions join the name's right-to-left run, so four cells are reversed. The
heir seems to get 1/4 by branch and 1/6 by head. Here ### stands for the name:

```
recipient  by branch  by head  by generation  best off
Ben        1/3        1/4      1/3            by branch or by generation
Dee        1/3        1/4      2/9            by branch
2/9      1/4        1/6        ###            by head
Gus        1/6        1/4      2/9            by head
```

That's the order that both FriBidi and ICU gave for the program's output, in a left-to-right
paragraph. It wasn't tried on a screen. The text's bytes are in the right order and `rows` is right,
so a terminal that doesn't reorder text isn't affected. Ending the name with U+200E, or putting it
between U+2068 and U+2069, didn't help.

### For the owner to decide
README.md or NOTES.md already names each of these, but they could hurt a user.
1. **The person named doesn't always get what's left over,** though the ticket says that they do.
   This is NOTES.md's open question. In the demo's family, with amounts for Ben, Dee, Flo and Gus:
   - By head, 1003 with Ben named gives 251, 251, 251 and 250, just as with nobody named. The
     ticket's words give 253, 250, 250 and 250.
   - By generation, 300 with Ben named gives 100, 67, 67 and 66. He gets neither of the two odd
     cents. The ticket's words give 102, 66, 66 and 66.
   - By generation, 100 with Kit or Hal named gives the odd cent to Ben. The call succeeds, so an
     executor isn't told that the will's instruction had no effect.

   Following the ticket would break rule 16 in the first two, and rule 15 in the last. Which wins?
2. **Someone who inherits along two lines is paid twice by head.** They need two names, so with one
   other taker they get 2/3, and the other gets 1/3. Should each get 1/2?
3. **A fallback who's in the tree is never paid as the fallback.** If Ada's only successor is Ben,
   neither can receive and Ben is the fallback, the call is refused, with a clear error. So a will
   that passes Ben over except as a last resort needs a second name for him.

The owner has already accepted two other gaps, which are still there. Names can print alike: naming
"Gus\u{200f}" is refused with "Gus is neither a member of the tree…". And very deep trees are costly:
adding up the shares of one with 5,000 generations took 18 s.

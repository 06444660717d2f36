# Reviews

## 2027-01-08, at 1f2cad9
One bug, in how a table is displayed. No wrong share or payment was found.

### What was tried
All of it was through a separate program that added the package with `stet add`.
- 3,000 random trees of up to 900 members, under each rule, against a new model in Python. That
  covered shares, paying with and without a name, accounts with refusals among their payments, many
  ties, amounts up to 10^18 and 0 to 18 decimal places. Every answer agreed.
- README.md's examples, which print what it shows.
- Names that are empty, blank, wide, right-to-left or hold control characters, and a fallback who's
  also a member.
- A random tree of two million members, which took at most about 4 s to distribute and 2 s to pay,
  and trees that divide at up to 10,000 generations, which took under a second for either.

### Bug: a Hebrew or Arabic name puts a table's shares under the wrong headings
**Input.** The demo's family, with Flo named "\u{5d3}\u{5d5}\u{5d3}" (David, in Hebrew). Print
`"{shares.compare(family)}"`, and display it by Unicode's bidirectional algorithm, which browsers and
mail programs use. An Arabic name does the same.

**Right answer.** That row reads like Gus's, with 1/6 under "by branch", 1/4 under "by head" and 2/9
under "by generation". The table exists to say what each rule gives each heir.

**What happened.** The fractions join the name's right-to-left run, so four cells are reversed. The
heir seems to get 1/4 by branch and 1/6 by head. Here ### stands for the name:

```
recipient  by branch  by head  by generation  best off
Ben        1/3        1/4      1/3            by branch or by generation
Dee        1/3        1/4      2/9            by branch
2/9      1/4        1/6        ###            by head
Gus        1/6        1/4      2/9            by head
```

That's the order that both FriBidi and ICU gave for the program's output, in a left-to-right
paragraph. It wasn't tried on a screen. The text's bytes are in the right order and `rows` is right,
so a terminal that doesn't reorder text isn't affected. Ending the name with U+200E, or putting it
between U+2068 and U+2069, didn't help.

### For the owner to decide
README.md or NOTES.md already names each of these, but they could hurt a user.
1. **The person named doesn't always get what's left over,** though the ticket says that they do.
   This is NOTES.md's open question. In the demo's family, with amounts for Ben, Dee, Flo and Gus:
   - By head, 1003 with Ben named gives 251, 251, 251 and 250, just as with nobody named. The
     ticket's words give 253, 250, 250 and 250.
   - By generation, 300 with Ben named gives 100, 67, 67 and 66. He gets neither of the two odd
     cents. The ticket's words give 102, 66, 66 and 66.
   - By generation, 100 with Kit or Hal named gives the odd cent to Ben. The call succeeds, so an
     executor isn't told that the will's instruction had no effect.

   Following the ticket would break rule 16 in the first two, and rule 15 in the last. Which wins?
2. **Someone who inherits along two lines is paid twice by head.** They need two names, so with one
   other taker they get 2/3, and the other gets 1/3. Should each get 1/2?
3. **A fallback who's in the tree is never paid as the fallback.** If Ada's only successor is Ben,
   neither can receive and Ben is the fallback, the call is refused, with a clear error. So a will
   that passes Ben over except as a last resort needs a second name for him.

The owner has already accepted two other gaps, which are still there. Names can print alike: naming
"Gus\u{200f}" is refused with "Gus is neither a member of the tree…". And very deep trees are costly:
adding up the shares of one with 5,000 generations took 18 s.

## 2027-01-08, at f680e93
A second review, of what the one above left out. One minor bug, in the speed of adding up shares. No
wrong answer was found. The code hasn't changed, so the bug and the questions above are still open.

### What was tried
Through a separate program that added the package, these all agreed with a new model in Python:
- 1,000 trees that were changed by `add` and `mark` between distributions, with refused changes
  among them, and members named "1/2", "recipient" and "by head". That covered 152,000 lookups of a
  share, standing, path and explanation, and 3,700 printed tables with `rules_agree`, byte for byte.
- 335,000 payments into accounts, most of 0 to 7 units, each followed by an explanation. Accounts
  were kept while their tree changed, put back to an earlier copy and filled to the limit. Amounts
  and decimal places included the least and greatest Int.
- 5,000 chains of up to 100 sums and products of fractions, with terms near 2^32 and 2^63.

These showed nothing wrong either:
- 32 tasks that pay from one distribution, which get the same amounts as they do one at a time.
- A million recipients, added branch by branch or shuffled. Under each rule, each way of paying took
  under 3 s, for amounts from 1 to nearly 10^18, and making their table took about 4 s.
- `stet release`, both of the package and of a program that imports it.

### Bug: adding up a shallow tree's shares can take minutes, depending on the order of its members
**Input.** The root has 2,000 successors, and the nth of them has n successors, who are the only ones
who can receive. The branches take turns in being added to, much as in a list by date of birth. This
is `spread(0, 2000)` of test/payments.stet. Then add up its shares by branch:

```stet
var tree = Tree.new("root", can_receive: false)
for branch in 1..=2000 { tree.add("{branch}", parent: "root", can_receive: false) }
for n in 1..=2000 {
  for branch in n..=2000 { tree.add("{branch}.{n}", parent: "{branch}", can_receive: true) }
}

var total = Fraction.zero()
for share in shares.distribute(tree, :by_branch).shares { total = total.add(share.fraction) }
```

**Right answer.** 1, in seconds. That loop is how a caller checks SPEC.md's first rule, or totals a
group of heirs. README.md warns of slow sums only in a tree that divides at thousands of generations,
which is the cost that the owner accepted. This one divides at two.

**What happened.** The total was 1, but adding took nearly three and a half minutes.

| Branches | Recipients | Added in turns | Added branch by branch | In turns, by Python's `fractions` |
|-|-|-|-|-|
| 1,415 | 1,001,820 | 55 s | 0.6 s | 3 s |
| 2,000 | 2,001,000 | 206 s | 1.1 s | 9 s |

The pattern needn't be regular. With 1,000 branches of random sizes up to 2,000, adding took 66 s if
the members were shuffled, and 0.5 s if they weren't. It does need a large tree: 253,000 shuffled
recipients in 500 branches took 7 s. At a million recipients, the other two rules took under 1 s.

### For the owner to decide
**Paying a larger amount once can pay someone less.** Ada's successors are Ben, Cy and Eve, and Eve's
are Flo, Gus and Ivy. Only Ada and Eve can't receive. By branch, 1003 gives 334, 334, 112, 112 and
111, and 1004 gives 335, 335, 112, 111 and 111. So if an executor corrects the estate upward and calls
`pay` again, Gus owes a unit back. That's just what rule 17 asks for, and an account never does it,
but README.md doesn't warn of it. Should it?

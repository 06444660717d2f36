// Divides Ada's estate. She has died, and so have three of her four children.
import shares { Rule, Tree }

fn main() {
  var family = Tree.new("Ada", can_receive: false)
  family.add("Ben", parent: "Ada", can_receive: true)
  family.add("Kit", parent: "Ben", can_receive: true)
  family.add("Cy", parent: "Ada", can_receive: false)
  family.add("Dee", parent: "Cy", can_receive: true)
  family.add("Eve", parent: "Ada", can_receive: false)
  family.add("Flo", parent: "Eve", can_receive: true)
  family.add("Gus", parent: "Eve", can_receive: true)
  family.add("Hal", parent: "Ada", can_receive: false)

  Console.print("{shares.compare(family)}")

  estate = shares.distribute(family, :by_generation)
  for name in ["Flo", "Kit", "Hal"] {
    Console.print(estate.explain(name) else panic("{name} is in the family"))
  }

  Console.print("\nIf Ben gives up his share:")
  family.mark("Ben", can_receive: false)
  print_shares(family, :by_generation)

  Console.print("\nIf everyone else does too:")
  for name in ["Kit", "Dee", "Flo", "Gus"] { family.mark(name, can_receive: false) }
  print_shares(family, :by_generation)
}

fn print_shares(family: Tree, rule: Rule) {
  for share in shares.distribute(family, rule, fallback: "the library").shares {
    Console.print("  {share.fraction} to {share.recipient}")
  }
}

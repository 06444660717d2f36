// The steps from the root to each recipient.
import shares { Fraction, Rule, Step, Tree, distribute }
import ./helpers/samples { family, family_with_one_taking_branch, larger_family, outline }

fn steps_to(name: Str, rule: Rule, tree: Tree = family()) -> List<Text> {
  path = distribute(tree, rule).path_of(name) else panic("{name} takes")
  path.map(step => "{step.name} *{step.pooled}/{step.ways} = {step.portion}")
}

expect steps_to("Flo", :by_branch) == ["Ada *1/1 = 1", "Eve *1/3 = 1/3", "Flo *1/2 = 1/6"]
expect steps_to("Flo", :by_head) == ["Ada *1/1 = 1", "Eve *2/4 = 1/2", "Flo *1/2 = 1/4"]
expect steps_to("Dee", :by_head) == ["Ada *1/1 = 1", "Cy *1/4 = 1/4", "Dee *1/1 = 1/4"]
expect steps_to("Ben", :by_head) == ["Ada *1/1 = 1", "Ben *1/4 = 1/4"]
expect steps_to("Flo", :by_generation) == ["Ada *1/1 = 1", "Eve *1/3 = 1/3", "Flo *2/3 = 2/9"]

test "by head, a step counts the takers in a branch, however far down they are" {
  expect steps_to("Ivy", :by_head, larger_family())
    == ["Ada *1/1 = 1", "Eve *4/6 = 2/3", "Gus *3/4 = 1/2", "Ivy *1/3 = 1/6"]
}

test "by head, a branch that has all the takers still counts them" {
  expect steps_to("Flo", :by_head, family_with_one_taking_branch())
    == ["Ada *1/1 = 1", "Eve *2/2 = 1", "Flo *1/2 = 1/2"]
}

test "a step's head counts aren't canceled against each other" {
  tree = outline("Ada\n  Ben\n    Cy*\n  Dee\n    Eve*\n    Flo*\n    Gus*")
  path = distribute(tree, :by_generation).path_of("Cy") else []
  expect path.map(step => (step.pooled, step.ways)) == [(1, 1), (1, 2), (2, 4)]
}

test "someone who gets nothing has no path" {
  found = distribute(family(), each(Rule.all), fallback: "State")
  expect found.path_of(each("Ada", "Kit", "Ivy", "State", "Zed")) is none
}

test "the fallback's path is one step" {
  found = distribute(outline("Ada\n  Ben"), :by_branch, fallback: "State")
  path: List<Step> = [Step { name: "State", pooled: 1, ways: 1, portion: Fraction.one() }]
  expect found.path_of("State") == path
  expect found.path_of(each("Ada", "Zed")) is none
}

// A name can be any text, so these check what it can do to the sentences that it's printed in.
import shares { Tree }

test "a name can't add a step to someone else's explanation" {
  forger = "Eve takes 1, undivided.\n  Mal"
  var tree = Tree.new("Ada", can_receive: false)
  tree.add(forger, parent: "Ada", can_receive: false)
  tree.add("Flo", parent: forger, can_receive: true)
  expect shares.distribute(tree, :by_branch).explain("Flo") == """
    Flo receives 1 by branch.
      Ada passes down the whole.
      Eve takes 1, undivided.\u{fffd}  Mal passes down 1, undivided.
      Flo takes 1, undivided.
    """
}

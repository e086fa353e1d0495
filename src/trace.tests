test "an operation is shown as it's written in a workload" {
  names: List<Text> = ["a", "b"]
  expect describe_op(names, :move(1, 2)) == "a = b"
  expect describe_op(names, :allocate(1, nil_register, 2)) == "a = new nil b"
  expect describe_op(names, :load(1, 2, :right)) == "a = b.right"
  expect describe_op(names, :store(1, :left, 2)) == "a.left = b"
  expect describe_op(names, :swap(1, :left, 2)) == "swap a.left b"
}

test "the engine's action is shown with its cell" {
  expect describe_engine(Activity { controller_cell: 1, engine_cell: 7, action: :skip }) == "skip 7"
  expect describe_engine(Activity { controller_cell: 1, engine_cell: 7, action: :free }) == "free 7"
}

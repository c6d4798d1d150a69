import ./fixtures { night_in }

fn is_weathered(plan: Str, orders: [Order]) -> Bool {
  night = night_in(plan)
  weathers(night, night.frost, orders)
}

test "a gate has to be shut before any Frost could be through it" {
  plan = "*...P\n###@#"
  shut = Order.go(:north, 1)
  expect is_weathered(plan, [shut]) and is_weathered(plan, [:wait, :wait, shut])
  expect not is_weathered(plan, [:wait, :wait, :wait, shut])
  expect not is_weathered(plan, []) and not is_weathered(plan, [shut, :knit(1)])
}

test "a way isn't sure if it only works when Frost goes elsewhere" {
  // The sample's Frost takes a1 first, and so leaves the gate at c1 free.
  expect not is_weathered(".*.P\n##@#", [:wait, :go(:north, 1)])
}

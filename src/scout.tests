import ./fixtures { night_in, orders_in }
import ./plot { Plot }

test "the way has as few runs as it can" {
  expect find_way(night_in("*....P\n####.\n@....")) == orders_in("e3 e1 n2")
  expect find_way(night_in("*....P\n####.\n.@...")) == orders_in("e3 n2")
  expect find_way(night_in("*#@P")) == orders_in("")
}

test "there's no way if some Frost could be through the gate first" {
  expect find_way(night_in("*..P\n##.\n@..")) == orders_in("e2 n2")
  expect find_way(night_in("#*.P\n##.\n@..")) is none
}

test "there's no way if the lamb can only save half" {
  expect find_way(night_in("P*.B\n##@")) is none
  expect find_way(night_in("P*.BT\n##@")) == orders_in("n1")
}

test "where the almanac only runs, the scout finds a sure way that is at least as short" {
  garden = each(fixtures.sample_gardens.filter(garden => garden != :tended(:two_gates)))
  midnight = garden.at_midnight()
  orders = find_way(midnight) else panic("there's a way")
  expect blizzard.weathers(midnight, midnight.frost, orders)
  expect orders.size <= Plot.unchilled(garden).almanac.size
}

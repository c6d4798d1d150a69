import ./commands { Command }
import ./plot { ChillRefusal }

// These have no `else`, so a new command or refusal doesn't compile until it's given its words.
fn entry_for(command: Command) -> Str {
  match command {
    :order(:go(_, none)) => "n e s w"
    :order(:go(_, some(_))) => "e 2"
    :order(:knit(none)) => "knit"
    :order(:knit(some(_))) => "knit 2"
    :order(:wait) => "wait"
    :sleep => "sleep"
    :almanac => "almanac"
    :again => "again"
    :next => "next"
    :list_gardens | :garden(_) => "gardens"  // That page tells how to open one.
    :list_grades | :wild(_) => "wild"
    :chill(_) => "chill f1"
    :look | :help | :quit => "look, help, quit"
  }
}

fn warning_of(refusal: ChillRefusal) -> Str {
  match refusal {
    :not_beside_wall => "beside the wall"
    :not_bare => "on a bare square"
    :no_sure_way => "if there's no sure way to win"
    :won_asleep => "if sleeping would win"
  }
}

test "the rules list every command" (command: Command) {
  entry = entry_for(command)
  expect rules.contains("  {entry} ") or rules.ends_with("  {entry}")
}

test "the rules warn of every reason for refusing a chill" {
  expect rules.contains(warning_of(each(ChillRefusal.all)))
}

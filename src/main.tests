// These tests run the real main on a simulated machine.
import server/scenarios { run_command }

fn transcript(input: Str) -> Text {
  var output = ""
  scenarios.run(main, autostart: false, () => {
    result = run_command("", input: input)
    expect result.exit_code == 0 and result.stderr == ""
    output = result.stdout
  })

  output
}

test "a night is played from the rules to the sowing instructions" with scenarios {
  output = transcript("e\ne 1\ns 2\nw 4\nn 1\nsleep\n")
  expect output.starts_with("THE LAMB AND THE FROST\n")
  expect output.contains("You run 3 east. You lose your tail.\nFrost weighs ")
  expect output.contains("YOU WIN. Every seedling saw the dawn.")
  expect output.ends_with("Good night, lamb.\n")
}

test "nothing is read after quit" with scenarios {
  expect not transcript("quit\ne\n").contains("You run")
}

test "each line is answered once and in order, however it ends" with scenarios {
  set_time_limit(120s)
  typed = ["baa", "", "e 9", "E", "look", "garden 4", "w 3", "help", "knit"]
  var game = Game.new(Plot.unchilled(:tended(:nursery_row))), expected = game.opening()
  for line in typed {
    match game.respond(line) {
      :lines(lines) | :refused(lines) => expected.append(lines)
      :goodbye => panic("nothing here quits")
    }
  }

  expect transcript(typed.join(each("\n", "\r\n"))) == expected.join("\n") + "\nGood night, lamb.\n"
}

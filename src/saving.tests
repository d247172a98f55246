// These tests play the real main on a simulated machine, and look at the files that it leaves.
import sim
import extra/tui
import server/scenarios {
  CommandResult, HostProcess, read_file, run_command, start_command, wait, write_file,
}
import ./main
import ./testing/hunts { easy_seed, straight_seed }
import ./testing/player { Player }

fn on_machine(scene: fn()) {
  // The hunt waits for a terminal that's slow to take a frame, and would fall behind its twin.
  sim.set_max_delay(0ms)
  scenarios.run(
    main.main,
    autostart: false,
    settings: ["HOME=/den"],
    files: [("/den/notes", "")],
    scene,
  )
}

// `twin` keeps in step with the program's hunt, so that the stalker can plan from it.
type Game { process: HostProcess, twin: Player, screen: tui.Pane, bytes_shown: Size = 0 }

fn Game.new(arguments: Str, seed: u64 = 3) -> Game {
  process = start_command(arguments, has_terminal: true)
  wait(1s)
  Game { process, twin: Player(seed), screen: tui.Pane.new(80, 24, 0) }
}

fn Game.sees(edit self, text: Str) -> Bool {
  output = @process.terminal_output()
  _ = @screen.push(output.bytes[@bytes_shown..])
  @bytes_shown = output.size
  @screen.frame(0).text().contains(text)
}

// Leaves the guide. From then on, keys are typed halfway between two ticks.
fn Game.begin(self) {
  @process.type_text("\r")
  wait(25ms)
}

// Has the twin make the moves, and then types the same keys with the same pauses.
fn Game.play(edit self, moves: fn(edit Player)) {
  @twin.actions.clear()
  moves(edit @twin)
  for action in @twin.actions {
    match action {
      :press(keys) => @process.type_text(keys)
      :pause(time) => wait(time)
    }
  }
}

fn Game.earn_20(edit self) {
  @process.type_text("\r3 ")
  wait(2s)
  expect @sees("Score 20 ")
}

// Runs the game with the best score in the file b, and leaves it on the trails of a catch.
fn with_20_earned() -> Game {
  var game = Game("--seed {easy_seed} --best b")
  game.earn_20()
  wait(1400ms)
  game
}

// What it has printed since it restored the screen.
fn Game.last_words(self) -> Text {
  output = @process.terminal_output()
  (_, some(after)) = output.cut_text("\x1b[?1049l") else panic("the screen wasn't restored")
  after.replace("\r\n", "\n")
}

fn Game.quit(self, key: Str = "q") -> Int? {
  @process.type_text(key)
  @process.wait_for_exit(10s)
}

test "--best is saved when a night ends and when I quit, and the guide then shows it"
    with scenarios {
  (key, exit_code) = each(("q", 0), ("\x03", 130))
  on_machine(() => {
    var game = Game("--seed {straight_seed} --best b", straight_seed)
    game.begin()
    game.play((edit player) => player.earn_403())
    wait(2100ms)
    expect game.sees("A new best!") and read_file("b") == "403\n"
    game.process.type_text("\r")
    game.twin.leave_card()

    game.play((edit player) => {
      player.earn_80_more()
      player.leave_trails()
    })

    expect read_file("b") == "403\n"
    expect game.quit(key) == exit_code and read_file("b") == "483\n"
    game = Game("--best b")
    expect game.sees("Best 483") and read_file("/den/.ears-best") is none
  })
}

test "quitting leaves a file that has become something else, and says so" with scenarios {
  on_machine(() => {
    write_file("b", "10")
    var game = Game("--seed 3 --best b")
    game.begin()
    write_file("b", "dear diary")
    game.play((edit player) => player.eat([:darkling], :middle))
    expect game.sees("Score 15 ") and game.quit() == 1 and read_file("b") == "dear diary"
    expect game.last_words() == "ears: score 15 not saved to b\n"
  })
}

test "with --seed alone, the seed places the beetles, and no file is read or written"
    with scenarios {
  choices: List<Text?> = [none, "7"]
  saved = each(choices)
  on_machine(() => {
    if saved is some(text) { write_file("/den/.ears-best", text) }
    var game = Game("--seed 3")
    expect game.sees("Best 0")
    game.begin()
    game.play(
      (edit player) => player.follow(List.filled(246, Text()) + ["3 "] + List.filled(35, Text()))
    )
    expect game.sees("The darkling beetle was 3.4 m to your right.")
    game.play((edit player) => player.leave_trails())
    game.play((edit player) => player.fill_belly())
    wait(50ms)
    expect game.sees("A full belly!") and game.sees("A new best!")
    expect game.quit() == 0 and read_file("/den/.ears-best") == saved
  })
}

test "with neither option, the best is kept in the home folder" with scenarios {
  is_hangup = each(false, true)
  on_machine(() => {
    Random.bytes.answer_next([3, 0, 0, 0, 0, 0, 0, 0])
    var game = Game("")
    game.begin()
    game.play((edit player) => player.eat([:darkling], :middle))
    if is_hangup { game.process.signal(:hup) } else { game.process.type_text("q") }
    expect game.process.wait_for_exit(10s) is not none and read_file("/den/.ears-best") == "15\n"
  })
}

test "a slow save takes no time from the closing card" with scenarios {
  set_time_limit(120s)
  on_machine(() => {
    var game = Game("--seed {straight_seed} --best b", straight_seed)
    game.begin()
    scenarios.set_disk_fault(:slow(37ms))
    game.play((edit player) => player.fill_belly())
    while not game.sees("A full belly!") { wait(1ms) }
    wait(1998ms)
    expect not game.sees("Enter next night")
    wait(52ms)
    expect game.sees("Enter next night")
  })
}

test "if the save fails as I quit, I'm told once the screen is restored" with scenarios {
  (key, exit_code) = each(("q", 1), ("\x03", 130))
  on_machine(() => {
    var game = Game("--seed {easy_seed} --best x/b")
    game.earn_20()
    expect game.quit(key) == exit_code and game.last_words() == "ears: score 20 not saved to x/b\n"
  })
}

test "quitting a new run at 0 saves the last run's best if it now can, or else tells me"
    with scenarios {
  set_time_limit(120s)
  cases: List<(Text?, Text?)> = [("", "20\n"), ("50", "50"), (none, none)]
  (mended, after) = each(cases)
  on_machine(() => {
    var game = Game("--seed {easy_seed} --best x/b")
    game.earn_20()
    game.play((edit player) => player.leave_trails())
    wait(182s)
    expect game.sees("Best not saved.")
    if mended is some(text) { write_file("x/b", text) }
    game.begin()
    expect game.sees("Score 0 ")
    outcome = (game.quit(), game.last_words())
    expect read_file("x/b") == after
    expect outcome == if after is none { (1, "ears: score 20 not saved to x/b\n") } else { (0, "") }
  })
}

test "the card at dawn sums up the night, and a first score is a new best" with scenarios {
  set_time_limit(120s)
  on_machine(() => {
    var game = with_20_earned()
    game.process.type_text("\r")
    wait(180s)
    lines: List<Text> = [
      "The sun is up.",
      "That was only a snack.",
      "Night 1 of 5: 1 beetle in 1 pounce",
      "Score 20   Best 20",
      "A new best!",
    ]
    for line in lines { expect game.sees(" {line} ") }
  })
}

test "Ctrl-Z saves my score, and the game continues where it was" with scenarios {
  on_machine(() => {
    write_file("b", "5")
    var game = with_20_earned()
    expect read_file("b") == "5"
    game.process.type_text("\x1a")
    wait(1s)
    expect read_file("b") == "20\n"
    game.process.signal(:cont)
    wait(1s)
    expect game.sees("Crunch! A darkling beetle: 1 bite, 20 points.") and game.quit() == 0
  })
}

test "q quits and saves while the terminal is too small" with scenarios {
  on_machine(() => {
    write_file("b", "5")
    var game = with_20_earned()
    game.process.resize(79, 24)
    wait(100ms)
    expect game.sees("Paused. Make the terminal at least 80 by 24, or press q to quit.")
    expect game.quit() == 0 and read_file("b") == "20\n"
  })
}

test "a line feed in the path is escaped, so I'm told of a failed save in one line" with scenarios {
  on_machine(() => {
    var game = Game("--seed {easy_seed} --best 'x/a\nb'")
    game.earn_20()
    wait(1400ms)
    expect game.quit() == 1 and game.last_words() == "ears: score 20 not saved to x/a\\x0ab\n"
  })
}

test "a bad option gets one line and status 2, and no file is written" with scenarios {
  (arguments, complaint) = each(
    ("--seed x", "--seed has to be an integer"),
    ("--best", "--best needs a value after it: PATH"),
    ("--nope", "unknown option --nope"),
  )
  on_machine(() => {
    before = file_names()
    expect run_command(arguments)
      == CommandResult { exit_code: 2, stderr: "ears: {complaint} (see --help)\n" }
    expect file_names() == before and before.size == 1
  })
}

fn file_names() -> List<Text> {
  var names = List<Text>()
  scenarios.main_host().edit_disk((edit disk) => { names = disk.files.keys() })
  names
}

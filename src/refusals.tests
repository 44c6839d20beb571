// What the program says of a command line that it refuses.
import server/scenarios { CommandResult, main_host, read_file, run_command }
import ./tool { with_tool }

fn saved_files() -> List<Text> { main_host().edit_disk(disk => disk.files.keys()) }

// The lines of a run's refusal, which has to make nothing. A run that's accepted has none.
fn faults_of(arguments: Str) -> List<Text> {
  before = saved_files()
  ran = run_command(arguments)
  if ran.stderr == "" {
    expect ran.exit_code == 0
  } else {
    expect ran.exit_code == 2 and ran.stdout == "" and saved_files() == before
  }

  ran.stderr.lines().map(line => Text(line.strip_prefix("suitcase: ") else panic("it says who")))
}

// Checks that the refusal has just these lines, in any order, even if there's a file to save in.
fn expect_refused(arguments: Str, faults: [Text]) {
  expect faults_of(arguments).sorted() == faults.sorted()
  if not arguments.contains("--out") {
    expect faults_of("--out saved {arguments}").sorted() == faults.sorted()
  }
}

const bad_seed = "--seed takes a whole number from 0 to 18446744073709551615"
const bad_laps = "--laps takes 7, 8 or 9"
const bad_seconds = "--seconds takes a whole number from 60 to 300"

fn bad_city(option: Str) -> Text {
  "{option} takes a name of up to 20 characters that begins and ends with a letter. It may have "
    + "spaces, hyphens, apostrophes, full stops, a to z and àáâãäåçèéêëìíîïñòóôõöøùúûü, in either case"
}

fn unknown_thing(option: Str, name: Str) -> Text {
  "{option} has no thing called \"{name}\". The things are ribbon, scarf, hat, umbrella, flower, "
    + "bear, sunglasses"
}

fn unknown_stranger(name: Str) -> Text {
  "--cast has no stranger called \"{name}\". The strangers are pilot, child, cleaner, nurse, nun, "
    + "sailor, chef, cellist, gardener, tailor, grandmother, bride, guard, climber, tourist, painter"
}

fn too_many_things(options: Str) -> Text {
  "too many things in {options}: a story has at most two besides the ribbon"
}

fn too_many_for_seven_laps(options: Str) -> Text {
  "too many things in {options} for --laps 7: that has one besides the ribbon, and 8 or 9 have two"
}

fn different_values(option: Str) -> Text {
  "{option} was given different values, and takes only one"
}

fn stray(word: Str) -> Text {
  "\"{word}\" doesn't belong to any option. A name with a space needs quotation marks"
}

test "a bad seed is refused with its range, along with any other faults" with scenarios {
  with_tool(() => {
    expect_refused("--seed x --seconds 20 --laps 6", [bad_seed, bad_seconds, bad_laps])
    expect_refused("--seed 18446744073709551616 --laps 6 --words", [bad_seed, bad_laps])
    for seed in ["+5", "-0", "-1", "0x10", "1_000", "' 5'", "5.0", "''"] {
      expect_refused("--seed {seed}", [bad_seed])
    }
  })
}

test "a bad city is refused, and so is the same city twice" with scenarios {
  same_city = "--for and --in take two cities that differ in more than capitals and accents"
  with_tool(() => {
    expect_refused("--seed 0 --for Zürich --in ZURICH --words", [same_city])
    expect_refused("--for Łódź --in Oslo", [bad_city("--for")])
    expect_refused("--for '' --in -Oslo", [bad_city("--for"), bad_city("--in")])
    expect_refused("--in Oslo --in Lima", [different_values("--in")])
  })
}

test "bad things and bad lengths are refused, and every option at fault is named" with scenarios {
  with_tool(() => {
    for things in ["", "glasses", "suitcase", "Bear"] {
      expect_refused("--with '{things}'", [unknown_thing("--with", things)])
    }

    for laps in ["6", "10", "-8", "eight", "''", "99999999999999999999"] {
      expect_refused("--laps {laps}", [bad_laps])
    }

    expect_refused("--with bear,", [unknown_thing("--with", "")])
    expect_refused("--with hat,hat", ["--with has hat twice, and takes each thing once"])
    expect_refused("--laps 7 --laps 8", [different_values("--laps")])
    expect_refused("--with hat,bear --with scarf --laps 9", [too_many_things("--with")])
    expect_refused("--with hat,bear --laps 7", [too_many_for_seven_laps("--with")])
    expect_refused("--for 1 --with cake --laps 3", [
      bad_city("--for"),
      unknown_thing("--with", "cake"),
      bad_laps,
    ])
  })
}

test "a bad cast is refused" with scenarios {
  nurse_twice = "--cast has nurse twice, and takes each stranger once"
  two_givers = "--cast has two givers of the hat, and takes one for each thing"
  with_tool(() => {
    expect_refused("--seed 0 --cast nurse,astronaut --words", [unknown_stranger("astronaut")])
    for people in ["''", "nurse,,nun", ":bear"] {
      expect_refused("--seed 0 --cast {people} --words", [unknown_stranger("")])
    }

    for gift in ["", "cake", "bear:hat"] {
      expect_refused("--cast nurse:{gift}", [unknown_thing("--cast", gift)])
    }

    expect_refused("--cast nurse:hat,nurse:bear", [nurse_twice])
    expect_refused("--cast nurse:hat,nun:hat", [two_givers])
    expect_refused("--seed 0 --cast astronaut:hat,nun:hat --words", [
      unknown_stranger("astronaut"),
      two_givers,
    ])
  })
}

test "a cast that no loop has room for is refused" with scenarios {
  eight = "pilot,child,cleaner,nurse,nun,sailor,chef,cellist"
  with_tool(() => {
    for (arguments, fault) in [
      ("--cast {eight} --laps 7", "--cast has 8 strangers, and with --laps 7 takes at most 7"),
      ("--cast {eight},guard,bride", "--cast has 10 strangers, and takes at most 9"),
      ("--with hat,scarf --cast nurse:bear", too_many_things("--with and --cast")),
      ("--with ribbon --cast nun:hat,nurse:bear --laps 7", too_many_for_seven_laps("--cast")),
      (
        "--seed 0 --with hat --cast nurse:bear --laps 7 --words",
        too_many_for_seven_laps("--with and --cast"),
      ),
    ] {
      expect_refused(arguments, [fault])
    }
  })
}

test "a bad slot is refused, along with any other faults" with scenarios {
  with_tool(() => {
    for seconds in ["59", "301 --words", "90.5", "90.0", "90s", "0", "-90", "''", "9".repeat(20)] {
      expect_refused("--seed 0 --seconds {seconds}", [bad_seconds])
    }

    expect_refused("--seed 0 --seconds 90 --seconds 120 --words", [different_values("--seconds")])
    expect_refused("--seed 0 --seconds soon --laps 6 --words", [bad_seconds, bad_laps])
    expect_refused("--seconds 90 --seconds 59", [bad_seconds, different_values("--seconds")])
  })
}

test "a bad value is refused whether it comes before a good one or after" with scenarios {
  with_tool(() => {
    for arguments in ["--seed 0 --laps 7 --laps 6", "--seed 0 --laps 6 --laps 7"] {
      expect_refused(arguments, [bad_laps, different_values("--laps")])
    }

    expect_refused("--for Oslo --for 123", [bad_city("--for"), different_values("--for")])
    expect run_command("--for Oslo --for 123") == run_command("--for 123 --for Oslo")
  })
}

test "a second seed or file doesn't replace the first" with scenarios {
  (two_seeds, two_files) = (different_values("--seed"), different_values("--out"))
  with_tool(() => {
    expect_refused("--seed 0 --out a.svg --out b.svg", [two_files])
    expect_refused("--seed 0 -s 25 --words", [two_seeds])
    expect_refused("-s 7 -s 07 -o a.svg --out ./a.svg --laps 6", [two_seeds, two_files, bad_laps])

    expect run_command("--seed 7 -s7 --out=a.txt -o a.txt --words") == CommandResult {}
    expect saved_files() == ["a.txt"]
    expect read_file("a.txt") == run_command("--seed 7 --words").stdout
  })
}

// Two good values, by the word that the help has for an option's value.
table two_values(option: Str, word: Str) -> (Str, Str) {
  "--laps" | _        => ("7", "8")
  _        | "N"      => ("60", "61")
  _        | "FILE"   => ("one", "other")
  _        | "CITY"   => ("Paris", "Rome")
  _        | "THINGS" => ("bear", "hat")
  _        | "PEOPLE" => ("bride", "guard")
  _        | _        => panic("a new kind of value needs a row")
}

test "no option in the help drops one of two values: both are used, or the run is refused"
    with scenarios {
  with_tool(() => {
    var tried = 0, dropping = List<Text>()
    for line in run_command("--help").stdout.lines() {
      [.., option, word] = line.trim().cut_text("  ").0.words().list() else continue
      if not option.starts_with("--") { continue }

      tried += 1
      (one, other) = two_values(option, word)
      rest = if option == "--seed" { "--words" } else { "--seed 0 --words" }
      both = run_command("{rest} {option} {one} {option} {other}")
      is_refused = both.exit_code == 2 and both.stdout == "" and both.stderr.contains(option)
      if not (is_refused or (both.stdout.contains(one) and both.stdout.contains(other))) {
        dropping.push(option)
      }
    }

    expect tried >= 8
    expect dropping == []
  })
}

test "a stray word is quoted, with the advice to put a name in quotation marks" with scenarios {
  with_tool(() => {
    expect_refused("--seed 0 --for New York --words", [stray("York")])
    expect_refused("--seed x --for New York --laps 6", [bad_seed, stray("York"), bad_laps])
  })
}

test "an option whose value is left out is told its range, and doesn't swallow the next"
    with scenarios {
  with_tool(() => {
    expect_refused("--seed 0 --seconds --out slot.svg", [bad_seconds])
    expect_refused("--seed 0 --seconds --laps 6", [bad_seconds, bad_laps])
    expect_refused("-s --seconds --laps 6", [bad_seed, bad_seconds, bad_laps])
    expect_refused("--seed --in -Lima", [bad_seed, bad_city("--in")])
    expect_refused("--seconds --out", [bad_seconds, "--out takes the name of a file"])

    // After two dashes, nothing is an option.
    expect_refused("-- --seconds --laps", [stray("--seconds"), stray("--laps")])
  })
}

test "a misspelt option or a bad file is named, even if nothing else is" with scenarios {
  with_tool(() => {
    for arguments in ["--lapz 7 --seed x", "--seed 0 --lapz 7 --words"] {
      expect_refused(arguments, ["unknown option --lapz. Did you mean --laps? (see --help)"])
    }

    for out in ["''", "-", "-x", "--words"] {
      expect faults_of("--out {out} --seed x").any(fault => fault.contains("--out"))
    }
  })
}

// Pieces of a command line, each with the line that its fault earns, if it has one.
table Piece      | typed: Str         | fault: Text? = none {
  seed           | "--seed 3"
  short_seed     | "-s3"
  bad_seed       | "-s x"             | bad_seed
  no_seed        | "--seed"           | bad_seed
  out            | "-o saved"
  right_city     | "--for Oslo"
  bad_right_city | "--for=123"        | bad_city("--for")
  no_right_city  | "--for"            | bad_city("--for")
  bad_wrong_city | "--in -Lima"       | bad_city("--in")
  unquoted_city  | "--in New York"    | stray("York")
  stray_number   | "--words -8"       | stray("-8")
  stray_nothing  | "--words ''"       | stray("")
  bad_things     | "--with cake"      | unknown_thing("--with", "cake")
  no_things      | "--with"           | unknown_thing("--with", "")
  laps           | "--laps 8"
  bad_laps       | "--laps 6"         | bad_laps
  no_laps        | "--laps"           | bad_laps
  bad_cast       | "--cast astronaut" | unknown_stranger("astronaut")
  no_cast        | "--cast"           | unknown_stranger("")
  seconds        | "--seconds=90"
  bad_seconds    | "--seconds 20"     | bad_seconds
  no_seconds     | "--seconds"        | bad_seconds
}

// The pieces' faults that have no line, and the lines that no piece has earned. A bad value may
// also be said to differ from another.
fn misjudged(pieces: [Piece]) -> List<Text> {
  earned = pieces.filter_map(piece => piece.fault)
  told = faults_of(pieces.map(piece => piece.typed).join(" ") + " --words")
  blamed = told.filter(line => earned.is_empty() or not line.contains("different values"))
  earned.filter(fault => not blamed.has(fault)) + blamed.filter(line => not earned.has(line))
}

test "no piece of a command line hides the fault of another, before it or after" with scenarios {
  pieces = [each(Piece.all), each(Piece.all)]
  with_tool(() => { expect misjudged(pieces) == [] })
}

test "a refusal names every fault, however many there are" (pieces: List<Piece>) with scenarios {
  with_tool(() => { expect misjudged(pieces) == [] })
}

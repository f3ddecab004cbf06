// The option --seed, and the seed that's chosen without it.
import server/scenarios { run_command }
import ../main { expect_transcript, session, with_program }

test "a seed that was chosen at random is shown, and brings the eel back" with scenarios {
  with_program(() => {
    first = run_command("", input: "Maud\n\n").stdout
    seed = first.cut_text("--seed ").1?.lines().first()?.to_int() else panic("no seed is shown")
    expect session(seed, "Maud\n\n") == first
  })
}

test "without a seed, the day's eels vary" with scenarios {
  with_program(() => {
    expect Set.of(List.filled_by(5, _ => run_command("").stdout)).size > 1
  })
}

test "the smallest and the largest seed are accepted" with scenarios {
  with_program(() => {
    seed = each(Int.min_value(), Int.max_value())
    expect session(seed, "Maud\n\n").contains("--seed {seed}\n")
    expect run_command("--seed {seed}").stdout == session(seed, "")
  })
}

test "a negative seed is shown in the welcome" with scenarios {
  expect_transcript("seeds/smallest")
}

test "a seed that isn't a 64-bit whole number is refused" with scenarios {
  with_program(() => {
    run = run_command(
      each("--seed eel", "--seed 9223372036854775808", "--seed 99999999999999999999")
    )
    expect run.exit_code == 2 and run.stdout == "" and run.stderr.contains("--seed")
  })
}

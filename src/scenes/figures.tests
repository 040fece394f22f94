// Logging, updating and correcting figures.
import server/scenarios { run_command }
import ./newsroom { in_newsroom, ok, refused }

test "figures are logged, updated and corrected" with scenarios {
  in_newsroom(() => {
    _ = ok("update roads 15 --source police --as-of 12:00 --by Sam")
    expect ok("correct roads 10 --version 1 --source 'council, by phone'")
      == "roads v1.1 is 10 as of 2027-01-09 09:00, correcting 12.\n"
    _ = ok("add cost '$4.5m' --source mayor")
    expect ok("list") == """
      roads  v2  15     as of 2027-01-09 12:00     police
      cost   v1  $4.5m  as of 2027-01-09 18:00:01  mayor

      """
    expect ok("history roads") == """
      v1: 12 as of 2027-01-09 09:00 (first report, since corrected)
        from council, logged by ed at 2027-01-09 18:00:01
      v1.1: 10 as of 2027-01-09 09:00 (correction)
        from council, by phone, logged by ed at 2027-01-09 18:00:01
      v2: 15 as of 2027-01-09 12:00 (update)
        from police, logged by Sam at 2027-01-09 18:00:01

      """
  })
}

test "a figure needs a source, a number and a time that has come" with scenarios {
  in_newsroom(() => {
    expect refused(2, "update roads 15").contains("--source")
    expect refused(2, "update roads 15 --source ' '").contains("can't be blank")
    expect refused(2, "update roads lots --source x").contains("must be a number")
    expect refused(2, "add Closed-Roads 1 --source x").contains("has to begin with a-z")
    expect refused(2, "update roads 15 --source x --as-of noon").contains("isn't a time")
    expect refused(1, "update roads 15 --source x --as-of 19:00").contains("still to come")
    expect refused(1, "add roads 15 --source x").contains("logged already")
    expect refused(2, "USER= update roads 15 --source x").contains("--by NAME")
    expect refused(1, "correct roads 1 --version 9223372036854775807 --source x").contains("has no")
    expect refused(1, "history homes") == "there's no figure called homes"
    expect refused(1, "correct roads 1 --version 2 --source x") == "roads has no v2"
  })
}

test "twenty-fifth isn't taken for twenty fifths" with scenarios {
  in_newsroom(() => {
    command = each("add day", "update roads", "correct roads")
    expect refused(2, "{command} twenty-fifth --source x").contains("digits")
    expect refused(2, "draft a -", input: "the [[twenty-third|roads]] road").contains("digits")
  })
}

test "correct mends the report that's latest in time, and not the last one logged" with scenarios {
  in_newsroom(() => {
    _ = ok("update roads 15 --source police --as-of 12:00")
    _ = ok("update roads 13 --source police --as-of 11:00")
    expect ok("correct roads 16 --source police")
      == "roads v2.1 is 16 as of 2027-01-09 12:00, correcting 15.\n"
  })
}

test "an update that isn't the latest in time says which version is" with scenarios {
  in_newsroom(() => {
    _ = ok("add homes 12 --source council --as-of 13:47")
    expect ok("update homes 15 --source police --as-of 13:00") == """
      homes v2 is 15 as of 2027-01-09 13:00.
      The latest is still v1, which is 12 as of 2027-01-09 13:47.

      """
  })
}

data Logging { is_correction: Bool, hour: EarlyHour }
type EarlyHour = Int where 7 <= it <= 12
type Loggings = List<Logging> where it.size <= 6

test "the last version that an update's reply names is the one that holds" (loggings: Loggings)
    with scenarios {
  in_newsroom(() => {
    for value, logging in loggings {
      command = if logging.is_correction { "correct" } else { "update" }
      result =
        run_command("{command} roads {value} --source x --as-of {logging.hour.zero_pad(2)}:00")
      if result.exit_code == 1 {
        expect result.stderr.contains("for that very time")
        continue
      }

      table_row = ok("list")
      [_, id, amount, _, _, day, time, _] = table_row.words().list() else panic("it has one row")
      reply = result.stdout.lines()
      if logging.is_correction or reply[0].starts_with("roads {id} is") {
        expect reply.size == 1
      } else {
        expect reply[1..] == ["The latest is still {id}, which is {amount} as of {day} {time}."]
      }
    }
  })
}

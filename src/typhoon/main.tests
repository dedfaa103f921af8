// These tests run the real main on a simulated machine.
import attendance { Statement }
import tasks
import server/scenarios { CommandResult, run_command, start_command }
import ../model { World }

const example_bytes: [u8] = embed "../../examples/storm.json"
const example_tables: [u8] = embed "../../examples/storm.txt"

fn example() -> Text { example_bytes.utf8() else panic("the example is UTF-8") }

fn with_tool(scene: fn()) {
  scenarios.run(main, autostart: false, files: [("storm.json", example())], scene)
}

test "the example's statements are printed as JSON" with scenarios {
  with_tool(() => {
    ran = run_command("storm.json")
    expect ran.exit_code == 0 and ran.stderr == ""
    expect run_command("", input: example()) == ran
    expect json.decode<List<Statement>>(ran.stdout) == settle(json.decode<Records>(example()))

    jun = json.parse(ran.stdout).root().item(1).tree()
    expect jun.at("total_pay").json() == "2100.00"
    expect jun.at("pay_lines").item(3).json()
      == `{"hours":{"from":"2027-08-10 15:00","to":"2027-08-10 17:00"},"minutes":120,`
        + `"kind":"excused","rate":1.0000,"amount":560.00,"announcement":"TPE-1","booking":"L-17"}`
    expect jun.at("leave_handed_back").json()
      == `[{"booking":"L-17","kind":"annual","minutes":120,"parts":[{"hours":`
        + `{"from":"2027-08-10 15:00","to":"2027-08-10 17:00"},"minutes":120,"announcement":"TPE-1"}]}]`
  })
}

test "the command prints what the library returns, for any firm" (world: World) with scenarios {
  supplied = world.records()
  statements = settle(supplied)
  with_tool(() => {
    ran = run_command("", input: json.encode(supplied))
    expect ran.exit_code == 0 and json.decode_strict<List<Statement>>(ran.stdout) == statements
    expect run_command("--table", input: json.encode(supplied))
      == CommandResult { stdout: report.tables(statements) }
  })
}

test "--table prints the same statements for a person" with scenarios {
  with_tool(() => {
    expect run_command("--table storm.json")
      == CommandResult { stdout: example_tables.utf8_lossy() }
  })
}

test "--table leaves out a table that has no rows" with scenarios {
  with_tool(() => {
    calm = example().replace("2027-08-10 15:00", "2027-08-10 17:00")
    expect not run_command("--table", input: calm).stdout.contains("Leave handed back")
  })
}

// Each row makes one mistake in the example.
const mistakes: List<(Text, Text, Text)> = [
  (`"leave": [`, `"leaves": [`, `leaves isn't allowed here`),
  (`"route": [],`, "", `"employees[1].route": is needed`),
  (`"storm_rate": 2`, `"storm_rate": 0.99`, `"policy.storm_rate": must be at least 1`),
  (`"excused_rate": 1`, `"excused_rate": 1.01`, `"policy.excused_rate": must be from 0 to 1`),
  (`"excused_rate": 1`, `"excused_rate": -0.01`, `"policy.excused_rate": must be from 0 to 1`),
  (`"rate": 0.5`, `"rate": 1.01`, `must be from 0 to 1`),
  (`"storm_rate": 2`, `"storm_rate": 1.33333`, `must have at most 4 digits after the point`),
  (
    `"route": [],`,
    `"route": ["Keelung/Qidu"], "route": [],`,
    `"employees[1].route": appears twice`,
  ),
  (`"Taipei/Nangang"]`, `"Taipei/Nankang"]`, `employee mei: taipei/nankang isn't in the list`),
  (`: 240`, `: -1`, `"employees[1].leave[0].charged_minutes": can't be negative`),
  (
    `: 240`,
    `: 240, "already_returned_minutes": -1`,
    `already_returned_minutes": can't be negative`,
  ),
  (`300`, `-1`, `"employees[0].hourly_wage": can't be negative`),
  (`280`, `90000000000000000`, `employee jun: the pay is too large to work out`),
  (`13:30`, `08:50`, `"employees[0].worked[0].hours": must end after it starts`),
  (`13:30`, `25:00`, `must be a time such as`),
  (`: 240`, `: 240, "already_returned_minutes": 241`, `has had more returned than was charged`),
  (`["Keelung"]`, `[]`, `"announcements[0].areas": must name an area`),
  (`["Keelung"]`, `["Kelung"]`, `announcement KEL-1: kelung isn't in the list of districts`),
  (`"jun"`, `" "`, `"employees[1].id": can't be blank`),
  (`"jun"`, `"mei"`, `employee mei: the id is used twice`),
]

test "a mistake in the records exits with 1, says where it is and prints no pay" with scenarios {
  with_tool(() => {
    for (right, wrong, message) in mistakes {
      ran = run_command("", input: example().replace(right, wrong))
      expect ran.exit_code == 1 and ran.stdout == ""
      expect ran.stderr.contains(message)
    }
  })
}

test "a missing file or a wrong option exits with 2" with scenarios {
  with_tool(() => {
    expect run_command("x")
      == CommandResult { exit_code: 2, stderr: "typhoon: \"x\": no such file or folder\n" }
    expect run_command("--nonsense").exit_code == 2
    expect run_command("--help").stdout.contains("usage")
  })
}

test "a reader that goes away ends the tool with 141" with scenarios {
  with_tool(() => {
    process = start_command("storm.json")
    process.close_output()
    expect process.wait_for_exit(1m) == 141
  })
}

fn settle_or_refuse(input: [u8]) -> Bool {
  _ = settle(json.decode_strict<Records>(input)) catch _ { return false }
  true
}

// Changes one byte of the example, or cuts it off there.
test "damaged input causes no panic or hang" (position: u16, new_byte: u8?) {
  var input = copy example_bytes
  index = Int(position) % input.size
  if new_byte is some(byte) { input[index] = byte } else { input.truncate(index) }
  _ = tasks.isolated(
    limits: tasks.Limits { cpu: :total(1s), memory: 1 << 28 },
    () => settle_or_refuse(input),
  )
}

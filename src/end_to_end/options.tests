// The ranges of the options, and the exit codes.
import server/scenarios { CommandResult, run_command }
import ../main { Deliveries, Post, at_noon }
import ./lines { did, retracts }
import ./runs { new_journal, with_cat }

with scenarios, Post = Deliveries {}

test "each kind of mistake has its exit code" {
  at_noon(() => {
    expect run_command("--state s --sender send", input: "\n" + retracts("") + did("cy"))
      == CommandResult {
        exit_code: 1,
        stderr: "skipped line 2: \"id\": can't be blank\n{new_journal}",
      }

    expect Post.all().size == 1
    expect run_command("--state s --sender send --jobs 0").exit_code == 2

    Exec.only_scripts = true
    expect run_command("--state s --sender missing", input: did("dee"))
      == CommandResult { exit_code: 3, stderr: "digests: can't run the sender missing\n" }
  })
}

test "--gap is from 0s to 168h" {
  at_noon(() => {
    for gap in ["0s", "168h"] { expect run_command("{with_cat} --gap {gap}").exit_code == 0 }
    for gap in ["169h", "168h1ms", "-1s", "soon"] {
      ended = run_command("{with_cat} --gap {gap}")
      expect ended.exit_code == 2 and ended.stderr.contains("--gap")
    }
  })
}

test "--max-lines is a whole number from 2 to 1000" {
  at_noon(() => {
    for limit in ["2", "1000"] {
      expect run_command("{with_cat} --max-lines {limit}").exit_code == 0
    }

    for limit in ["1", "0", "-2", "1001", "2.5", "1e2", "many", "99999999999999999999"] {
      ended = run_command("{with_cat} --max-lines {limit}")
      expect ended.exit_code == 2 and ended.stderr.contains("--max-lines")
    }
  })
}

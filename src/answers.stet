// Turns the way that a check or a tuning command ended into the next thing to do.
import exec
import ./lab { Value, max_value_bytes }
import ./ledger { Outcome, Verdict }

// A tuning job runs two commands: the tuning, and then the check on the value that it proposed.
pub type Stage = checking | tuning | verifying(Text)

pub type Next = verify(Text) | done(Outcome)

// The longest value, with room for CR LF.
pub const max_output_bytes = max_value_bytes + 2

// A verdict is a word and not an exit code, so a script that crashes can't be taken to mean "off".
pub fn interpret(stage: Stage, ending: exec.RunResult, output: [u8]) -> Next {
  // Whatever it printed, a command that didn't run to a clean end is a failure.
  claim if ending.status != :exited(0) or not ending.complete { result is :done(:failed(_)) }

  // A new value comes only from a tuning, and is passed on only with its own check's verdict.
  claim if result is :verify(_) { stage is :tuning }
  claim if result is :done(:tuned(value, _)) { stage == :verifying(value) }

  command = if stage is :tuning { "the tuning" } else { "the check" }
  if fault(ending) is some(reason) { return :done(:failed("{command} {reason}")) }
  line = only_line(output) else return :done(
    :failed("{command} didn't print just one line of 1 to {max_value_bytes} bytes")
  )

  if stage is :tuning { return :verify(line) }
  verdict = Verdict.from_name(line)
    else return :done(:failed("the check printed {line}, and not pass, off or nonsense"))

  :done(if stage is :verifying(value) { :tuned(value, verdict) } else { :checked(verdict) })
}

fn fault(ending: exec.RunResult) -> Text? {
  match ending.status {
    :exited(0) => if ending.complete { none } else { "left a process running" }
    :exited(code) => "exited with code {code}"
    :killed(signal) => "was killed by signal {signal}"
    :timed_out => "took too long"
    :needs_terminal => "tried to use the terminal"
    :too_large | :canceled => "was stopped"
    :not_runnable => "couldn't be started"
    :failed(cause) => "couldn't be started: {cause}"
  }
}

fn only_line(output: [u8]) -> Value? {
  if output.size > max_output_bytes { return none }
  Value.of((try output.utf8()).trim())
}

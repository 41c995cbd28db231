// Runs a recorder's own program, and passes on the signals that stop it.
import exec
import io
import sockets
import system
import unix
import ./leftovers { Leftovers }
import ./progress { Event, beat }
import ./tty { Tty }
import ./watches { Watch }

// Something that the recorder is told, as `{word}` in its arguments and in a variable.
pub data Fact { word: Text, variable: Setting, value: Text }

pub data Invocation {
  program: Setting,
  arguments: List<Text>,
  facts: List<Fact>,
  cut_signal: unix.SignalKind,
}

// Once the take is closed, a check only waits long enough to hear of an exit or a suspension.
const glance = 10ms

// Runs the recorder to its end, and returns its exit code as a shell would. `witness` is told what
// happens, at the times that `clock` gives. `sees_cut` says whether its take has been closed.
pub fn run(
  invocation: Invocation,
  clock: fn() -> Moment,
  witness: fn(Event),
  sees_cut: fn() -> Bool,
) -> u8 {
  terminal = tty.open()
  sockets.receive_signals([:int, :term, :hup, :quit], signals => {
    code = match start(invocation, has_terminal: terminal is not none) {
      :started(child) =>
        return supervise(child, terminal, signals, invocation.cut_signal, clock, witness, sees_cut)
      :failed(:missing) => io.report(127, "slate: can't find {invocation.program}")
      :failed(cause) => io.report(126, "slate: can't run {invocation.program}: {cause}")
      :not_runnable => io.report(126, "slate: {invocation.program} isn't a program")
    }

    witness(:exited(clock(), code))
    code
  })
}

fn start(invocation: Invocation, has_terminal: Bool) -> exec.StartResult {
  arguments = invocation.arguments.map(argument => fill_in(argument, invocation.facts))
  options = leftovers.as_tree(exec.Start {
    // The recorder has a process group of its own, so it can't read the terminal.
    input: if Terminal.is_terminal(:input) { :discard } else { :inherit },
    output: :inherit,
    error: :inherit,
    passes_inherited_fds: true,
    env: invocation.facts.map(fact => exec.Variable { name: fact.variable, value: fact.value }),
  })

  command = exec.any_program(invocation.program, arguments)
  if not has_terminal { return exec.start(command, options) }
  exec.check_exists(command, options) catch e { return :failed(e) }
  exec.start(without_terminal_stops(invocation.program.text(), arguments, options.env), options)
}

// A terminal suspends a program that uses it from the background, unless that ignores SIGTTIN and
// SIGTTOU. A Start can't ask for that, so this goes through a program that does, and then becomes
// the recorder.
fn without_terminal_stops(program: Str, arguments: [Text], env: [exec.Variable]) -> exec.Command {
  ignoring: List<Text> = ["--ignore-signal=TTIN,TTOU", "--"]
  if not program.contains("=")
      and exec.start(exec.any_program("/usr/bin/env", ignoring), exec.Start { env })
        is :started(trial)
      and exec.wait_for_end(trial) is :exited(0) {
    return exec.any_program("/usr/bin/env", ignoring + [program] + arguments)
  }

  // An older env lacks that option, and any takes a name with = for a variable. A shell is second
  // best, since it may drop variables with unusual names.
  script: List<Text> = ["-c", `trap '' TTIN TTOU; exec "$@"`, "slate", program]
  exec.any_program("/bin/sh", script + arguments)
}

// Replaces each `{word}` that names a fact. Any other braces are the recorder's own.
fn fill_in(argument: Str, facts: [Fact]) -> Text {
  var filled = ""
  for at, piece in argument.split('{').list() {
    if at == 0 {
      filled.add(piece)
    } else if piece.cut('}') is (word, some(rest))
        and facts.first_where(fact => fact.word == word) is some(fact) {
      filled.add("{fact.value}{rest}")
    } else {
      filled.add("\{{piece}")
    }
  }

  filled
}

fn supervise(
  child: exec.Child,
  terminal: Tty?,
  signals: sockets.SignalQueue,
  cut_signal: unix.SignalKind,
  clock: fn() -> Moment,
  witness: fn(Event),
  sees_cut: fn() -> Bool,
) -> u8 {
  // A cut sends one signal at most, and none to a recorder that has had one of its wrapper's.
  claim before Watch.stop(_, cause) {
    if cause is :cut { not Watch.stop called }
  }

  witness(:started(clock()))
  var watch = Watch(Exec.pid(child), cut_signal), left_behind = Leftovers()
  loop {
    invariant if Watch.stop called { watch.was_signaled }

    if terminal is some(own) { own.keep_interrupt_key() }

    // This comes first, so that the check below is after the cut, and the credit reaches that far.
    owes_cut = not watch.was_signaled and not watch.has_gone() and sees_cut()
    found = watch.check(child, signals, if owes_cut { glance } else { beat }, clock)
    if found.exit_code is some(code) {
      if found.signal is not none { witness(:told_to_stop(found.ended)) }
      witness(:exited(found.ended, code))
      return code
    }

    if found.signal is some(kind) {
      watch.stop(:signal(kind))
      witness(:told_to_stop(found.ended))
    } else if owes_cut and not watch.has_gone() {
      // There's nothing to note, since the record has stopped the part, and ends it at the cut.
      watch.stop(:cut)
    }

    if watch.has_gone() { left_behind.tend(child, watch.was_signaled) }
    watch.warn_of_suspension(found)
    if found.is_suspended {
      witness(:suspended(found.ended))
    } else if not watch.has_gone() {
      witness(:seen_alive(found.began))
    }
  }
}

test "only the known words are filled in, and a value isn't read again" {
  facts = [
    Fact { word: "dir", variable: "DIR", value: `/a/{take}` },
    Fact { word: "take", variable: "TAKE", value: "1_T001" },
  ]

  expect fill_in(`{dir}/{take}.wav`, facts) == `/a/{take}/1_T001.wav`
  expect fill_in(`{"a":{take}} {other} take} {take`, facts) == `{"a":1_T001} {other} take} {take`
}

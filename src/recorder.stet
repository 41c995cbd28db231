// Runs a recorder's own program, and passes on the signals that stop it.
import exec
import io
import sockets
import system
import tasks
import unix { Machine, ProcessControl }
import ./leftovers { Leftovers }
import ./progress { Event, beat }
import ./tty { Tty }
import ./warnings { Warning }

// Something that the recorder is told, as `{word}` in its arguments and in a variable.
pub data Fact { word: Text, variable: Setting, value: Text }

pub data Invocation {
  program: Setting,
  arguments: List<Text>,
  facts: List<Fact>,
  cut_signal: unix.SignalKind,
}

// Once the take is closed, a check only waits long enough to hear of an exit or a suspension.
const glance = 10ms

// Runs the recorder to its end, and returns its exit code as a shell would. `witness` is told what
// happens, at the times that `clock` gives. `is_closed` says whether its take has been closed.
pub fn run(
  invocation: Invocation,
  clock: fn() -> Moment,
  witness: fn(Event),
  is_closed: fn() -> Bool,
) -> u8 {
  terminal = tty.open()
  sockets.receive_signals([:int, :term, :hup, :quit], signals => {
    code = match start(invocation, has_terminal: terminal is not none) {
      :started(child) =>
        return supervise(child, terminal, signals, invocation.cut_signal, clock, witness, is_closed)
      :failed(:missing) => io.report(127, "slate: can't find {invocation.program}")
      :failed(cause) => io.report(126, "slate: can't run {invocation.program}: {cause}")
      :not_runnable => io.report(126, "slate: {invocation.program} isn't a program")
    }

    witness(:exited(clock(), code))
    code
  })
}

fn start(invocation: Invocation, has_terminal: Bool) -> exec.StartResult {
  arguments = invocation.arguments.map(argument => fill_in(argument, invocation.facts))
  options = leftovers.as_tree(exec.Start {
    // The recorder has a process group of its own, so it can't read the terminal.
    input: if Terminal.is_terminal(:input) { :discard } else { :inherit },
    output: :inherit,
    error: :inherit,
    passes_inherited_fds: true,
    env: invocation.facts.map(fact => exec.Variable { name: fact.variable, value: fact.value }),
  })

  command = exec.any_program(invocation.program, arguments)
  if not has_terminal { return exec.start(command, options) }
  exec.check_exists(command, options) catch e { return :failed(e) }
  exec.start(without_terminal_stops(invocation.program.text(), arguments, options.env), options)
}

// A terminal suspends a program that uses it from the background, unless that ignores SIGTTIN and
// SIGTTOU. A Start can't ask for that, so this goes through a program that does, and then becomes
// the recorder.
fn without_terminal_stops(program: Str, arguments: [Text], env: [exec.Variable]) -> exec.Command {
  ignoring: List<Text> = ["--ignore-signal=TTIN,TTOU", "--"]
  if not program.contains("=")
      and exec.start(exec.any_program("/usr/bin/env", ignoring), exec.Start { env })
        is :started(trial)
      and exec.wait_for_end(trial) is :exited(0) {
    return exec.any_program("/usr/bin/env", ignoring + [program] + arguments)
  }

  // An older env lacks that option, and any takes a name with = for a variable. A shell is second
  // best, since it may drop variables with unusual names.
  script: List<Text> = ["-c", `trap '' TTIN TTOU; exec "$@"`, "slate", program]
  exec.any_program("/bin/sh", script + arguments)
}

// Replaces each `{word}` that names a fact. Any other braces are the recorder's own.
fn fill_in(argument: Str, facts: [Fact]) -> Text {
  var filled = ""
  for at, piece in argument.split('{').list() {
    if at == 0 {
      filled.add(piece)
    } else if piece.cut('}') is (word, some(rest))
        and facts.first_where(fact => fact.word == word) is some(fact) {
      filled.add("{fact.value}{rest}")
    } else {
      filled.add("\{{piece}")
    }
  }

  filled
}

fn supervise(
  child: exec.Child,
  terminal: Tty?,
  signals: sockets.SignalQueue,
  cut_signal: unix.SignalKind,
  clock: fn() -> Moment,
  witness: fn(Event),
  is_closed: fn() -> Bool,
) -> u8 {
  // A cut sends one signal at most, and none to a recorder that has had one of its wrapper's.
  claim before signal_cut(_, _) { not pass_on called }

  witness(:started(clock()))
  pid = Exec.pid(child)

  // `Exec.wait` lasts until the recorder's leftover processes have gone too, and those aren't
  // recording. So its own process is watched as well, and no event is dated after that has gone.
  var gone_at: Moment? = none, was_signaled = false, left_behind = Leftovers()
  var suspension = Warning()
  loop {
    invariant if pass_on called { was_signaled }

    if terminal is some(own) { own.keep_interrupt_key() }

    // This comes first, so that the check below is after the cut, and the credit reaches that far.
    hears_cut = not was_signaled and gone_at is none and is_closed()

    // A wait that doesn't see the recorder end shows only that it was alive when the wait began.
    began = clock()
    (status, signal, _) = tasks.race(
      () => Exec.wait(child),
      () => signals.next(wait: if hears_cut { glance } else { beat }),
      () => if gone_at is not none or not wait_until_gone(pid) { _ = tasks.sleep(forever) },
    )

    now = gone_at else clock()
    if not is_running(pid) { gone_at = now }

    has_exited = status is :exited(_) | :killed(_)

    // An exit can win the race against a signal that came before it.
    if (signal else signals.next(wait: 0s)) is some(kind) {
      if not has_exited { pass_on(pid, kind) }
      was_signaled = true
      witness(:told_to_stop(now))
    } else if hears_cut and not has_exited and gone_at is none {
      // There's nothing to note, since the record has stopped the part, and ends it at the cut.
      signal_cut(pid, cut_signal)
      was_signaled = true
    }

    if gone_at is not none and not has_exited { left_behind.tend(child, was_signaled) }

    if not suspension.was_given
        and (status is :stopped(_) or (gone_at is none and has_suspended_child(pid))) {
      suspension.give("slate: the recorder, or a process that it started, was suspended")
    }

    code = match status {
      :exited(number) => u8(number)
      :killed(number) => u8(128 + number)
      :stopped(_) => {
        witness(:suspended(now))
        continue
      }
      :timed_out | :canceled => {
        if gone_at is none { witness(:seen_alive(began)) }
        continue
      }
      :closed | :malformed => panic("lost track of the recorder's process")
    }

    witness(:exited(now, code))
    return code
  }
}

fn is_running(pid: Int) -> Bool { pid > 0 and Machine.process(pid) is not :failed(:missing) }

// It looks at any depth. Only a process's parent is told of its suspension, and a shell keeps
// quiet.
fn has_suspended_child(pid: Int) -> Bool {
  // A process may have exited by now, or be hidden.
  children = io.read_text("/proc/{pid}/task/{pid}/children") catch _ { return false }
  children.words().filter_map(word => word.to_int()).any(child => {
    status = io.read("/proc/{child}/status") catch _ { return false }
    status.contains("\nState:\tT") or has_suspended_child(child)
  })
}

// Returns false if the wait is canceled, or if the system hides the process.
fn wait_until_gone(pid: Int) -> Bool {
  if pid > 0 and Machine.process(pid) is :ok(process) {
    // Only a system other than Linux gives no start time.
    return ProcessControl.wait_for_exit(pid, process.start_time else return false) is :exited
  }

  not is_running(pid)
}

fn signal_cut(pid: Int, signal: unix.SignalKind) { pass_on(pid, signal) }

// The recorder isn't reaped until its leftovers have gone, so no other group can have its number.
fn pass_on(pid: Int, signal: unix.SignalKind) {
  // A recorder that's suspended can't act on the signal until it's continued.
  for kind in [signal, :cont] {
    if ProcessControl.signal_group(pid, kind) is :failed(cause) and cause is not :missing {
      Log.line("slate: can't signal the recorder: {cause}")
    }
  }
}

test "only the known words are filled in, and a value isn't read again" {
  facts = [
    Fact { word: "dir", variable: "DIR", value: `/a/{take}` },
    Fact { word: "take", variable: "TAKE", value: "1_T001" },
  ]

  expect fill_in(`{dir}/{take}.wav`, facts) == `/a/{take}/1_T001.wav`
  expect fill_in(`{"a":{take}} {other} take} {take`, facts) == `{"a":1_T001} {other} take} {take`
}

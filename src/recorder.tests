import exec { FakeExec, FakeStreams, Script, Scripts }
import sim
import sockets { FakeSignals }
import system { FakeDisk }
import tasks
import unix { Children, FakeMachine, FakeProcess, Machine, Process, ProcessControl }
import ./progress { Progress }

// The recorder's own process. What it leaves behind may outlast it.
shared type OwnProcess { ends: Moment = Moment.epoch() }

OwnProcess is Children {
  fn is_running(self, _pid: Int) -> Bool { Clock.now() < @ends }
  fn deliver(self, _pid: Int, _what: unix.SignalKind, _group: Bool) -> Bool { false }
}

// FakeProcess's wait doesn't notice OwnProcess end, whereas Linux reports an exit at once.
type PromptExits { ends: Moment }

PromptExits is ProcessControl {
  forward signal,
    signal_group,
    signal_exact,
    set_resource_limit,
    nice,
    set_affinity,
    lock_memory,
    umask

  fn wait_for_exit(self, _pid: Int, _start_time: Int) -> ProcessControl.wait_for_exit {
    if tasks.sleep(@ends - Clock.now()) is :woke { :exited } else { :canceled }
  }
}

// A task that waits for a signal may be slow to wake. This one only looks when its wait is over.
type LateSignals {}

LateSignals is Signals {
  forward catch, open_queue, release, exit_with_signal

  fn received(self, level: Int, ms: Int) -> Signals.received {
    if tasks.sleep(1ms * ms) is :woke { Signals.received(level, 0) } else { :canceled }
  }
}

with Exec, Scripts = FakeExec.new(),
  Fs, Disk, FileInfo, FileControl = FakeDisk.new(),
  Net = FakeStreams.new(),
  Signals = FakeSignals.new(),
  Children = OwnProcess {},
  Process, ProcessControl = FakeProcess.new(),
  Machine = FakeMachine.new()

type Milliseconds = Int where 0 <= it <= 2000

// Runs a recorder whose leftovers outlast it, and returns what its wrapper noted.
fn progress_of(life: Duration, leftover: Duration, code: u8, cut_after: Duration = 1h) -> Progress {
  sim.set_max_delay(0ms)  // Times are compared exactly.
  Exec.register("recorder", Script {
    steps: [:sleep(life + leftover)],
    code,
    ignores_signals: true,
  })

  Children.ends = Clock.now() + life
  cut = Clock.now() + cut_after
  Terminal.is_terminal.answer_next(false)

  var latest = Progress {}
  invocation = Invocation { program: "recorder", arguments: [], facts: [], cut_signal: :hup }
  with ProcessControl = PromptExits { ends: Children.ends } {
    expect run(invocation, () => Clock.now(), event => latest.note(event), () => Clock.now() >= cut)
      == code
  }

  latest
}

test "a part is credited until its recorder exits or is told to stop, whatever it leaves behind" (
  life_ms: Milliseconds,
  leftover_ms: Milliseconds,
  stop_ms: Milliseconds?,
  code: u8,
) {
  if stop_ms is some(ms) { Signals.after(1ms * ms, :term) }
  latest = progress_of(1ms * life_ms, 1ms * leftover_ms, code)
  expect latest.recorded.map(stretch => stretch.to - stretch.from)
    == 1ms * min(life_ms, stop_ms else life_ms)
}

test "a signal that's sent before the exit is a stop, however late the wrapper hears of it" (
  stop_ms: Milliseconds,
  finishing_ms: Milliseconds,
  code: u8,
) {
  Signals.after(1ms * stop_ms, :term)
  with Signals = LateSignals {} {
    expect progress_of(1ms * (stop_ms + finishing_ms), 0s, code).state == :stopped(code)
  }
}

fn group_signals() -> List<unix.SignalKind> {
  ProcessControl.signal_group.calls.map(call => call.args.what)
}

test "a cut is signaled once and promptly, unless the recorder was told to stop or has exited" (
  life_ms: Milliseconds,
  cut_ms: Milliseconds,
  stop_ms: Milliseconds?,
) {
  if stop_ms is some(ms) { Signals.after(1ms * ms, :term) }
  _ = progress_of(1ms * life_ms, 5s, 0, cut_after: 1ms * cut_ms)
  over_ms = min(life_ms, stop_ms else life_ms)
  sent = group_signals().count(kind => kind is :hup)
  expect sent <= 1
  if over_ms <= cut_ms { expect sent == 0 }
  if over_ms > cut_ms + 250 { expect sent == 1 }
  expect group_signals().has(:term) == (stop_ms is not none)
}

test "a recorder whose take was closed before it started is signaled as it starts" {
  _ = progress_of(20ms, 0s, 0, cut_after: 0s)
  expect group_signals() == [:hup, :cont]
}

test "leftovers are only signaled at once, and killed after 10 s, if there was no stop" {
  (stop_after, leftover, expected): (Duration, Duration, List<unix.SignalKind>) =
    each((500ms, 30s, []), (2s, 9900ms, [:term]), (1h, 9900ms, [:term]), (1h, 30s, [:term, :kill]))
  Signals.after(stop_after, each(:int, :term, :hup, :quit))
  _ = progress_of(1s, leftover, 137)
  expect Exec.signals == expected
}

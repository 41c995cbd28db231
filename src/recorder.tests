import exec { FakeExec, FakeStreams, Script, Scripts }
import sim
import sockets { FakeSignals }
import unix { Children, FakeMachine, FakeProcess, Process, ProcessControl }
import ./progress { Progress }

// The recorder's own process. What it leaves behind may outlast it.
shared type OwnProcess { ends: Moment = Moment.epoch() }

OwnProcess is Children {
  fn is_running(self, _pid: Int) -> Bool { Clock.now() < @ends }
  fn deliver(self, _pid: Int, _what: unix.SignalKind, _group: Bool) -> Bool { false }
}

// FakeProcess's wait doesn't notice OwnProcess end, whereas Linux reports an exit at once.
type PromptExits { ends: Moment }

PromptExits is ProcessControl {
  forward signal,
    signal_group,
    signal_exact,
    set_resource_limit,
    nice,
    set_affinity,
    lock_memory,
    umask

  fn wait_for_exit(self, _pid: Int, _start_time: Int) -> ProcessControl.wait_for_exit {
    if tasks.sleep(@ends - Clock.now()) is :woke { :exited } else { :canceled }
  }
}

with Exec, Scripts = FakeExec.new(),
  Net = FakeStreams.new(),
  Signals = FakeSignals.new(),
  Children = OwnProcess {},
  Process, ProcessControl = FakeProcess.new(),
  Machine = FakeMachine.new()

type Milliseconds = Int where 0 <= it <= 2000

test "a part is credited until its recorder exits or is told to stop, whatever it leaves behind" (
  life_ms: Milliseconds,
  leftover_ms: Milliseconds,
  stop_ms: Milliseconds?,
  code: u8,
) {
  sim.set_max_delay(0ms)  // The credit is compared exactly.
  life = 1ms * life_ms
  steps: List<exec.ScriptStep> = [:sleep(life + 1ms * leftover_ms)]
  Exec.register("recorder", Script { steps, code, ignores_signals: true })
  Children.ends = Clock.now() + life
  Terminal.is_terminal.answer_next(false)
  if stop_ms is some(ms) { Signals.after(1ms * ms, :term) }

  var latest = Progress {}
  invocation = Invocation { program: "recorder", arguments: [], facts: [] }
  with ProcessControl = PromptExits { ends: Children.ends } {
    expect run(invocation, () => Clock.now(), event => latest.note(event)) == code
  }

  expect latest.recorded.map(stretch => stretch.to - stretch.from)
    == min(life, 1ms * (stop_ms else life_ms))
}

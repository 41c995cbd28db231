// Checks on a recorder's own process, and signals its process group.
import exec
import io
import sockets
import tasks
import unix { Machine, ProcessControl, SignalKind }
import ./warnings { Warning }

pub type Watch {
  pid: Int,
  cut_signal: SignalKind,
  // When its process was first found to have gone. Its leftovers may last longer, but they aren't
  // recording, so no event is dated after this.
  gone_at: Moment? = none,
  pub readonly was_signaled: Bool = false,
  suspension: Warning = Warning(),
}

// What one check found.
pub data Check {
  // A check that doesn't see the recorder end shows only that it was alive when the check began.
  began: Moment,
  ended: Moment,
  // This is none until the recorder's leftovers have gone too.
  exit_code: u8?,
  is_suspended: Bool,
  // A signal that the wrapper was sent.
  signal: SignalKind?,
}

// Why a recorder is told to stop.
pub type Cause = cut | signal(SignalKind)

pub fn Watch.new(pid: Int, cut_signal: SignalKind) -> Watch { Watch { pid, cut_signal } }

pub fn Watch.has_gone(self) -> Bool { @gone_at is not none }

// Waits for news of the recorder or for a signal, but no longer than `wait`.
pub fn Watch.check(
  edit self,
  child: exec.Child,
  signals: sockets.SignalQueue,
  wait: Duration,
  clock: fn() -> Moment,
) -> Check {
  began = clock()
  (status, signal, _) = tasks.race(
    () => Exec.wait(child),
    () => signals.next(wait),
    () => if @has_gone() or not wait_until_gone(@pid) { _ = tasks.sleep(forever) },
  )

  ended = @gone_at else clock()
  if not is_running(@pid) { @gone_at = ended }
  Check {
    began,
    ended,
    exit_code: exit_code(status),
    is_suspended: status is :stopped(_),
    // An exit can win the race against a signal that came before it.
    signal: signal else signals.next(wait: 0s),
  }
}

fn exit_code(status: Exec.wait) -> u8? {
  match status {
    :exited(number) => u8(number)
    :killed(number) => u8(128 + number)
    :stopped(_) | :timed_out | :canceled => none
    :closed | :malformed => panic("lost track of the recorder's process")
  }
}

// The recorder isn't reaped until its leftovers have gone, so no other group can have its number.
pub fn Watch.stop(edit self, cause: Cause) {
  signal = match cause {
    :cut => @cut_signal
    :signal(kind) => kind
  }

  // A recorder that's suspended can't act on the signal until it's continued.
  for kind in [signal, :cont] {
    if ProcessControl.signal_group(@pid, kind) is :failed(reason) and reason is not :missing {
      Log.line("slate: can't signal the recorder: {reason}")
    }
  }

  @was_signaled = true
}

pub fn Watch.warn_of_suspension(edit self, found: Check) {
  if @suspension.was_given { return }  // There's no need to read /proc again.
  if found.is_suspended or (not @has_gone() and has_suspended_child(@pid)) {
    @suspension.give("slate: the recorder, or a process that it started, was suspended")
  }
}

fn is_running(pid: Int) -> Bool { pid > 0 and Machine.process(pid) is not :failed(:missing) }

// It looks at any depth. Only a process's parent is told of its suspension, and a shell keeps
// quiet.
fn has_suspended_child(pid: Int) -> Bool {
  // A process may have exited by now, or be hidden.
  children = io.read_text("/proc/{pid}/task/{pid}/children") catch _ { return false }
  children.words().filter_map(word => word.to_int()).any(child => {
    status = io.read("/proc/{child}/status") catch _ { return false }
    status.contains("\nState:\tT") or has_suspended_child(child)
  })
}

// Returns false if the wait is canceled, or if the system hides the process.
fn wait_until_gone(pid: Int) -> Bool {
  if pid > 0 and Machine.process(pid) is :ok(process) {
    // Only a system other than Linux gives no start time.
    return ProcessControl.wait_for_exit(pid, process.start_time else return false) is :exited
  }

  not is_running(pid)
}

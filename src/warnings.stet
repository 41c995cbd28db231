// A wrapper checks five times a second, so a trouble that lasts would fill its standard error.

// A warning that's only printed the first time.
pub type Warning { pub readonly was_given: Bool = false }

pub fn Warning.new() -> Warning { Warning {} }

pub fn Warning.give(edit self, line: LogLine) {
  if not @was_given { Log.line(line) }
  @was_given = true
}

// The terms of the rules that are proved of every change. Each compares the state before a change
// with the state after it, and `State.rules` lists them.
part of state

pub proof fn new_logbook_is_valid() { claim State {}.logbook.is_valid() }

// A minute's counts only go up when a server reports on one of its seconds for the first time. So
// neither a repeat nor silence adds anything.
spec fn counts_only_new_seconds(before: State, after: State) -> Bool {
  every service: Name, at: Second {
    if after.history.has_more_than(before.history, service, at)
        or after.excused.has_more_than(before.excused, service, at) {
      any server: Name, second: Second {
        second / 60 == at / 60
          and after.logbook.has_heard(service, server, second)
          and not before.logbook.has_heard(service, server, second)
      }
    }
  }
}

// A second stays in the logbook for as long as its minute has any counts, whatever the clock says.
spec fn remembers_what_it_counted(before: State, after: State) -> Bool {
  every service: Name, server: Name, at: Second {
    if before.logbook.has_heard(service, server, at)
        and not after.logbook.has_heard(service, server, at) {
      after.history.counts_at(service, at) == Counts {}
        and after.excused.counts_at(service, at) == Counts {}
    }
  }
}

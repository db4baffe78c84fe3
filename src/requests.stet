// The steps of each kind of request, which are the same for the server's store and for the tests'
// records in memory.
import error { Error }
import ./approval { Application, Approval, Outdated }
import ./commands { Revision }
import ./local_clock { LocalClock }
import ./minutes { Minute }
import ./protocol { Command, Query, Request }
import ./refusal { Refusal }

pub trait Records {
  answer(self, query: Query, clock: LocalClock) -> List<Text> fails Refusal | Error
  approve(self, application: Application, clock: LocalClock) -> Approval fails Refusal | Error

  // Saves a command whole, or not at all.
  apply(edit self, command: Command, now: Minute) -> List<Revision> fails Refusal | Error | Outdated
}

// Returns the lines of the reply that come before its `OK`.
pub fn carry_out(edit records: any Records, request: Request, clock: LocalClock) -> List<Text> {
  loop {
    return attempt(edit records, request, clock) catch Outdated(_) { continue }
  }
}

fn attempt(edit records: any Records, request: Request, clock: LocalClock) -> List<Text> {
  match request {
    :query(query) => records.answer(query, clock)
    :command(command) => {
      revisions = records.apply(command, clock.now)
      records.answer(:revised(revisions), clock)
    }
    :application(application) => {
      approval = records.approve(application, clock)
      reply = approval.reply
      _ = records.apply(:amend(approval), clock.now)
      reply
    }
  }
}

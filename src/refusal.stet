// Why a request was refused. A refused request changes nothing.
import ./units { Name }

pub type Refusal =
  | unknown_command
  | forbidden(role: Text)
  | usage(form: Text)
  | invalid(expected: Text)
  | exists(name: Name)
  | missing(kind: Text, name: Name)
  | conflict(name: Name)
  | not_reported(name: Name)
  | moved_apart(group: Name)
  | grouped(object: Name, group: Name)
  | retired(sensor: Name)
  | booked(object: Name, show: Name)
  | not_booked(show: Name)
  | unfit(verdict: Text)
  | full(what: Text)

// A word for programs to match, and then an explanation for people.
pub fn Refusal.reply(self) -> Text {
  match self {
    :unknown_command => "ERR unknown: that isn't a command"
    :forbidden(role) => "ERR forbidden: only a {role} may do that"
    :usage(form) => "ERR usage: {form}"
    :invalid(expected) => "ERR invalid: expected {expected}"
    :exists(name) => "ERR exists: the name {name} is taken"
    :missing(kind, name) => "ERR missing: there's no {kind} called {name}"
    :conflict(name) => "ERR conflict: {name} has another report for that minute, so retract it"
    :not_reported(name) => "ERR missing: {name} has no report for that minute"
    :moved_apart(group) =>
      "ERR conflict: the members of {group} moved to different places in that minute"
    :grouped(object, group) => "ERR conflict: {object} is already in the group {group}"
    :retired(sensor) =>
      "ERR conflict: {sensor} was retired, so it needs a new name to go back into service"
    :booked(object, show) => "ERR conflict: {object} is booked for {show} at that time"
    :not_booked(show) => "ERR missing: there's no such booking for {show}"
    :unfit(verdict) => "ERR unfit: {verdict}"
    :full(what) => "ERR full: there's no room for more {what}"
  }
}

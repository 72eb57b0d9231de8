import ./edits { read_table }

fn sample() -> PowerTable {
  read_table(
    "signal lid 1\nsignal low_battery 0\nstate on active\nstate light sleep\nstate off off"
  )
}

fn offered(typed: Str) -> Text { complete(sample(), typed).candidates.join(",") }

test "commands and their keywords are completed" {
  expect offered("s") == "signal,state,show,step"
  expect offered("tr") == "transition "
  expect offered("p") == "prefer,path"
  expect offered("prefer on ") == "-> "
  expect offered("prefer on -> off ") == "when "
  expect offered("state nap ") == "active,sleep,off"
  expect offered("h") == "hold,help"
  expect offered("hold light lid ") == "low,high"
  expect offered("hold light lid l") == "low "
  expect offered("hold light lid low ") == ""
  expect offered("transition on ") == "-> "
  expect offered("transition on -> off w") == "when "
  expect offered("remove h") == "hold "
  expect offered("remove hold light lid ") == ""
  expect offered("remove s") == "signal,state"
}

test "a state is offered where a state goes" {
  place = each(
    "hold ",
    "transition ",
    "transition on->",
    "prefer ",
    "prefer on -> ",
    "remove transition on -> ",
    "remove state ",
    "remove hold ",
    "path ",
    "step ",
  )
  expect offered(place) == "on,light,off"
  expect offered(place + "l") == "light "
}

test "a signal is offered where a signal goes" {
  guard = each("transition", "prefer") + " on -> off when "
  place = each(
    guard,
    guard + "!(",
    guard + "lid&&",
    "hold on ",
    "remove signal ",
    "remove hold on ",
    "step on ",
    "step on lid ",
  )
  expect offered(place + "l") == "lid,low_battery"
}

test "nothing is offered for a new name, an operator or a comment" {
  expect offered(each("state ", "signal l", "transition on -> off when lid ", "path # l", "é"))
    == ""
}

test "only the last word of the last line is replaced" {
  expect complete(sample(), "# pasted\npath li")
    == Completions { start: 14, candidates: ["light "] }
}

test "any text can be completed" (typed: Text) {
  completions = complete(sample(), typed)
  expect completions.candidates.all(word => word.starts_with(typed[completions.start..]))
}

import ./edits { read_table }

fn summary_of(text: Str, max_names: Size = 9) -> Text {
  power = read_table(text)
  examine(power).summary(power, max_names)
}

const states = "signal lid 0\nstate on active\nstate nap sleep\nstate deep sleep\nstate off off\n"

expect summary_of("") == "unfinished: no active state; no off state"
expect summary_of("state on active") == "unfinished: no off state"
expect summary_of("state off off") == "unfinished: no active state"

expect summary_of(states, 2)
  == "unfinished: no wake path from nap, deep; no path to off from on, nap and 1 more"

expect summary_of(states, 3)
  == "unfinished: no wake path from nap, deep; no path to off from on, nap, deep"

test "a sleep that can only be left by turning off has no wake path" {
  cold_boot = states + """
    transition on -> off
    transition off -> on
    transition nap -> on
    transition deep -> off when lid

    """
  expect summary_of(cold_boot) == "unfinished: no wake path from deep"
  expect summary_of(cold_boot + "transition deep -> nap when !lid").starts_with("ok: ")
}

test "blocked transitions come before any other problem, in written order" {
  text = """
    signal lid 0
    state nap sleep
    state deep sleep
    hold deep lid high
    transition deep -> nap when !lid
    transition nap -> deep when lid
    hold nap lid low
    """
  others = "no active state; no wake path from nap, deep; no off state"
  expect summary_of(text, 2)
    == "unfinished: holds block nap -> deep when lid, deep -> nap when !lid; {others}"
  expect summary_of(text, 1)
    .starts_with("unfinished: holds block nap -> deep when lid and 1 more; ")
}

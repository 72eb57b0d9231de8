// The tables and the steps that the scenes share.
import extra/tui
import server/scenarios { HostProcess, becomes_true, start_command, write_file }

pub const lamp = """
  signal button 0

  state on active
  state off off

  transition on -> off when button

  """

pub const laptop = """
  signal lid 0
  signal btn 1

  state S0 active
  state S3 sleep
  state S5 off

  transition S0 -> S3 when !lid & !btn
  transition S0 -> S5 when btn
  transition S3 -> S0 when lid

  """

pub const header = "# Written by power-table, which doesn't keep comments.\n\n"

pub const all_well = "ok: every sleep state can wake, and every state can reach off\n"

// Linux keeps this much of a line that nothing is reading key by key. The simulated terminal keeps
// it all, so tests cut the line themselves.
pub const bytes_kept = 4095

pub fn screen(process: HostProcess) -> Text {
  var pane = tui.Pane.new(80, 24, 0)
  _ = pane.push(process.terminal_output().bytes)
  pane.frame(0).text()
}

// Types the keys, and waits for the screen to show the text.
pub fn press(process: HostProcess, keys: Str, expected: Str) {
  process.type_text(keys)
  expect becomes_true(1s, () => screen(process).contains(expected))
}

// Starts the shell on a file named t that has this text, or on no file. It doesn't wait for the
// prompt, so the first keys are typed ahead of it.
pub fn start_at_terminal(
  file: Str? = lamp,
  has_editor: Bool = true,
  has_piped_output: Bool = false,
) -> HostProcess {
  var arguments = List<Str>()
  if not has_editor { arguments.push("TERM=dumb") }
  if file is some(text) {
    write_file("t", text)
    arguments.push("t")
  }

  start_command(arguments.join(" "), has_piped_output: has_piped_output, has_terminal: true)
}

// Starts the shell in the same way, and waits for its prompt.
pub fn start_at_prompt(file: Str = lamp, has_editor: Bool = true) -> HostProcess {
  shell = start_at_terminal(file, has_editor)
  press(shell, "", "power>")
  shell
}

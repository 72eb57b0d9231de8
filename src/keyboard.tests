import ./commands
import ./syntax { tokens_of }

test "a line that starts with the mark is never a command" (rest: Text) {
  line = cut_mark + each("", "write", " state nap sleep") + rest
  expect commands.parse(tokens_of(line)) fails Mistake { .. }
}

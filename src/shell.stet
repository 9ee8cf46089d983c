// The commands that pages suggest, quoted for sh.
import shlex
import system

// How this run was started. A command that a page suggests has to reach the same state, since a
// sheet's number means another sheet in another folder.
pub data Invocation { named_folder: Text? }

// A line that can be pasted into a shell.
pub fn Invocation.command(self, name: Str, operands: [Text]) -> Text {
  var words: List<Text> = ["navwarn"]
  if @named_folder is some(folder) { words.push("--data={folder_word(folder)}") }
  words.push(name)
  if operands.any(operand => operand.starts_with("-")) { words.push("--") }
  words.append(operands.map(operand => shlex.quote(operand)))
  words.join(" ")
}

// A word that sh hands to --data as this folder. If the name can't be printed, as when it isn't
// UTF-8 or has a line break, printf spells out its bytes.
fn folder_word(folder: Str) -> Text {
  if folder == "-" { return "./-" }  // --data refuses a lone dash.
  if not folder.char_list().any(char => char.is_unsafe_to_print()) { return shlex.quote(folder) }

  spelled = system.raw_name_bytes(folder).map(byte => {
    is_plain = byte.is_letter() or byte.is_digit() or byte == '/'
    if is_plain { "{Char(byte)}" } else { "\\{Int(byte).to_radix(8, width: 3)}" }
  })

  // Without the slash, $(…) would drop a line break at the end.
  slash = if folder.ends_with("\n") { "/" } else { "" }
  "\"$(printf '{spelled.join("")}{slash}')\""
}

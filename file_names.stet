// Names the file that holds each model's report, and the overview's.

must only panic explicitly

import unicode
import ./models { Model }

// The common file systems refuse a longer name.
const max_name_bytes = 255

const extension = ".txt"

pub const overview_name = "overview.txt"

// Two models whose reports would replace each other.
pub data NameClash { first: Text, second: Text }

pub NameClash is Shown {
  fn text(self) -> Text {
    "the models \"{@first}\" and \"{@second}\" would share one report file"
  }
}

// Names are compared as they are on a disk that ignores case, where a clash would lose a report.
pub fn for_fleet(fleet: [Model]) -> List<Text> fails NameClash {
  claim if succeeds {
    result.size == fleet.size and every i, name in result { name == file_name(fleet[i].name) }
  }

  claim if succeeds {
    every name in result { is_plain_name(name) }
  }

  // No report replaces another, and only a clash makes it fail.
  claim succeeds == has_no_clash(fleet)

  var names = List<Text>(), owners = Map<Text, Text>()
  for index, model in fleet {
    invariant every key, _ in owners {
      any earlier in 0..index { on_disk(file_name(fleet[earlier].name)) == key }
    }

    name = file_name(model.name)

    // `name_key` trims its text, but a disk keeps a space at the start of a name.
    key = unicode.name_key("/" + name)
    if owners.get(key) is some(first) { fail NameClash { first, second: model.name } }
    owners[key] = model.name
    names.push(name)
  }

  names
}

// Real models have names such as "EM-200/B", so what a file's name can't hold becomes "_".
pub fn file_name(model_name: Str) -> Text {
  claim is_plain_name(result) and result.ends_with(".txt") and result.size <= 255
  claim if model_name.size > 0 { result[0] != '.' }
  claim not is_reserved_by_windows(result)
  claim result.lower_ascii() != "overview.txt"

  var name = ""
  for c in model_name.chars {
    invariant is_plain_name(name)
    invariant if name.is_empty() { _rest.size == model_name.size } else { name[0] != '.' }

    is_forbidden = c is '/' | '\\' | ':' | '*' | '?' | '"' | '<' | '>' | '|'

    // A leading dot would hide the file.
    is_hidden = c == '.' and name.is_empty()
    name.push_char(if is_forbidden or is_hidden or c.is_unsafe_to_print() { '_' } else { c })
  }

  // The name is judged once it's cut short, since that can leave only spaces after a device's name.
  file = with_extension(name)
  is_taken = is_windows_device(file) or file.lower_ascii() == overview_name
  if is_taken { with_extension("_" + name) } else { file }
}

fn with_extension(name: Str) -> Text {
  name.first_bytes(max_name_bytes - extension.size) + extension
}

// Whether Windows takes a file's name for a device's, as it does whatever follows the first dot.
fn is_windows_device(file: Str) -> Bool {
  match file.cut('.').0.trim_end_chars(" ").upper_ascii().bytes {
    ['C', 'O', 'N'] | ['P', 'R', 'N'] | ['A', 'U', 'X'] | ['N', 'U', 'L'] => true
    ['C', 'O', 'M', '1'..='9'] | ['L', 'P', 'T', '1'..='9'] => true
    else => false
  }
}

// Whether a name is free of the ASCII characters that make a path, or that some disk refuses.
pub spec fn is_plain_name(name: Str) -> Bool {
  every byte in name.bytes {
    byte >= ' ' and byte is not ('/' | '\\' | ':' | '*' | '?' | '"' | '<' | '>' | '|')
  }
}

// Whether a name is one of Windows's devices in any case, then any spaces, and then a dot.
pub spec fn is_reserved_by_windows(name: Str) -> Bool {
  any dot in 3..name.size {
    letters = [name[0].upper_ascii(), name[1].upper_ascii(), name[2].upper_ascii()]
    is_device = letters == "CON".bytes
      or letters == "PRN".bytes
      or letters == "AUX".bytes
      or letters == "NUL".bytes
    is_port = (letters == "COM".bytes or letters == "LPT".bytes) and '1' <= name[3] <= '9'
    name[dot] == '.'
      and (is_device or is_port)
      and every i in (if is_port { 4 } else { 3 })..dot { name[i] == ' ' }
  }
}

pub spec fn has_no_clash(fleet: [Model]) -> Bool {
  every i in 0..fleet.size {
    every j in 0..i {
      on_disk(file_name(fleet[i].name)) != on_disk(file_name(fleet[j].name))
    }
  }
}

// What's left of a file's path on a disk that ignores case, and how an accent was typed.
spec fn on_disk(name: Str) -> Text { unicode.name_key("/" + name) }

// Names the file that holds each model's report.

must only panic explicitly

import unicode
import ./models { Model }

// Two models whose reports would replace each other.
pub data NameClash { first: Text, second: Text }

pub NameClash is Shown {
  fn text(self) -> Text {
    "the models \"{@first}\" and \"{@second}\" would share one report file"
  }
}

// Names are compared as they are on a disk that ignores case, where a clash would lose a report.
pub fn for_fleet(fleet: [Model]) -> List<Text> fails NameClash {
  claim if succeeds {
    result.size == fleet.size and every name in result { not name.bytes.has('/') }
  }

  var names = List<Text>(), owners = Map<Text, Text>()
  for model in fleet {
    name = file_name(model.name)
    key = unicode.name_key(name)
    if owners.get(key) is some(first) { fail NameClash { first, second: model.name } }
    owners[key] = model.name
    names.push(name)
  }

  names
}

// Real models have names such as "EM-200/B", so what a file's name can't hold becomes "_".
fn file_name(model_name: Str) -> Text {
  claim not result.bytes.has('/')

  var name = ""
  for c in model_name.chars {
    is_reserved = c is '/' | '\\' | ':' | '*' | '?' | '"' | '<' | '>' | '|'

    // A leading dot would hide the file.
    is_hidden = c == '.' and name.is_empty()
    name.push_char(if is_reserved or is_hidden or c.is_unsafe_to_print() { '_' } else { c })
  }

  name + ".txt"
}

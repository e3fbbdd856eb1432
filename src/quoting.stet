// How a label prints, in a tree, a step, a habit or a refused withdrawal.

import json

import ./process { Operator }

// A label is quoted unless it's a plain word, so that it can't pass for the words around it.
pub fn printed<Label: Shown>(label: Label) -> Text {
  text = "{label}"
  is_word = not text.is_empty() and text.bytes.all(b => b.is_letter() or b.is_digit() or b == '_')
  is_reserved = text == "skip" or Operator.from_name(text) is not none
  if is_word and not is_reserved { text } else { json.encode(text) }
}

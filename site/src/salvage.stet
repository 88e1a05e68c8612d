// Reads a saved diary, which may be damaged.
import json
import ./diary { Diary }

pub fn diary_in(text: Str) -> Diary {
  // A sound save is read whole, and any other is marked.
  claim match json.try_decode<Diary>(text) {
    some(whole) => result == whole
    none => result.is_salvaged
  }

  json.try_decode<Diary>(text) else Diary {}
}
